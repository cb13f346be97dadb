import test_tabs { css }
import ../helpers { open_network }

with test_tabs

test "the losses follow the pipes' length and insulation" {
  tab = open_network()
  tab.type("Route length, m", "4000")
  tab.type("Loss from each pipe, W/m·K", "0.5")
  tab.press("enter")

  // That's eight times the 116.35 MWh of a kilometer at 0.25.
  expect tab.texts(css(".total strong")) == ["930.8 MWh"]
  expect tab.texts(css(".readings dd"))[3] == "211.4 kW"
}

test "a length that's impossible is turned down" {
  tab = open_network()
  tab.type("Route length, m", "0")
  tab.focus("Winter")
  expect tab.value("Route length, m") == "1000" and tab.is_disabled("Undo")
}

test "loading the sample can be taken back from its notice" {
  tab = open_network()
  tab.click("Load the sample")
  expect tab.count(css(".street li")) == 7
  tab.click("Take it back")
  expect tab.count(css(".street li")) == 2
}

test "a notice never takes back a later change" {
  tab = open_network()
  tab.click("Remove all buildings")
  tab.click("All +1°")
  tab.click("Take it back")
  expect tab.count(css(".street li")) == 0
  expect tab.attribute(css("polyline.supply"), "points") == "-20,-101 15,-51"
}

test "a notice takes back its own change, after later ones that cancel out" {
  tab = open_network()
  tab.click("Remove all buildings")
  tab.click("All +1°")
  tab.click("All −1°")
  tab.click("Take it back")
  expect tab.count(css(".street li")) == 2
  expect tab.attribute(css("polyline.supply"), "points") == "-20,-100 15,-50"
}

test "a setting is read as the operator's language writes it, and its field follows Undo" {
  tab = open_network(language: "de")
  tab.type("Loss from each pipe, W/m·K", "")
  for key in ["0", ",", "5", "5", "backspace"] { tab.press(key) }
  expect tab.is_disabled("Undo")
  tab.press("enter")

  // That's twice the 116.35 MWh at 0.25.
  expect tab.texts(css(".total strong")) == ["232.7 MWh"]
  tab.click("Undo")
  expect tab.value("Loss from each pipe, W/m·K") == "0.25"
}
