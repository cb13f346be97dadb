import test_tabs { BrowserTab, css, open_tab }
import ../helpers {
  cells, drawn_curve, enter, leakage_field, margin_field, open_file, open_lines, open_network,
  route_field, supply_field, verdict,
}
import ../rules/examples { header }

with test_tabs

test "the losses follow the pipes' length and insulation" {
  tab = open_network()
  tab.type(route_field, "4000")
  enter(tab, leakage_field, "0.5")

  // That's eight times the 116.35 MWh of a kilometer at 0.25.
  expect tab.texts(css(".total strong")) == ["930.8 MWh"]
  expect tab.texts(css(".readings dd"))[3] == "211.4 kW"
}

test "a length that's impossible is turned down" {
  tab = open_network()
  tab.type(route_field, "0")
  tab.focus("Winter")
  expect tab.value(route_field) == "1000" and tab.is_disabled("Undo")
}

test "a setting is read as the operator's language writes it, and its field follows Undo" {
  tab = open_network(language: "de")
  tab.type(leakage_field, "")
  for key in ["0", ",", "5", "5", "backspace"] { tab.press(key) }
  expect tab.is_disabled("Undo")
  tab.press("enter")

  // That's twice the 116.35 MWh at 0.25.
  expect tab.texts(css(".total strong")) == ["232.7 MWh"]
  tab.click("Undo")
  expect tab.value(leakage_field) == "0.25"
}

fn readings_at(tab: BrowserTab, outdoor: Int) -> List<Text> {
  tab.type("Outdoor temperature", "{outdoor}")
  tab.texts(css(".readings dd"))
}

test "a margin raises what the plant has to send, moves no curve, and is saved" {
  tab = open_tab("/")
  as_run = drawn_curve(tab)
  enter(tab, margin_field, "4")
  expect verdict(tab) == [
    "Accepted",
    "With a margin of 4 degrees, every building stays warm at all 36 outdoor degrees.",
  ]
  expect [-20, 15].map(outdoor => readings_at(tab, outdoor)[0]) == ["110 °C", "44 °C"]
  expect readings_at(tab, -6)[..3] == ["80 °C", "37.1 °C", "31.84 m³/h"]
  expect cells(tab, 6)[1] == "79.9 °C"
  expect tab.texts(css(".losses dd")) == ["978.6 MWh", "978.6 MWh", "889.1 MWh"]
  expect drawn_curve(tab) == as_run and tab.attribute(css("polyline.today"), "points") == as_run
  tab.reload()
  expect tab.value(margin_field) == "4"
}

test "a curve that was lowest with no margin can't be exported with one, until it's dropped again" {
  tab = open_tab("/")
  tab.click("Drop to lowest")
  enter(tab, margin_field, "4")
  expect verdict(tab)[0] == "Not accepted" and tab.is_disabled("Export curve")
  _ = readings_at(tab, -20)
  expect tab.value(supply_field) == "106" and cells(tab, 7)[1] == "5.20 m³/h"

  // It's at 16.8 °C to the nearest tenth, but a room is shown rounded down.
  expect tab.texts(css(".street .indoor"))[1] == "16.7 °C, cold"

  tab.click("Undo")
  expect verdict(tab)[1].starts_with("With no margin") and tab.value(margin_field) == "0"
  for control in ["Redo", "Drop to lowest", "Export curve"] { tab.click(control) }
  lines = (tab.downloads()[0].body.utf8() else "").lines()
  expect (lines[1], lines[36]) == ("-20,110", "15,44")
}

test "the largest margin leaves every building cold on the plant's coolest water" {
  tab = open_tab("/")
  enter(tab, margin_field, "10")
  expect verdict(tab) == ["Not accepted", "Too cool for Old School at −20 to −19 °C."]

  _ = readings_at(tab, 15)
  enter(tab, supply_field, "30")
  expect tab.count(css(".street .cold")) == 7
  expect tab.texts(css(".street .indoor"))[5] == "16.1 °C, cold" and cells(tab, 8)[5] == "19.5 °C"
  expect cells(tab, 8).all(it => (it.cut(' ').0.to_float() else 99.0) <= 20.0)
}

test "a margin can put a building out of reach, but the plant still sends 30 to 120 °C" {
  tab = open_tab("/")
  open_lines(tab, ["Mill,100,100,1.2"])
  expect readings_at(tab, -20)[0] == "118 °C"
  enter(tab, margin_field, "4")
  expect verdict(tab) == ["No curve can work", "Even 120 °C is too cool for Mill at −20 °C."]
  expect cells(tab, 6) == ["over 120 °C"] and readings_at(tab, -19)[0] == "119 °C"
  expect tab.texts(css(".drop")) == ["Makes 1 more degree workable"]

  enter(tab, margin_field, "10")
  open_file(tab, "{header}\nHall,100,400,10,16\n")
  expect readings_at(tab, -20)[0] == "49 °C"
  mildest = readings_at(tab, 15)
  expect (mildest[0], mildest[4]) == ("30 °C", "the plant")
}

test "removing the buildings keeps the margin, and the sample has none" {
  tab = open_network()
  enter(tab, margin_field, "3")
  for control in ["Remove Narrow", "Remove all buildings"] { tab.click(control) }
  expect tab.value(margin_field) == "3"
  tab.click("Load the sample")
  expect tab.value(margin_field) == "0"
}
