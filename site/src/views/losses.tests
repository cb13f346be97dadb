import test_tabs { BrowserTab, css, open_tab }
import ../helpers { fill_in, open_lines, open_network }
import ../rules/curve { Curve }

with test_tabs

test "the winter's losses are shown for all three curves" {
  tab = open_network(curve: Curve.straight(95, 45))

  // The model gives 116.35, 111.93 and 106.46.
  expect tab.texts(css(".losses dd")) == ["116.4 MWh", "111.9 MWh", "106.5 MWh"]
  expect tab.texts(css(".total strong")) == ["111.9 MWh"]
  expect tab.texts(css(".saving")) == ["4.4 MWh less than today, or 3.8%."]
  expect tab.count(css(".saving.success")) == 1
}

test "a harsher winter loses more" {
  tab = open_network()
  tab.type("Winter", "Harsh winter")
  expect tab.texts(css(".total strong")) == ["128.5 MWh"]
  expect tab.texts(css(".saving")) == ["The same as today."]
}

test "savings are measured from whichever curve was made today's" {
  tab = open_network(curve: Curve.straight(95, 45))
  tab.click("Make yours today’s curve")
  for _ in 0..5 { tab.click("All +1°") }
  expect tab.texts(css(".saving")) == ["4.4 MWh more than today, or 3.9%."]
}

test "a curve that leaves a building cold is credited with no saving" {
  tab = open_network(curve: Curve.straight(80, 40))
  expect tab.texts(css(".saving")) == ["It doesn’t count while a building is cold."]
  expect tab.count(css(".saving.success")) == 0
}

test "the bars are drawn against the largest loss" {
  tab = open_network(curve: Curve.straight(95, 45))
  (bar, share) = each((".today", "100%"), (".yours", "96.2"), (".lowest", "91.5"))
  expect (tab.attribute(css(".losses {bar}"), "style") else "").contains("--share: {share}")
}

const asks_for_today = "To see what you save, draw the curve that the plant runs now, and press “Make yours today’s curve”."

// How many of its dotted line, its entry in the legend, its bar and the comparison are shown.
fn signs_of_today(tab: BrowserTab) -> Int { tab.count(css(".today, .saving")) }

test "buildings from a file aren't compared with the sample's curve, but with the operator's own" {
  tab = open_tab("/")
  open_lines(tab, ["School,100,120,1.5", "Baths,100,70,50"])
  tab.click("Drop to lowest")
  expect tab.texts(css(".losses dd")) == ["927.2 MWh", "927.2 MWh"]
  expect signs_of_today(tab) == 0 and tab.is_visible(asks_for_today)
  tab.reload()
  expect signs_of_today(tab) == 0 and tab.is_visible(asks_for_today)

  tab.click("Make yours today’s curve")
  expect tab.texts(css(".saving")) == ["The same as today."] and not tab.is_visible(asks_for_today)
  dotted = tab.attribute(css("polyline.today"), "points")
  open_lines(tab, ["Mill,100,100,1.2"])
  expect tab.texts(css(".street strong")) == ["Mill"]
  expect signs_of_today(tab) == 4 and tab.attribute(css("polyline.today"), "points") == dotted
}

test "a district that's entered afresh has no curve for today, until the sample is back" {
  tab = open_tab("/")
  tab.click("Remove all buildings")
  tab.click("Add a building")
  fill_in(tab, ["Depot", "50", "60", "2"])
  tab.click("Save")
  expect signs_of_today(tab) == 0 and tab.is_visible(asks_for_today)

  for control in each(["Undo", "Undo"][..], ["Load the sample"][..]) { tab.click(control) }
  expect signs_of_today(tab) == 4 and tab.texts(css(".losses .today dd")) == ["970.5 MWh"]
}
