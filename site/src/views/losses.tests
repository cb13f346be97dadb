import test_tabs { css }
import ../helpers { open_network }
import ../rules/curve { Curve }

with test_tabs

test "the winter's losses are shown for all three curves" {
  tab = open_network(curve: Curve.straight(95, 45))

  // The model gives 116.35, 111.93 and 106.46.
  expect tab.texts(css(".losses dd")) == ["116.4 MWh", "111.9 MWh", "106.5 MWh"]
  expect tab.texts(css(".total strong")) == ["111.9 MWh"]
  expect tab.texts(css(".saving")) == ["4.4 MWh less than today, or 3.8%."]
  expect tab.count(css(".saving.success")) == 1
}

test "a harsher winter loses more" {
  tab = open_network()
  tab.type("Winter", "Harsh winter")
  expect tab.texts(css(".total strong")) == ["128.5 MWh"]
  expect tab.texts(css(".saving")) == ["The same as today."]
}

test "savings are measured from whichever curve was made today's" {
  tab = open_network(curve: Curve.straight(95, 45))
  tab.click("Make yours today’s curve")
  for _ in 0..5 { tab.click("All +1°") }
  expect tab.texts(css(".saving")) == ["4.4 MWh more than today, or 3.9%."]
}

test "a curve that leaves a building cold is credited with no saving" {
  tab = open_network(curve: Curve.straight(80, 40))
  expect tab.texts(css(".saving")) == ["It doesn’t count while a building is cold."]
  expect tab.count(css(".saving.success")) == 0
}

test "the bars are drawn against the largest loss" {
  tab = open_network(curve: Curve.straight(95, 45))
  (bar, share) = each((".today", "100%"), (".yours", "96.2"), (".lowest", "91.5"))
  expect (tab.attribute(css(".losses {bar}"), "style") else "").contains("--share: {share}")
}
