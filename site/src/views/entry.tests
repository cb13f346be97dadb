import test_tabs { BrowserTab, css, open_tab }
import ../helpers { enter, verdict }

with test_tabs

const supply_field = "Supply to send"
const route_field = "Route length, m"
const margin_field = "Cooling on the way"

// Asking for a box moves the test to Chromium, whose own undo and layout are what's at stake here.
fn open_sample() -> BrowserTab {
  tab = open_tab("/")
  tab.resize(1400, 900)
  _ = tab.bounding_box(css("h1"))
  tab
}

test "Ctrl+Z in the supply's field leaves the margin alone" {
  tab = open_sample()
  enter(tab, margin_field, "3")
  for control in ["Drop to lowest", "All −1°", supply_field] { tab.click(control) }
  tab.press("control+z")
  tab.click(css("h1"))
  expect tab.value(margin_field) == "3"
  tab.reload()
  expect tab.value(margin_field) == "3" and verdict(tab)[0] == "Accepted"
  expect tab.attribute("Supply at −20 °C", "aria-valuenow") == "109"
}

test "taking back a supply that was entered leaves the route alone" {
  tab = open_sample()
  enter(tab, route_field, "9000")
  tab.click("All −1°")
  enter(tab, supply_field, "70")
  for _ in 0..2 { tab.press("control+z") }
  tab.click(css("h1"))
  expect tab.value(route_field) == "9000" and tab.value(supply_field) == "93"
}

test "Ctrl+Z doesn't splice old typing into a setting that the page has put back" {
  tab = open_sample()
  tab.type(route_field, "9")
  for key in ["backspace", "enter", "control+z"] { tab.press(key) }
  tab.click(css("h1"))
  expect tab.value(route_field) == "6500"
}
