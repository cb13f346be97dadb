import test_tabs
import ../helpers { open_in_chromium, open_network, supply_at_coldest }

with test_tabs

test "with no buildings, the curve can't be dropped" {
  expect open_network(buildings: []).is_disabled("Drop to lowest")
}

test "Ctrl+Z in a building's form doesn't undo a change to the plan, even with nothing typed" {
  tab = open_in_chromium()
  for control in ["All +1°", "Edit Library"] { tab.click(control) }
  tab.press("control+z")
  tab.click("Cancel")
  expect supply_at_coldest(tab) == "116"
}
