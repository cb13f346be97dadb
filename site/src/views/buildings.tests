import test_tabs { css, open_tab }
import ../helpers { cells, fill_in, open_network, verdict }
import ../rules/building { Building }
import ../rules/examples { narrow_pipe }

with test_tabs

test "the table has what was entered, and what was solved at the chosen degree" {
  tab = open_network()
  tab.type("Outdoor temperature", "-20")
  expect [2, 3, 4, 5, 6, 7, 8].map(column => cells(tab, column)) == [
    ["100 kW", "100 kW"],
    ["100 kW", "200 kW"],
    ["8.6 m³/h", "1.5 m³/h"],
    ["20 °C", "20 °C"],
    ["75.0 °C", "89.9 °C"],
    ["1.75 m³/h", "1.25 m³/h"],
    ["50.9 °C", "30.9 °C"],
  ]
}

test "the solved columns follow the chosen degree" {
  tab = open_network()
  tab.type("Outdoor temperature", "5")

  // They need 45.79 and 48.54 °C, and return 32.92 and 24.57 °C.
  expect [6, 7, 8].map(column => cells(tab, column))
    == [["45.8 °C", "48.6 °C"], ["1.04 m³/h", "0.82 m³/h"], ["32.9 °C", "24.5 °C"]]
}

test "a need that's just over the plant's hottest isn't shown as a figure" {
  // They need 119.32 and 120.21 °C.
  tab = open_network(buildings: [
    Building { ..narrow_pipe, id: 1, max_flow: 0.95 },
    Building { ..narrow_pipe, id: 2, max_flow: 0.94 },
  ])
  tab.type("Outdoor temperature", "-20")
  expect cells(tab, 6) == ["119.4 °C", "over 120 °C"]
}

test "each field of the form is saved as it was typed" {
  tab = open_network(buildings: [])
  tab.click("Add a building")
  fill_in(tab, ["Depot", "50.5", "60", "2.25", "17"])
  tab.click("Save")
  expect [1, 2, 3, 4, 5].flat_map(column => cells(tab, column))
    == ["Depot", "50.5 kW", "60 kW", "2.25 m³/h", "17 °C"]
}

test "a building that's added is checked at once, and is kept" {
  tab = open_network()
  tab.click("Add a building")
  fill_in(tab, ["  Villa ", "12.5", "12", "0.05", "21"])
  tab.click("Save")
  expect verdict(tab) == ["No curve can work", "Even 120 °C is too cool for Villa at −20 to 3 °C."]
  tab.reload()
  expect cells(tab, 2) == ["100 kW", "100 kW", "12.5 kW"]
  expect cells(tab, 6)[2] == "over 120 °C"
}

test "an edit changes one building, and a canceled one changes none" {
  tab = open_network()
  tab.click("Edit Textbook")
  fill_in(tab, ["Oops", "1"])
  tab.click("Cancel")
  tab.click("Edit Narrow")
  fill_in(tab, ["Wide", "80"])
  tab.click("Save")
  expect cells(tab, 1) == ["Textbook", "Wide"]
  expect cells(tab, 2) == ["100 kW", "80 kW"] and cells(tab, 3) == ["100 kW", "200 kW"]
}

test "a click beside the form doesn't throw away what was typed, but Escape does" {
  tab = open_network()
  tab.click("Add a building")
  fill_in(tab, ["Depot", "50"])
  tab.point_at(css("dialog"), -100.0, 5.0)
  tab.pointer_down()
  tab.pointer_up()
  expect tab.value("Name") == "Depot"
  tab.press("escape")
  expect tab.count(css("dialog")) == 0 and tab.is_disabled("Undo")
}

test "a form with a blank or impossible entry says what's wrong, and saves nothing" {
  mistakes: List<(List<Str>, Str)> = [
    (["  "], "Give it a name of 1 to 80 characters, or fewer with accents."),
    (["A", "0"], "Give a demand from 1 to 5000 kW."),
    (["A", "5", "0.5"], "Give a size from 1 to 20000 kW."),
    (["A", "5", "5", "-1"], "Give a flow from 0.01 to 500 m³/h."),
    (["A", "5", "5", "1", "40"], "Give a whole number from 16 to 25."),
  ]
  tab = open_network()
  tab.click("Edit Narrow")
  for (entries, message) in mistakes {
    fill_in(tab, entries)
    tab.click("Save")
    expect tab.texts(css(".field-error")) == [message]
  }

  fill_in(tab, ["A", "", "lots", "1", "20"])
  tab.click("Save")
  expect tab.count(css(".field-error")) == 2
  tab.click("Cancel")
  expect tab.is_disabled("Undo")
}

test "a double click on Remove takes one building, and Undo brings it back" {
  tab = open_network()
  tab.double_click("Remove Textbook")
  expect cells(tab, 1) == ["Narrow"]
  tab.click("Undo")
  expect cells(tab, 1) == ["Textbook", "Narrow"]
}

test "with no buildings, each part of the page says so" {
  tab = open_network(buildings: [])
  expect verdict(tab) == ["Nothing to check", "Add a building to begin."]
  expect tab.is_visible("There are no buildings yet.")
  expect tab.is_visible("There are no radiators to upgrade yet.")
  expect tab.is_visible("Losses are totaled once there’s a building to heat.")
}

test "two tabs that each add a building keep both" {
  first = open_network(buildings: [])
  second = open_tab("/")
  first.click("Add a building")
  second.click("Add a building")
  fill_in(first, ["One", "10", "10", "1"])
  fill_in(second, ["Two", "10", "10", "1"])
  second.click("Save")
  first.click("Save")
  expect cells(second, 1) == ["Two", "One"]
}

test "a form can't save over what another tab has done to its building" {
  first = open_network()
  first.click("Edit Narrow")
  expect not first.is_disabled("Save")
  open_tab("/").click("Upgrade Narrow")
  expect first.is_disabled("Save")
  expect first.has_text(css("dialog"), "Another tab has changed this building.")
}
