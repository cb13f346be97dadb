import test_tabs { css, open_tab }
import ./helpers { messages, open_network, verdict }
import ./rules/building { Building, Kilowatts }
import ./rules/curve { Curve }
import ./rules/examples { narrow_pipe, textbook }

with test_tabs

test "the sample district is accepted, and three buildings take turns to set its limit" {
  tab = open_tab("/")
  expect verdict(tab) == [
    "Accepted",
    "With no margin for cooling, every building stays warm at all 36 outdoor degrees.",
  ]
  expect tab.texts(css(".limit-strip li")) == ["Old School", "Mill Flats", "Care Home"]
}

test "a saved plan that can't be read gives way to the sample, with a warning" {
  tab = open_tab("/")
  expect tab.count(css(".alert")) == 0
  tab.store(:local, "heating-plan", `{"buildings":[]}`)
  tab.reload()
  expect tab.has_text(css(".alert"), "couldn’t be read") and verdict(tab)[0] == "Accepted"
}

test "the page fits a phone" {
  tab = open_tab("/")
  tab.resize(360, 740)
  expect not tab.overflows_horizontally(css("html"))
}

test "a random session breaks nothing" {
  set_time_limit(120s)
  open_tab("/").run_random_steps(60)
}

test "a district of 200 buildings is checked and ranked" {
  set_time_limit(120s)
  buildings = List.filled_by(200, id => Building {
    ..textbook,
    id,
    name: "House {id}",
    radiators: Kilowatts.units(1000 + (id + 77) % 200 * 10),
  })

  tab = open_network(buildings: buildings)
  expect tab.texts(css(".limit-strip li")) == ["House 123"]
  tab.press_in("Supply at −20 °C", "down")
  expect verdict(tab)[0] == "Accepted"
  tab.type("Outdoor temperature", "-20")
  expect tab.count(css(".street li")) == 200
  tab.press_in("Supply at −20 °C", "down")
}

test "a building that's past the table's first page counts as much as any" {
  buildings = List.filled_by(30, i => Building { ..textbook, id: i + 10 }) + [narrow_pipe]
  tab = open_network(buildings: buildings, curve: Curve.straight(80, 60))
  expect verdict(tab)[1].starts_with("Too cool for Narrow at −20 to")
  expect tab.is_disabled("Export curve")
  expect tab.texts(css(".ranking li strong")) == ["Narrow"]

  // Thirty draw 4586 liters each, and Narrow draws all of its 1500.
  tab.type("Outdoor temperature", "-20")
  expect tab.texts(css(".readings dd"))[2] == "139.08 m³/h"
}

test "a supply, a route or a pipes' loss that's refused gives its range" {
  (field, entry, range) = each(
    ("Supply to send", "121", "30 to 120"),
    ("Route length, m", "0", "1 to 500000"),
    ("Loss from each pipe, W/m·K", "50", "0.01 to 5"),
  )
  tab = open_tab("/")
  tab.type(field, entry)
  tab.press("enter")
  expect messages(tab).map(it => it.contains(range)) == [true]
}

test "every field outside the form takes just the range that it gives for whatever it refuses" {
  set_time_limit(120s)
  fields: List<(Str, Str, Str, [Str; 3])> = [
    ("Supply to send", "30", "120", ["29", "121", "70.5"]),
    ("Route length, m", "1", "500000", ["0", "500001", "2.5"]),
    ("Loss from each pipe, W/m·K", "0.01", "5", ["0", "5.01", "0.285"]),
    ("Cooling on the way", "0", "10", ["−1", "11", "2.5"]),
  ]
  tab = open_network()
  expect tab.count(css("input[inputmode]")) == fields.size

  (field, low, high, near_misses) = fields[each(0..fields.size)]
  shown = tab.value(field)
  key = each("enter", "tab")
  for entry in near_misses[..] + ["-1", "lots", ""] {
    tab.type(field, entry)
    tab.press(key)
    expect messages(tab).map(it => it.contains("from {low} to {high}")) == [true]
    expect tab.value(field) == shown and tab.is_disabled("Undo")
    tab.click(css(".toast button"))
  }

  for entry in [low, high] {
    tab.type(field, entry)
    tab.press(key)
    expect messages(tab).is_empty()
    tab.reload()
    expect tab.value(field).to_float() == entry.to_float()
  }
}
