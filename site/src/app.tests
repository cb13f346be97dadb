import random
import test_tabs { css, open_tab, wait }
import ./helpers {
  enter, leakage_field, margin_field, messages, open_file, open_network, route_field, supply_field,
  verdict,
}
import ./rules/building { Building, Kilowatts }
import ./rules/curve { Curve }
import ./rules/examples { header, narrow_pipe, short_header, textbook }
import ./rules/sample
import ./rules/sheet

with test_tabs

test "the sample district is accepted, and three buildings take turns to set its limit" {
  tab = open_tab("/")
  expect verdict(tab) == [
    "Accepted",
    "With no margin for cooling, every building stays warm at all 36 outdoor degrees.",
  ]
  expect tab.texts(css(".limit-strip li")) == ["Old School", "Mill Flats", "Care Home"]
}

test "a saved plan that can't be read gives way to the sample, with a warning" {
  tab = open_tab("/")
  expect tab.count(css(".alert")) == 0
  tab.store(:local, "heating-plan", `{"buildings":[]}`)
  tab.reload()
  expect tab.has_text(css(".alert"), "couldn’t be read") and verdict(tab)[0] == "Accepted"
}

test "the page fits a phone" {
  tab = open_tab("/")
  tab.resize(360, 740)
  expect not tab.overflows_horizontally(css("html"))
}

test "a random session breaks nothing" {
  set_time_limit(120s)
  open_tab("/").run_random_steps(60)
}

test "a district of 200 buildings is checked and ranked" {
  set_time_limit(120s)
  buildings = List.filled_by(200, id => Building {
    ..textbook,
    id,
    name: "House {id}",
    radiators: Kilowatts.units(1000 + (id + 77) % 200 * 10),
  })

  tab = open_network(buildings: buildings)
  expect tab.texts(css(".limit-strip li")) == ["House 123"]
  tab.press_in("Supply at −20 °C", "down")
  expect verdict(tab)[0] == "Accepted"
  tab.type("Outdoor temperature", "-20")
  expect tab.count(css(".street li")) == 200
  tab.press_in("Supply at −20 °C", "down")
}

test "a building that's past the table's first page counts as much as any" {
  buildings = List.filled_by(30, i => Building { ..textbook, id: i + 10 }) + [narrow_pipe]
  tab = open_network(buildings: buildings, curve: Curve.straight(80, 60))
  expect verdict(tab)[1].starts_with("Too cool for Narrow at −20 to")
  expect tab.is_disabled("Export curve")
  expect tab.texts(css(".ranking li strong")) == ["Narrow"]

  // Thirty draw 4586 liters each, and Narrow draws all of its 1500.
  tab.type("Outdoor temperature", "-20")
  expect tab.texts(css(".readings dd"))[2] == "139.08 m³/h"
}

test "every field outside the form takes just the range that it gives for whatever it refuses" {
  set_time_limit(120s)
  fields: List<(Str, Str, Str, [Str; 3])> = [
    (supply_field, "30", "120", ["29", "121", "70.5"]),
    (route_field, "1", "500000", ["0", "500001", "2.5"]),
    (leakage_field, "0.01", "5", ["0", "5.01", "0.285"]),
    (margin_field, "0", "10", ["−1", "11", "2.5"]),
  ]
  tab = open_network()
  expect tab.count(css("input[inputmode]")) == fields.size

  (field, low, high, near_misses) = fields[each(0..fields.size)]
  shown = tab.value(field)
  key = each("enter", "tab")
  for entry in near_misses[..] + ["-1", "lots", ""] {
    tab.type(field, entry)
    tab.press(key)
    expect messages(tab).map(it => it.contains("from {low} to {high}")) == [true]
    expect tab.value(field) == shown and tab.is_disabled("Undo")
    tab.click(css(".toast button"))
  }

  for entry in [low, high] {
    tab.type(field, entry)
    tab.press(key)
    expect messages(tab).is_empty()
    tab.reload()
    expect tab.value(field).to_float() == entry.to_float()
  }
}

test "a refusal is up just while it's the latest try of its kind, for at most 20 seconds" {
  set_time_limit(120s)
  tab = open_tab("/")
  tab.click("Drop to lowest")

  // The Library sets no limit, so either file leaves the lowest curve as it is.
  district = sheet.write(sample.district.buildings)
  sound_files = [district, district.replace("Library", "Archive")]
  bad_files = ["", "{short_header}\n", district.replace("150.0", "0")]

  // The seconds that each refusal has left.
  var rng = random.new(each(1, 2, 3)), eight_points = 0, file = 0, is_raised = false
  for _ in 0..30 {
    match rng.below(8) {
      0 | 1 => {
        tab.click("Export 8 points")
        eight_points = if is_raised { 0 } else { 20 }
      }
      2 => tab.click("Export curve")
      3 => {
        tab.click(if is_raised { "All −1°" } else { "All +1°" })
        is_raised = not is_raised
      }
      4 => {
        open_file(tab, bad_files[rng.below(3)])
        file = 20
      }
      5 => {
        open_file(tab, sound_files[rng.below(2)])
        file = 0
      }
      else => {
        wait(8s)
        eight_points -= 8
        file -= 8
      }
    }

    expect tab.count(css(".toast"), showing: "weren’t exported") == Int(eight_points > 0)
    expect tab.count(css(".toast"), showing: "wasn’t opened") == Int(file > 0)
  }
}

// This is the example in README.md.
test "a district goes from a CSV file to an exported curve" {
  tab = open_tab("/")
  open_file(tab, "{header}\nSchool,100,120,1.5,20\nClinic,200,190,12,22\n")
  enter(tab, margin_field, "2")
  tab.click("Drop to lowest")
  expect verdict(tab)[0] == "Accepted"
  expect [1, 2].map(place => tab.attribute(css(".limit-strip li:nth-child({place})"), "data-tip"))
    == ["School, −20 to 9 °C", "Clinic, 10 to 15 °C"]

  tab.click("Export curve")
  rows = tab.downloads()[0].text().lines()[1..].map(row => Text(row))
  expect rows.size == 36 and (rows[0], rows[20], rows[35]) == ("-20,103", "0,66", "15,39")
}
