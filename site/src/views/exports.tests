import test_tabs { BrowserTab, css, open_tab }
import ../helpers {
  enter, leakage_field, margin_field, messages, miss_a_save, open_lines, open_network, route_field,
  supply_field, verdict,
}
import ../rules/curve { Curve }
import ../rules/plan { Plan }
import ../rules/sample

with test_tabs

test "an accepted curve is exported as a whole degree for each outdoor degree" {
  tab = open_network()
  tab.click("Drop to lowest")
  tab.click("Export curve")
  [file] = tab.downloads() else panic("one file was downloaded")
  lowest = [
    90, 89, 87, 86, 84, 82, 81, 79, 77, 76, 74, 72, 71, 69, 68, 66, 64, 63, 61, 59, 58, 56, 54, 52,
    51, 49, 47, 46, 44, 42, 40, 39, 37, 35, 33, 32,
  ]
  rows = List.filled_by(36, i => "{i - 20},{lowest[i]}\n")
  expect file.name == "heating-curve.csv"
  expect file.body.utf8() == "outdoor_c,supply_c\n{rows.join("")}"
}

test "the file has the operator's own curve, and not today's or the lowest" {
  tab = open_network(curve: Curve.straight(120, 85))
  tab.click("Export curve")
  rows = List.filled_by(36, i => "{i - 20},{120 - i}\n")
  expect tab.downloads()[0].body.utf8() == "outdoor_c,supply_c\n{rows.join("")}"
}

test "a curve can't be exported while it's too cool, or has no buildings to be checked against" {
  expect open_network(curve: Curve.straight(89, 50)).is_disabled("Export curve")
  expect open_network(buildings: []).is_disabled("Export curve")
}

const export_buttons: List<Text> = ["Export curve", "Export 8 points"]

// Presses the button, and gives the text of the one file that it downloads.
fn exported(tab: BrowserTab, button: Str) -> Text {
  earlier = tab.downloads().size
  tab.click(button)
  expect tab.downloads().size == earlier + 1
  tab.downloads()[earlier].body.utf8_lossy()
}

fn short_file(supplies: [Int; 8]) -> Text {
  rows = List.filled_by(8, i => "{i * 5 - 20},{supplies[i]}\n")
  "outdoor_c,supply_c\n{rows.join("")}"
}

fn send(tab: BrowserTab, supply: Int, outdoor: Int) {
  tab.type("Outdoor temperature", "{outdoor}")
  enter(tab, supply_field, "{supply}")
}

test "the sample's eight points are exported, and that changes nothing" {
  tab = open_tab("/")
  (full, saved) = (exported(tab, "Export curve"), tab.stored(:local, "heating-plan"))
  expect exported(tab, "Export 8 points")
    == "outdoor_c,supply_c\n-20,115\n-15,107\n-10,99\n-5,91\n0,83\n5,77\n10,72\n15,70\n"
  expect tab.downloads()[1].name == "heating-curve-8.csv" and messages(tab).is_empty()
  expect tab.is_disabled("Undo") and tab.stored(:local, "heating-plan") == saved
  expect exported(tab, "Export curve") == full and full.lines().size == 37
}

test "the eight points are what the plant sends, whatever the margin" {
  tab = open_tab("/")
  for _ in 0..3 { tab.click("All −1°") }
  enter(tab, margin_field, "3")
  expect exported(tab, "Export 8 points") == short_file([112, 104, 96, 88, 80, 74, 69, 67])
}

test "a point at a fifth degree is exported, and one Undo goes back past the export" {
  tab = open_tab("/")
  send(tab, 100, outdoor: -5)
  expect exported(tab, "Export 8 points") == short_file([115, 107, 99, 100, 85, 77, 72, 70])
  tab.click("Undo")
  expect exported(tab, "Export 8 points") == short_file([115, 107, 99, 91, 83, 77, 72, 70])
}

test "a point between the fifth degrees gets a row only in the full export" {
  tab = open_tab("/")
  send(tab, 110, outdoor: -8)
  expect exported(tab, "Export 8 points") == short_file([115, 107, 108, 91, 83, 77, 72, 70])
  expect exported(tab, "Export curve").contains("\n-8,110\n")
}

test "both exports are disabled while the curve isn't accepted, and each says why" {
  (tab, button) = (open_tab("/"), export_buttons[each(0..2)])
  reason = "Only an accepted curve can be exported."
  send(tab, 60, outdoor: -5)
  expect tab.is_disabled(button) and tab.attribute(button, "data-tip") == reason
  tab.click("Undo")
  expect not tab.is_disabled(button) and tab.attribute(button, "data-tip") is none
  tab.click("Remove all buildings")
  expect tab.is_disabled(button) and tab.attribute(button, "data-tip") == reason
}

test "the eight points stop at the plant's hottest water" {
  tab = open_tab("/")
  open_lines(tab, ["Hall,100,400,10"])
  for _ in 0..10 { tab.click("All +1°") }
  expect exported(tab, "Export 8 points") == short_file([120, 116, 109, 101, 93, 87, 82, 80])
}

test "eight points whose lines would leave someone cold are refused, until the curve is raised" {
  (tab, margin) = (open_tab("/"), each(0, 3))
  enter(tab, margin_field, "{margin}")
  tab.click("Drop to lowest")
  saved = tab.stored(:local, "heating-plan")
  tab.click("Export 8 points")
  expect tab.downloads().is_empty() and tab.stored(:local, "heating-plan") == saved
  [notice] = messages(tab) else panic("there's one notice")
  expect notice.contains(
    "too cool for Old School, Mill Flats and Care Home at −14 °C, −9 to −8 °C, 2 to 4 °C, 6 °C, 8 °C, 12 °C and 14 °C."
  )
  expect verdict(tab)[0] == "Accepted" and exported(tab, "Export curve").lines().size == 37

  tab.click("All +1°")
  expect exported(tab, "Export 8 points")
    == if margin == 0 {
      short_file([107, 97, 86, 75, 65, 56, 49, 41])
    } else {
      short_file([110, 100, 89, 78, 68, 59, 52, 44])
    }
}

test "the notice that eight points weren't exported comes once, and stays until they are" {
  tab = open_tab("/")
  for control in ["Drop to lowest", "Export 8 points", "Export 8 points"] { tab.click(control) }
  expect tab.downloads().is_empty()
  expect messages(tab).map(it => it.starts_with("The 8 points weren’t exported")) == [true]
  tab.click("All +1°")
  expect messages(tab).size == 1
  expect exported(tab, "Export 8 points") == short_file([107, 97, 86, 75, 65, 56, 49, 41])
  expect messages(tab).is_empty()
}

fn says_nothing_was_exported(tab: BrowserTab) -> Bool {
  messages(tab).any(it => it.starts_with("Nothing was exported"))
}

test "a margin that's refused stops the export that entered it, but not the next" {
  tab = open_tab("/")
  tab.click("Drop to lowest")
  tab.type(margin_field, "2.5")
  tab.click("Export curve")
  expect tab.downloads().is_empty() and tab.value(margin_field) == "0"
  expect says_nothing_was_exported(tab) and tab.has_text(css(".toast"), "from 0 to 10")
  expect exported(tab, "Export curve").contains("\n-20,106\n")
  expect not says_nothing_was_exported(tab)
}

test "a supply that's refused stops the eight points, and a margin that's allowed counts at once" {
  tab = open_tab("/")
  tab.type(supply_field, "121")
  tab.click("Export 8 points")
  expect tab.downloads().is_empty()
  tab.type(margin_field, "3")
  expect exported(tab, "Export 8 points") == short_file([115, 107, 99, 91, 83, 77, 72, 70])
  expect tab.value(margin_field) == "3" and not says_nothing_was_exported(tab)
}

test "a press exports only if the plan then has what the fields showed when it began" {
  set_time_limit(120s)
  (field, allowed, refused) = each(
    (supply_field, "95", "121"),
    (route_field, "9000", ""),
    (leakage_field, "0.55", "lots"),
    (margin_field, "3", "2.5"),
  )
  (tab, button) = (open_tab("/"), export_buttons[each(0..2)])

  // Another tab's change that this one has missed turns down even an entry that's allowed.
  for round, (typed, misses_a_save) in [(refused, false), (allowed, true), (allowed, false)] {
    tab.type(field, typed)
    if misses_a_save {
      miss_a_save(tab, missed: Plan { ..sample.district, margin: 1 })
    }

    tab.click(button)
    is_entered = tab.value(field) == typed
    expect is_entered == (round == 2)
    expect tab.downloads().size == round + Int(is_entered)
    expect says_nothing_was_exported(tab) == not is_entered

    _ = exported(tab, button)
    expect not says_nothing_was_exported(tab)
  }
}

test "a refusal stops only the press that brought it, by mouse, finger or key" {
  tab = open_tab("/")
  tab.type(margin_field, "11")
  match each("enter", "tab", "another button", "a finger") {
    "another button" => tab.click("All +1°")
    "a finger" => tab.tap("Export 8 points")
    key => tab.press(key)
  }

  expect tab.downloads().is_empty()
  if each(true, false) { tab.click("Export curve") } else { tab.press_in("Export curve", "enter") }
  expect tab.downloads().size == 1 and not says_nothing_was_exported(tab)
}

test "a click with no pointer exports only with the margin that's been typed" {
  tab = open_tab("/")
  tab.click("Drop to lowest")
  tab.type(margin_field, each("2.5", "3"))
  tab.fire_event("Export curve", "click")
  expect tab.downloads().is_empty()
}

test "an export that's enabled only by catching up with another tab gives no file" {
  tab = open_tab("/")
  enter(tab, margin_field, "10")
  tab.type(margin_field, "3")
  miss_a_save(tab)
  tab.hover("Export curve")
  tab.pointer_down()
  tab.pointer_up()
  expect tab.downloads().is_empty() and tab.value(margin_field) == "0"
}

test "either refusal of the eight points takes the place of the other" {
  tab = open_tab("/")
  for control in ["Drop to lowest", "Export 8 points"] { tab.click(control) }
  tab.type(margin_field, "11")
  for is_for_entry in [true, false] {
    tab.click("Export 8 points")
    expect says_nothing_was_exported(tab) == is_for_entry
    expect tab.has_text(css(".toast"), "weren’t exported") == not is_for_entry
  }
}

test "the other export's press leaves the refusal of the eight points up, whatever comes of it" {
  tab = open_tab("/")
  for control in ["Drop to lowest", "Export 8 points"] { tab.click(control) }
  tab.type(margin_field, "11")
  for is_for_entry in [true, false] {
    tab.click("Export curve")
    expect says_nothing_was_exported(tab) == is_for_entry
    expect tab.has_text(css(".toast"), "weren’t exported")
  }
}

test "on a phone, both exports are side by side, whole, and can be pressed" {
  tab = open_tab("/")
  tab.resize(360, 740)
  expect not tab.overflows_horizontally(css("html"))
  expect tab.bounding_box("Export curve").y == tab.bounding_box("Export 8 points").y
  for button in export_buttons {
    box = tab.bounding_box(button)
    expect box.x >= 0.0 and box.x + box.width <= 360.0 and not tab.overflows_horizontally(button)
    expect exported(tab, button).starts_with("outdoor_c,supply_c\n-20,115\n")
  }
}
