import random
import test_tabs { BrowserTab, css, open_tab, wait }
import ../helpers {
  cells, enter, fill_in, leakage_field, margin_field, route_field, supply_field, verdict,
}

with test_tabs

const all_fields: List<Text> = [supply_field, route_field, leakage_field, margin_field]

// Asking for a box moves the test to Chromium, whose own undo and layout are what's at stake here.
fn open_sample(browser: Str = "tab") -> BrowserTab {
  tab = open_tab("/", browser: browser)
  tab.resize(1400, 900)
  _ = tab.bounding_box(css("h1"))
  tab
}

fn supply_at_coldest(tab: BrowserTab) -> Text? {
  tab.attribute("Supply at −20 °C", "aria-valuenow")
}

test "Ctrl+Z in the supply's field leaves the margin alone" {
  tab = open_sample()
  enter(tab, margin_field, "3")
  for control in ["Drop to lowest", "All −1°", supply_field] { tab.click(control) }
  tab.press("control+z")
  tab.click(css("h1"))
  expect tab.value(margin_field) == "3"
  tab.reload()
  expect tab.value(margin_field) == "3" and verdict(tab)[0] == "Accepted"
  expect supply_at_coldest(tab) == "109"
}

test "taking back a supply that was entered leaves the route alone" {
  tab = open_sample()
  enter(tab, route_field, "9000")
  tab.click("All −1°")
  enter(tab, supply_field, "70")
  for _ in 0..2 { tab.press("control+z") }
  tab.click(css("h1"))
  expect tab.value(route_field) == "9000" and tab.value(supply_field) == "93"
}

test "Ctrl+Z doesn't splice old typing into a setting that the page has put back" {
  tab = open_sample()
  tab.type(route_field, "9")
  for key in ["backspace", "enter", "control+z"] { tab.press(key) }
  tab.click(css("h1"))
  expect tab.value(route_field) == "6500"
}

test "Ctrl+Z takes back typing only as far as what was last entered" {
  tab = open_sample()
  enter(tab, margin_field, "1")
  for key in ["0", "control+z", "control+z"] { tab.press(key) }
  expect tab.value(margin_field) == "1"
}

fn values(tab: BrowserTab) -> List<Text> { all_fields.map(field => tab.value(field)) }

test "wherever the cursor is, the keys take back that field's typing or step through the changes" {
  set_time_limit(120s)
  tab = open_sample()
  var rng = random.new(each(1, 2, 3)), history: List<List<Text>> = [values(tab)], now = 0
  for _ in 0..30 {
    at = rng.below(all_fields.size)
    field = all_fields[at]
    entry = [["70", "99"], ["9000", "12"], ["0.55", "1.25"], ["3", "1"]][at][rng.below(2)]
    match rng.below(7) {
      0 | 1 if entry != history[now][at] => {
        enter(tab, field, entry)
        history.truncate(now + 1)
        history.push(history[now])
        now += 1
        history[now][at] = entry
      }
      2 => enter(tab, field, "")
      3 => {
        tab.type(field, "7")
        for _ in 0..3 { tab.press("control+z") }
        expect values(tab) == history[now]
        for _ in 0..3 { tab.press("control+shift+z") }
        expect tab.value(field) == "7"
        for _ in 0..3 { tab.press("control+z") }
      }
      4 => {
        tab.press_in(field, "control+z")
        now = max(now - 1, 0)
      }
      5 => {
        tab.press_in(field, "control+shift+z")
        now = min(now + 1, history.size - 1)
      }
      // This is the browser's other key for redoing, which the page doesn't have.
      else => tab.press_in([field, "All +1°"][rng.below(2)], "control+y")
    }

    expect values(tab) == history[now]
    tab.click(css("h1"))
    expect values(tab) == history[now]
  }

  tab.reload()
  expect values(tab) == history[now]
}

test "in a building's form, the keys reach only the field that has the cursor" {
  tab = open_sample()
  enter(tab, margin_field, "3")
  tab.click("Add a building")
  fill_in(tab, ["Depot", "50"])
  (name, demand) = (css("[name=name]"), css("[name=demand]"))
  for (key, left) in [("control+z", ""), ("control+shift+z", "50")] {
    for _ in 0..8 { tab.press(key) }
    expect tab.is_focused(demand) and (tab.value(name), tab.value(demand)) == ("Depot", left)
  }

  tab.click("Cancel")
  expect tab.value(margin_field) == "3"
}

// A person's press takes a while, and doesn't follow a button that moves.
fn press_slowly(tab: BrowserTab, control: Str, is_finger: Bool = false) {
  if is_finger { return tab.tap(control) }
  tab.hover(control)
  tab.pointer_down()
  wait(200ms)
  tab.pointer_up()
}

fn open_lowest_and_type(field: Str, entry: Str) -> BrowserTab {
  tab = open_sample()
  tab.click("Drop to lowest")
  tab.type(field, entry)
  tab
}

test "a press that enters a margin or a supply still opens the form, and enlarges nothing" {
  (field, entry) = each((margin_field, "3"), (supply_field, "60"))
  tab = open_lowest_and_type(field, entry)
  radiators = cells(tab, 3)
  press_slowly(tab, "Add a building")
  expect tab.is_visible(css("dialog"))
  tab.click("Cancel")
  expect tab.value(field) == entry and verdict(tab)[0] == "Not accepted"
  expect cells(tab, 3) == radiators and tab.is_focused("Add a building")
}

test "a press that enters a margin still saves the buildings or removes one" {
  (tab, is_finger) = (open_lowest_and_type(margin_field, "3"), each(false, true))
  if each(true, false) {
    press_slowly(tab, "Save CSV", is_finger: is_finger)
    expect tab.downloads().map(file => file.text().lines().size) == [8]
  } else {
    press_slowly(tab, "Remove Library", is_finger: is_finger)
    expect cells(tab, 1).size == 6 and not cells(tab, 1).has("Library")
  }

  expect tab.value(margin_field) == "3"
}

test "a press on any control does just what it would after Enter, however that moves the page" {
  set_time_limit(120s)

  // From a margin of 3 the work list grows or goes, and from 0 it comes. A refusal brings a notice.
  (margin, entry, control) = each(
    ("0", "3", "Load the sample"),
    ("0", "3", "Edit Library"),
    ("0", "3", "Export 8 points"),
    ("0", "10", "Upgrade Care Home"),
    ("0", "3", "Undo"),
    ("0", "11", "Add a building"),
    ("3", "0", "Remove all buildings"),
    ("3", "0", "Do the work"),
    ("3", "0", "Export curve"),
    ("3", "10", "Do the work"),
    ("3", "10", "Save work list"),
    ("3", "10", "Both for Mill Flats"),
    ("3", "10", "Radiators for Care Home"),
    ("3", "10", css(".buildings th button", text: "Demand")),
  )
  (tab, model) = (open_sample(), open_sample(browser: "model"))
  for it in [tab, model] {
    it.click("Drop to lowest")
    enter(it, margin_field, margin)
    it.type(margin_field, entry)
  }

  model.press("enter")

  // A test's finger refuses to touch a control that's disabled.
  is_finger = tab.is_enabled(control) and each(false, true)
  if model.count(control) == 1 and model.is_enabled(control) {
    press_slowly(model, control, is_finger: is_finger)
  }

  press_slowly(tab, control, is_finger: is_finger)

  // A mouse that's left over an upgrade would draw its curve. Under the form, it can't be.
  if not model.is_visible(css("dialog")) {
    for it in [tab, model] { it.hover(css("h1")) }
  }

  expect tab.screen() == model.screen() and tab.downloads() == model.downloads()
  expect tab.stored(:local, "heating-plan") == model.stored(:local, "heating-plan")
}

test "a press that enters a margin makes two steps to undo, with the margin's first" {
  tab = open_sample()
  tab.type(margin_field, "3")
  tab.click("Drop to lowest")
  expect verdict(tab)[0] == "Accepted" and supply_at_coldest(tab) == "109"
  tab.click("Undo")
  expect supply_at_coldest(tab) == "115" and tab.value(margin_field) == "3"
  tab.click("Undo")
  expect tab.value(margin_field) == "0" and tab.is_disabled("Undo")
}

test "a press that slides off its button enters nothing, and leaves that to the next" {
  tab = open_lowest_and_type(margin_field, "3")
  tab.hover("Save CSV")
  tab.pointer_down()
  tab.hover(css("#buildings-title"))
  tab.pointer_up()
  expect tab.downloads().is_empty() and verdict(tab)[0] == "Accepted"

  tab.click("Export curve")
  expect tab.downloads().is_empty() and tab.value(margin_field) == "3"
  expect verdict(tab)[0] == "Not accepted"
}

test "a finger that comes down on the chart doesn't enter a setting" {
  tab = open_lowest_and_type(margin_field, "3")
  tab.finger_down(css(".plot svg"), 10.0, -25.0)
  expect tab.value("Outdoor temperature") == "10"
  expect tab.is_focused(margin_field) and verdict(tab)[0] == "Accepted"
}

test "Ctrl+Z in a building's form doesn't undo a change to the plan, even with nothing typed" {
  tab = open_sample()
  for control in ["All +1°", "Edit Library"] { tab.click(control) }
  tab.press("control+z")
  tab.click("Cancel")
  expect supply_at_coldest(tab) == "116"
}
