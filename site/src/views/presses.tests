import test_tabs { BrowserTab, css, wait }
import ../helpers {
  cells, enter, margin_field, open_in_chromium, supply_at_coldest, supply_field, verdict,
}

with test_tabs

// A person's press takes a while, and doesn't follow a button that moves.
fn press_slowly(tab: BrowserTab, control: Str, is_finger: Bool = false) {
  if is_finger { return tab.tap(control) }
  tab.hover(control)
  tab.pointer_down()
  wait(200ms)
  tab.pointer_up()
}

fn open_lowest_and_type(field: Str, entry: Str) -> BrowserTab {
  tab = open_in_chromium()
  tab.click("Drop to lowest")
  tab.type(field, entry)
  tab
}

test "a press that enters a margin or a supply still opens the form, and enlarges nothing" {
  (field, entry) = each((margin_field, "3"), (supply_field, "60"))
  tab = open_lowest_and_type(field, entry)
  radiators = cells(tab, 3)
  press_slowly(tab, "Add a building")
  expect tab.is_visible(css("dialog"))
  tab.click("Cancel")
  expect tab.value(field) == entry and verdict(tab)[0] == "Not accepted"
  expect cells(tab, 3) == radiators and tab.is_focused("Add a building")
}

test "a press that enters a margin still saves the buildings or removes one" {
  (tab, is_finger) = (open_lowest_and_type(margin_field, "3"), each(false, true))
  if each(true, false) {
    press_slowly(tab, "Save CSV", is_finger: is_finger)
    expect tab.downloads().map(file => file.text().lines().size) == [8]
  } else {
    press_slowly(tab, "Remove Library", is_finger: is_finger)
    expect cells(tab, 1).size == 6 and not cells(tab, 1).has("Library")
  }

  expect tab.value(margin_field) == "3"
}

test "a press on any control does just what it would after Enter, however that moves the page" {
  set_time_limit(120s)

  // From a margin of 3 the work list grows or goes, and from 0 it comes. A refusal brings a notice.
  (margin, entry, control) = each(
    ("0", "3", "Load the sample"),
    ("0", "3", "Edit Library"),
    ("0", "3", "Export 8 points"),
    ("0", "10", "Upgrade Care Home"),
    ("0", "3", "Undo"),
    ("0", "11", "Add a building"),
    ("3", "0", "Remove all buildings"),
    ("3", "0", "Do the work"),
    ("3", "0", "Export curve"),
    ("3", "10", "Do the work"),
    ("3", "10", "Save work list"),
    ("3", "10", "Both for Mill Flats"),
    ("3", "10", "Radiators for Care Home"),
    ("3", "10", css(".buildings th button", text: "Demand")),
  )
  (tab, model) = (open_in_chromium(), open_in_chromium(browser: "model"))
  for it in [tab, model] {
    it.click("Drop to lowest")
    enter(it, margin_field, margin)
    it.type(margin_field, entry)
  }

  model.press("enter")

  // A test's finger refuses to touch a control that's disabled.
  is_finger = tab.is_enabled(control) and each(false, true)
  if model.count(control) == 1 and model.is_enabled(control) {
    press_slowly(model, control, is_finger: is_finger)
  }

  press_slowly(tab, control, is_finger: is_finger)

  // A mouse that's left over an upgrade would draw its curve. Under the form, it can't be.
  if not model.is_visible(css("dialog")) {
    for it in [tab, model] { it.hover(css("h1")) }
  }

  expect tab.screen() == model.screen() and tab.downloads() == model.downloads()
  expect tab.stored(:local, "heating-plan") == model.stored(:local, "heating-plan")
}

test "a press that enters a margin makes two steps to undo, with the margin's first" {
  tab = open_in_chromium()
  tab.type(margin_field, "3")
  tab.click("Drop to lowest")
  expect verdict(tab)[0] == "Accepted" and supply_at_coldest(tab) == "109"
  tab.click("Undo")
  expect supply_at_coldest(tab) == "115" and tab.value(margin_field) == "3"
  tab.click("Undo")
  expect tab.value(margin_field) == "0" and tab.is_disabled("Undo")
}

test "a press that slides off its button enters nothing, and leaves that to the next" {
  tab = open_lowest_and_type(margin_field, "3")
  tab.hover("Save CSV")
  tab.pointer_down()
  tab.hover(css("#buildings-title"))
  tab.pointer_up()
  expect tab.downloads().is_empty() and verdict(tab)[0] == "Accepted"

  tab.click("Export curve")
  expect tab.downloads().is_empty() and tab.value(margin_field) == "3"
  expect verdict(tab)[0] == "Not accepted"
}

test "a finger that comes down on the chart doesn't enter a setting" {
  tab = open_lowest_and_type(margin_field, "3")
  tab.finger_down(css(".plot svg"), 10.0, -25.0)
  expect tab.value("Outdoor temperature") == "10"
  expect tab.is_focused(margin_field) and verdict(tab)[0] == "Accepted"
}
