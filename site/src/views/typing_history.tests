import random
import test_tabs { BrowserTab, css }
import ../helpers {
  enter, fill_in, leakage_field, margin_field, open_in_chromium, route_field, supply_at_coldest,
  supply_field, verdict,
}

with test_tabs

const all_fields: List<Text> = [supply_field, route_field, leakage_field, margin_field]

test "Ctrl+Z in the supply's field leaves the margin alone" {
  tab = open_in_chromium()
  enter(tab, margin_field, "3")
  for control in ["Drop to lowest", "All −1°", supply_field] { tab.click(control) }
  tab.press("control+z")
  tab.click(css("h1"))
  expect tab.value(margin_field) == "3"
  tab.reload()
  expect tab.value(margin_field) == "3" and verdict(tab)[0] == "Accepted"
  expect supply_at_coldest(tab) == "109"
}

test "taking back a supply that was entered leaves the route alone" {
  tab = open_in_chromium()
  enter(tab, route_field, "9000")
  tab.click("All −1°")
  enter(tab, supply_field, "70")
  for _ in 0..2 { tab.press("control+z") }
  tab.click(css("h1"))
  expect tab.value(route_field) == "9000" and tab.value(supply_field) == "93"
}

test "Ctrl+Z doesn't splice old typing into a setting that the page has put back" {
  tab = open_in_chromium()
  tab.type(route_field, "9")
  for key in ["backspace", "enter", "control+z"] { tab.press(key) }
  tab.click(css("h1"))
  expect tab.value(route_field) == "6500"
}

test "Ctrl+Z takes back typing only as far as what was last entered" {
  tab = open_in_chromium()
  enter(tab, margin_field, "1")
  for key in ["0", "control+z", "control+z"] { tab.press(key) }
  expect tab.value(margin_field) == "1"
}

fn values(tab: BrowserTab) -> List<Text> { all_fields.map(field => tab.value(field)) }

test "wherever the cursor is, the keys take back that field's typing or step through the changes" {
  set_time_limit(120s)
  tab = open_in_chromium()
  var rng = random.new(each(1, 2, 3)), history: List<List<Text>> = [values(tab)], now = 0
  for _ in 0..30 {
    at = rng.below(all_fields.size)
    field = all_fields[at]
    entry = [["70", "99"], ["9000", "12"], ["0.55", "1.25"], ["3", "1"]][at][rng.below(2)]
    match rng.below(7) {
      0 | 1 if entry != history[now][at] => {
        enter(tab, field, entry)
        history.truncate(now + 1)
        history.push(history[now])
        now += 1
        history[now][at] = entry
      }
      2 => enter(tab, field, "")
      3 => {
        tab.type(field, "7")
        for _ in 0..3 { tab.press("control+z") }
        expect values(tab) == history[now]
        for _ in 0..3 { tab.press("control+shift+z") }
        expect tab.value(field) == "7"
        for _ in 0..3 { tab.press("control+z") }
      }
      4 => {
        tab.press_in(field, "control+z")
        now = max(now - 1, 0)
      }
      5 => {
        tab.press_in(field, "control+shift+z")
        now = min(now + 1, history.size - 1)
      }
      // This is the browser's other key for redoing, which the page doesn't have.
      else => tab.press_in([field, "All +1°"][rng.below(2)], "control+y")
    }

    expect values(tab) == history[now]
    tab.click(css("h1"))
    expect values(tab) == history[now]
  }

  tab.reload()
  expect values(tab) == history[now]
}

test "in a building's form, the keys reach only the field that has the cursor" {
  tab = open_in_chromium()
  enter(tab, margin_field, "3")
  tab.click("Add a building")
  fill_in(tab, ["Depot", "50"])
  (name, demand) = (css("[name=name]"), css("[name=demand]"))
  for (key, left) in [("control+z", ""), ("control+shift+z", "50")] {
    for _ in 0..8 { tab.press(key) }
    expect tab.is_focused(demand) and (tab.value(name), tab.value(demand)) == ("Depot", left)
  }

  tab.click("Cancel")
  expect tab.value(margin_field) == "3"
}
