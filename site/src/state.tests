import json
import test_tabs { BrowserTab, css, open_tab }
import ./helpers { open_network }

with test_tabs

fn saved_plan(tab: BrowserTab) -> Plan {
  json.decode<Plan>(tab.stored(:local, "heating-plan") else "") catch _ { panic("a plan is saved") }
}

test "whatever follows a notice, its button takes back just that change or says that it can't" {
  set_time_limit(120s)
  tab = open_network()
  before = saved_plan(tab)
  tab.click("Remove Narrow")
  announced = saved_plan(tab)

  later = each(tab, open_tab("/"))
  later.click("All +1°")
  later.click(each("All +1°", "All −1°", "Undo", "Make yours today’s curve"))
  latest = saved_plan(tab)

  tab.click("Take it back")
  expect saved_plan(tab) == if latest == announced { before } else { latest }
  expect tab.count(css(".toast"), showing: "has changed since") == Int(latest != announced)
}

// Another tab saves the sample district while this one is frozen, so it doesn't hear of that.
fn miss_a_save(tab: BrowserTab) {
  tab.store(:local, "heating-plan", json.encode(sample.district), is_heard: false)
}

test "a tab that was frozen doesn't erase the buildings that were entered meanwhile" {
  tab = open_network()
  miss_a_save(tab)
  tab.click("All +1°")
  tab.reload()
  expect tab.count(css(".street li")) == 7
}

test "no control acts on a plan that's out of date, and the tab says so and catches up" {
  set_time_limit(120s)
  tab = open_network()
  for control in ["All +1°", "Remove Textbook", "All +1°", "Undo"] { tab.click(control) }
  miss_a_save(tab)

  control = each(
    "All −1°",
    "Drop to lowest",
    "Make yours today’s curve",
    "Upgrade Narrow",
    "Remove Narrow",
    "Remove all buildings",
    "Undo",
    "Redo",
    "Take it back",
    "Export curve",
  )
  tab.click(control)
  expect saved_plan(tab) == sample.district and tab.downloads().is_empty()
  expect tab.count(css(".toast"), showing: "Another tab") == 1
  expect tab.count(css(".street li")) == 7 and tab.is_disabled("Undo")
}

test "a form that's saved in a tab that was frozen stays open, and then loses no building" {
  tab = open_network()
  tab.click("Add a building")
  for i, entry in ["Depot", "50", "60", "2"] {
    tab.type(css("dialog label:nth-of-type({i + 1}) input"), entry)
  }

  miss_a_save(tab)
  tab.click("Save")
  expect saved_plan(tab) == sample.district
  tab.click("Save")
  expect saved_plan(tab).buildings.map(it => it.name)
    == sample.district.buildings.map(it => it.name) + ["Depot"]
}

test "changes that the browser has no room for stay on the page, and are saved once it has" {
  tab = open_network()
  tab.set_storage_full(true)
  tab.click("Remove Narrow")
  tab.click("All +1°")
  tab.set_storage_full(false)
  tab.click("All +1°")
  expect saved_plan(tab).buildings.size == 1 and saved_plan(tab).curve == Curve.straight(102, 52)
}
