import json
import test_tabs { BrowserTab, css, open_tab }
import ./helpers { open_network }

with test_tabs

fn saved_plan(tab: BrowserTab) -> Plan {
  json.decode<Plan>(tab.stored(:local, "heating-plan") else "") catch _ { panic("a plan is saved") }
}

test "whatever follows a notice, its button takes back just that change or says that it can't" {
  set_time_limit(120s)
  tab = open_network()
  before = saved_plan(tab)
  tab.click("Remove Narrow")
  announced = saved_plan(tab)

  later = each(tab, open_tab("/"))
  later.click("All +1°")
  later.click(each("All +1°", "All −1°", "Undo", "Make yours today’s curve"))
  latest = saved_plan(tab)

  tab.click("Take it back")
  expect saved_plan(tab) == if latest == announced { before } else { latest }
  expect tab.count(css(".toast"), showing: "has changed since") == Int(latest != announced)
}

// Another tab saves the sample district while this one is frozen, so it doesn't hear of that.
fn miss_a_save(tab: BrowserTab) {
  tab.store(:local, "heating-plan", json.encode(sample.district), is_heard: false)
}

test "a tab that was frozen doesn't erase the buildings that were entered meanwhile" {
  tab = open_network()
  miss_a_save(tab)
  tab.click("All +1°")
  tab.reload()
  expect tab.count(css(".street li")) == 7
}
