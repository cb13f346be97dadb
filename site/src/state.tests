import json
import test_tabs { BrowserTab, css, open_blank_tab, open_tab }
import ./helpers {
  cells, drawn_curve, fill_in, margin_field, miss_a_save, open_lines, open_network,
}

with test_tabs

fn saved_plan(tab: BrowserTab) -> Plan {
  json.decode<Plan>(tab.stored(:local, "heating-plan") else "") catch _ { panic("a plan is saved") }
}

test "loading the sample can be taken back from its notice" {
  tab = open_network()
  tab.click("Load the sample")
  expect tab.count(css(".street li")) == 7
  tab.click("Take it back")
  expect tab.count(css(".street li")) == 2
}

test "a notice never takes back a later change" {
  tab = open_network()
  tab.click("Remove all buildings")
  tab.click("All +1°")
  tab.click("Take it back")
  expect tab.count(css(".street li")) == 0
  expect drawn_curve(tab) == "-20,-101 15,-51"
}

test "a notice takes back its own change, after later ones that cancel out" {
  tab = open_network()
  tab.click("Remove all buildings")
  tab.click("All +1°")
  tab.click("All −1°")
  tab.click("Take it back")
  expect tab.count(css(".street li")) == 2
  expect drawn_curve(tab) == "-20,-100 15,-50"
}

test "whatever follows a notice, its button takes back just that change or says that it can't" {
  set_time_limit(120s)
  tab = open_network()
  before = saved_plan(tab)
  tab.click("Remove Narrow")
  announced = saved_plan(tab)

  later = each(tab, open_tab("/"))
  later.click("All +1°")
  later.click(each("All +1°", "All −1°", "Undo", "Make yours today’s curve"))
  latest = saved_plan(tab)

  tab.click("Take it back")
  expect saved_plan(tab) == if latest == announced { before } else { latest }
  expect tab.count(css(".toast"), showing: "has changed since") == Int(latest != announced)
}

test "a tab that was frozen doesn't erase the buildings that were entered meanwhile" {
  tab = open_network()
  miss_a_save(tab)
  tab.click("All +1°")
  tab.reload()
  expect tab.count(css(".street li")) == 7
}

test "no control acts on a plan that's out of date, and the tab says so and catches up" {
  set_time_limit(120s)
  tab = open_network()
  for control in ["All +1°", "Remove Textbook", "All +1°", "Undo"] { tab.click(control) }
  miss_a_save(tab)

  control = each(
    "All −1°",
    "Drop to lowest",
    "Make yours today’s curve",
    "Upgrade Narrow",
    "Remove Narrow",
    "Remove all buildings",
    "Undo",
    "Redo",
    "Take it back",
    "Export curve",
    "Export 8 points",
  )
  tab.click(control)
  expect saved_plan(tab) == sample.district and tab.downloads().is_empty()
  expect tab.count(css(".toast"), showing: "Another tab") == 1
  expect tab.count(css(".street li")) == 7 and tab.is_disabled("Undo")
}

test "a form that's saved in a tab that was frozen stays open, and then loses no building" {
  tab = open_network()
  tab.click("Add a building")
  fill_in(tab, ["Depot", "50", "60", "2"])
  miss_a_save(tab)
  tab.click("Save")
  expect saved_plan(tab) == sample.district
  tab.click("Save")
  expect saved_plan(tab).buildings.map(it => it.name)
    == sample.district.buildings.map(it => it.name) + ["Depot"]
}

test "changes that the browser has no room for stay on the page, and are saved once it has" {
  tab = open_network()
  tab.set_storage_full(true)
  tab.click("Remove Narrow")
  tab.click("All +1°")
  tab.set_storage_full(false)
  tab.click("All +1°")
  expect saved_plan(tab).buildings.size == 1 and saved_plan(tab).curve == Curve.straight(102, 52)
}

test "the sample's curve goes whenever the whole list does, and no other curve for today ever goes" {
  set_time_limit(120s)
  nearly_sample = sample.district.curve.with_point(Point { outdoor: 15, supply: 71 })
  start = each(sample.district.curve, nearly_sample)
  tab = open_network(today: start)
  before = saved_plan(tab)

  (controls, lines, is_list_gone): (List<Text>, List<Text>, Bool) = each(
    (["Remove all buildings"], [], true),
    (["Remove Narrow", "Remove Textbook"], [], true),
    ([], ["Depot,50,60,2"], true),
    ([], ["Textbook,100,100,8.6", "Narrow,100,200,1.5"], true),
    ([], ["Depot,0,60,2"], false),
    (["Upgrade Narrow", "Remove Textbook", "Drop to lowest"], [], false),
  )
  for control in controls { tab.click(control) }
  if not lines.is_empty() { open_lines(tab, lines) }

  is_dropped = is_list_gone and start == sample.district.curve
  expect tab.count(css(".chart .today")) == if is_dropped { 0 } else { 2 }
  expect is_dropped or saved_plan(tab).today == start

  while not tab.is_disabled("Undo") { tab.click("Undo") }
  expect saved_plan(tab) == before
}

test "a plan that was saved before there was a margin opens whole, with none" {
  tab = open_blank_tab()
  old_plan = """
    \{"buildings":[\{"id":1,"name":"Mill","demand":100.0,"radiators":100.0,"max_flow":8.60,"room":20}],
    "pipes":\{"route":1000,"leakage":0.25},"winter":"harsh",
    "curve":\{"points":[\{"outdoor":-20,"supply":95},\{"outdoor":15,"supply":45}]},
    "today":\{"points":[\{"outdoor":-20,"supply":100},\{"outdoor":15,"supply":50}]}}
    """
  tab.store(:local, "heating-plan", old_plan)
  tab.visit("/")
  expect cells(tab, 1) == ["Mill"] and tab.value(margin_field) == "0"
  expect drawn_curve(tab) == "-20,-95 15,-45"
  expect tab.attribute(css("polyline.today"), "points") == "-20,-100 15,-50"
}
