import json
import test_tabs { BrowserTab, css, open_tab }
import ../helpers { fill_in, open_lines, open_network, verdict }
import ../rules/examples { five_lower }
import ../rules/plan { Plan }
import ../rules/sample

with test_tabs

fn open_five_lower() -> BrowserTab {
  open_network(
    buildings: sample.district.buildings,
    curve: five_lower(),
    today: sample.as_run,
    pipes: sample.district.pipes,
  )
}

fn enter(tab: BrowserTab, field: Str, entry: Str) {
  tab.type(field, entry)
  tab.press("enter")
}

fn names(tab: BrowserTab) -> List<Text> { tab.texts(css(".work .building strong")) }

fn shortages(tab: BrowserTab) -> List<Text> { tab.texts(css(".work tbody tr > :nth-child(2)")) }

fn offered(tab: BrowserTab) -> List<Text> { tab.texts(css(".work .choice")) }

fn chosen(tab: BrowserTab) -> List<Text> { tab.texts(css(".work .choice:has(:checked)")) }

test "the sample has no work to do, and five lower it has three buildings with three ways each" {
  tab = open_tab("/")
  expect not tab.is_visible("Work for this curve")
  tab.click("Drop to lowest")
  expect not tab.is_visible("Work for this curve")
  for _ in 0..5 { tab.click("All −1°") }

  expect tab.is_visible("Work for this curve")
  expect names(tab) == ["Old School", "Mill Flats", "Care Home"]
  expect shortages(tab) == ["5 degrees", "5 degrees", "5 degrees"]
  expect offered(tab)[..3] == ["790.5 kW", "6.07 m³/h", "11%: 621.6 kW, 5.78 m³/h"]
  expect offered(tab)[3..6] == ["658.8 kW", "37.76 m³/h", "20%: 612 kW, 18 m³/h"]
  expect offered(tab)[6..] == ["389.7 kW", "Can’t do it", "55%: 364.3 kW, 21.7 m³/h"]
  expect chosen(tab) == ["6.07 m³/h", "658.8 kW", "389.7 kW"]
  expect tab.is_disabled("Flow for Care Home") and not tab.is_disabled("Flow for Mill Flats")
  expect verdict(tab)[0] == "Not accepted" and tab.is_disabled("Export curve")
}

test "a pick follows the margin, and gives way only while it can't do it" {
  tab = open_five_lower()
  tab.click("Radiators for Old School")
  expect chosen(tab)[0] == "790.5 kW" and tab.is_disabled("Undo")

  enter(tab, "Cooling on the way", "2")
  expect names(tab) == ["Old School", "Mill Flats", "Care Home", "Town Hall", "Birch Tower"]
  expect shortages(tab)[3..] == ["2 degrees", "1 degree"]
  expect chosen(tab)[0] == "952.9 kW" and chosen(tab)[3..] == ["365.5 kW", "1301.4 kW"]

  enter(tab, "Cooling on the way", "10")
  expect tab.is_disabled("Radiators for Old School") and tab.is_checked("Both for Old School")
  expect chosen(tab).has("61%: 901.6 kW, 8.38 m³/h")

  enter(tab, "Cooling on the way", "2")
  expect chosen(tab)[0] == "952.9 kW"
}

test "pressing the way that a row is already on picks it" {
  tab = open_five_lower()
  if each(true, false) {
    tab.click("Flow for Old School")
  } else {
    tab.press_in("Flow for Old School", "space")
  }

  enter(tab, "Cooling on the way", "10")
  expect tab.is_checked("Flow for Old School")
}

test "a pick outlasts any change to the curve or the settings, here or in another tab" {
  set_time_limit(120s)
  tab = open_five_lower()
  tab.click("Radiators for Old School")

  changer = each(tab, open_tab("/"))
  changer.click("Drop to lowest")
  expect names(tab).is_empty()
  changer.type("Winter", "harsh")
  changer.click("Undo")
  changer.click("Undo")
  expect tab.is_checked("Radiators for Old School")
}

test "any change to the buildings clears the picks, even if it's undone, and so does a reload" {
  set_time_limit(120s)
  tab = open_five_lower()
  tab.click("Radiators for Old School")

  changer = each(tab, open_tab("/"))
  match each("Remove Library", "Upgrade Care Home", "edit", "open") {
    "edit" => {
      changer.click("Edit Library")
      fill_in(changer, ["Archive"])
      changer.click("Save")
    }
    "open" => open_lines(changer, ["Depot,50,60,2"])
    control => changer.click(control)
  }

  changer.click("Undo")
  expect tab.is_checked("Flow for Old School")

  tab.click("Radiators for Old School")
  tab.reload()
  expect tab.is_checked("Flow for Old School")
}

test "a tab that was frozen clears its picks when it catches up with other buildings" {
  tab = open_five_lower()
  tab.click("Radiators for Old School")
  buildings = sample.district.buildings[1..].list()
  missed = Plan { ..sample.district, buildings, curve: five_lower() }
  tab.store(:local, "heating-plan", json.encode(missed), is_heard: false)
  tab.click("All −1°")
  expect chosen(tab)[0] == "6.07 m³/h"
}

test "buildings that are beyond help come first, and say at which degrees" {
  tab = open_tab("/")
  enter(tab, "Cooling on the way", "10")
  expect names(tab) == ["Old School"] and shortages(tab) == ["1 degree"]
  expect chosen(tab) == ["5.28 m³/h"]

  tab.type("Outdoor temperature", "15")
  enter(tab, "Supply to send", "30")
  expect names(tab) == [
    "Care Home", "Mill Flats", "Birch Tower", "Town Hall", "Library", "Old School", "Sports Hall",
  ]
  expect tab.texts(css(".work .hopeless")) == List.filled(5, Text("Beyond help at 15 °C"))
  expect shortages(tab)[5..] == ["8 degrees", "4 degrees"]
  expect offered(tab)[..17].all(it => it == "Can’t do it")
  expect tab.count(css(".work input:disabled")) == offered(tab).count(it => it == "Can’t do it")
  expect chosen(tab).size == 2 and chosen(tab)[0].starts_with("531%: ")
  expect chosen(tab)[1] == "1400.7 kW"
}
