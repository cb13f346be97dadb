import json
import test_tabs { BrowserTab, css, open_tab, wait }
import ../helpers {
  cells, enter, fill_in, margin_field, messages, miss_a_save, open_lines, open_network,
  supply_field, verdict,
}
import ../rules/building { Building, Kilowatts }
import ../rules/curve { Curve }
import ../rules/examples { five_lower, textbook }
import ../rules/plan { Plan }
import ../rules/sample

with test_tabs

fn open_five_lower() -> BrowserTab {
  open_network(
    buildings: sample.district.buildings,
    curve: five_lower(),
    today: sample.as_run,
    pipes: sample.district.pipes,
  )
}

fn names(tab: BrowserTab) -> List<Text> { tab.texts(css(".work .building strong")) }

fn shortages(tab: BrowserTab) -> List<Text> { tab.texts(css(".work tbody tr > :nth-child(2)")) }

fn offered(tab: BrowserTab) -> List<Text> { tab.texts(css(".work .choice")) }

fn chosen(tab: BrowserTab) -> List<Text> { tab.texts(css(".work .choice:has(:checked)")) }

fn summary(tab: BrowserTab) -> List<Text> { tab.texts(css(".work .summary p")) }

const heading = "\u{feff}name,radiators_kw,new_radiators_kw,max_flow_m3h,new_max_flow_m3h\r\n"

fn saved_list(tab: BrowserTab) -> Text {
  tab.click("Save work list")
  tab.downloads()[0].body.utf8_lossy()
}

test "the sample has no work to do, and five lower it has three buildings with three ways each" {
  set_time_limit(120s)
  tab = open_tab("/")
  expect not tab.is_visible("Work for this curve")
  tab.click("Drop to lowest")
  expect not tab.is_visible("Work for this curve")
  for _ in 0..5 { tab.click("All −1°") }

  expect tab.is_visible("Work for this curve")
  expect names(tab) == ["Old School", "Mill Flats", "Care Home"]
  expect shortages(tab) == ["5 degrees", "5 degrees", "5 degrees"]
  expect offered(tab)[..3] == ["790.5 kW", "6.07 m³/h", "11%: 621.6 kW, 5.78 m³/h"]
  expect offered(tab)[3..6] == ["658.8 kW", "37.76 m³/h", "20%: 612 kW, 18 m³/h"]
  expect offered(tab)[6..] == ["389.7 kW", "Can’t do it", "55%: 364.3 kW, 21.7 m³/h"]
  expect chosen(tab) == ["6.07 m³/h", "658.8 kW", "389.7 kW"]
  expect tab.is_disabled("Flow for Care Home") and not tab.is_disabled("Flow for Mill Flats")
  expect summary(tab) == [
    "3 buildings are cold. The picked work adds 303.5 kW of radiators and 0.87 m³/h of flow.",
    "After it, your curve would lose 777.1 MWh. 193.4 MWh less than today, or 19.9%.",
  ]
  expect verdict(tab)[0] == "Not accepted" and tab.is_disabled("Export curve")
}

test "a pick follows the margin, and gives way only while it can't do it" {
  set_time_limit(120s)
  tab = open_five_lower()
  tab.click("Radiators for Old School")
  expect chosen(tab)[0] == "790.5 kW" and tab.is_disabled("Undo")

  enter(tab, margin_field, "2")
  expect names(tab) == ["Old School", "Mill Flats", "Care Home", "Town Hall", "Birch Tower"]
  expect shortages(tab)[3..] == ["2 degrees", "1 degree"]
  expect chosen(tab)[0] == "952.9 kW" and chosen(tab)[3..] == ["365.5 kW", "1301.4 kW"]

  enter(tab, margin_field, "10")
  expect tab.is_disabled("Radiators for Old School") and tab.is_checked("Both for Old School")
  expect chosen(tab).has("61%: 901.6 kW, 8.38 m³/h")

  enter(tab, margin_field, "2")
  expect chosen(tab)[0] == "952.9 kW"
}

test "pressing the way that a row is already on picks it" {
  set_time_limit(120s)
  tab = open_five_lower()
  if each(true, false) {
    tab.click("Flow for Old School")
  } else {
    tab.press_in("Flow for Old School", "space")
  }

  enter(tab, margin_field, "10")
  expect tab.is_checked("Flow for Old School")
}

test "a pick outlasts any change to the curve or the settings, here or in another tab" {
  set_time_limit(120s)
  tab = open_five_lower()
  tab.click("Radiators for Old School")

  changer = each(tab, open_tab("/"))
  changer.click("Drop to lowest")
  expect names(tab).is_empty()
  changer.type("Winter", "harsh")
  changer.click("Undo")
  changer.click("Undo")
  expect tab.is_checked("Radiators for Old School")
}

test "any change to the buildings clears the picks, even if it's undone, and so does a reload" {
  set_time_limit(120s)
  tab = open_five_lower()
  tab.click("Radiators for Old School")

  changer = each(tab, open_tab("/"))
  match each("Remove Library", "Upgrade Care Home", "edit", "open") {
    "edit" => {
      changer.click("Edit Library")
      fill_in(changer, ["Archive"])
      changer.click("Save")
    }
    "open" => open_lines(changer, ["Depot,50,60,2"])
    control => changer.click(control)
  }

  changer.click("Undo")
  expect tab.is_checked("Flow for Old School")

  tab.click("Radiators for Old School")
  tab.reload()
  expect tab.is_checked("Flow for Old School")
}

test "a tab that was frozen clears its picks when it catches up with other buildings" {
  tab = open_five_lower()
  tab.click("Radiators for Old School")
  buildings = sample.district.buildings[1..].list()
  miss_a_save(tab, missed: Plan { ..sample.district, buildings, curve: five_lower() })
  tab.click("All −1°")
  expect chosen(tab)[0] == "6.07 m³/h"
}

test "buildings that are beyond help come first, and say at which degrees" {
  set_time_limit(120s)
  tab = open_tab("/")
  enter(tab, margin_field, "10")
  expect summary(tab)[0]
    == "1 building is cold. The picked work adds no radiators and 0.08 m³/h of flow."
  expect names(tab) == ["Old School"] and shortages(tab) == ["1 degree"]
  expect chosen(tab) == ["5.28 m³/h"]

  tab.type("Outdoor temperature", "15")
  enter(tab, supply_field, "30")
  expect names(tab) == [
    "Care Home", "Mill Flats", "Birch Tower", "Town Hall", "Library", "Old School", "Sports Hall",
  ]
  expect tab.texts(css(".work .building .hopeless")) == List.filled(5, Text("Beyond help at 15 °C"))
  expect shortages(tab)[5..] == ["8 degrees", "4 degrees"]
  expect offered(tab)[..17].all(it => it == "Can’t do it")
  expect tab.count(css(".work input:disabled")) == offered(tab).count(it => it == "Can’t do it")
  expect chosen(tab).size == 2 and chosen(tab)[0].starts_with("531%: ")
  expect chosen(tab)[1] == "1400.7 kW"
  expect summary(tab)[0].starts_with("7 buildings are cold.") and tab.is_disabled("Do the work")
  expect summary(tab)[1] == "5 buildings are beyond help, so no work can get this curve accepted."
  expect saved_list(tab).starts_with("{heading}Care Home,235.0,,14.00,\r\nMill Flats,")
}

test "doing the work gets the curve accepted in one step, with nothing to spare" {
  set_time_limit(120s)
  tab = open_five_lower()
  tab.click("Do the work")
  expect verdict(tab)[0] == "Accepted" and not tab.is_visible("Work for this curve")
  expect tab.texts(css(".losses .yours dd")) == ["777.1 MWh"]
  tab.click("Export curve")
  exported = tab.downloads()[0].body.utf8_lossy()
  expect exported.contains("\n-20,101\n") and exported.ends_with("\n15,35\n")

  tab.click("Undo")
  expect names(tab) == ["Old School", "Mill Flats", "Care Home"] and tab.is_disabled("Undo")
  tab.click("Redo")
  tab.click("Edit Mill Flats")
  fill_in(tab, ["Mill Flats", "610", "658.7"])
  tab.click("Save")
  expect verdict(tab)[0] == "Not accepted" and names(tab) == ["Mill Flats"]
}

test "the summary and the work follow the picks, which the work then clears" {
  set_time_limit(120s)
  tab = open_five_lower()
  tab.click("Radiators for Old School")
  expect summary(tab) == [
    "3 buildings are cold. The picked work adds 534 kW of radiators and no flow.",
    "After it, your curve would lose 773.8 MWh. 196.7 MWh less than today, or 20.3%.",
  ]

  tab.click("Both for Care Home")
  tab.click("Do the work")
  expect cells(tab, 3)
    == ["185 kW", "790.5 kW", "1250 kW", "658.8 kW", "330 kW", "364.3 kW", "360 kW"]
  expect cells(tab, 4)
    == ["5 m³/h", "5.2 m³/h", "21 m³/h", "15 m³/h", "7.5 m³/h", "21.7 m³/h", "9 m³/h"]
  tab.press("control+z")
  expect chosen(tab) == ["6.07 m³/h", "658.8 kW", "389.7 kW"]
}

test "work is listed where no curve can work, and with no curve for today nothing is compared" {
  set_time_limit(120s)
  tab = open_tab("/")
  open_lines(tab, ["Mill,100,100,0.8", "Baths,100,30,50", "Barn,100,30,0.8", "Hall,100,400,10"])
  expect verdict(tab)[0] == "No curve can work"
  expect names(tab) == ["Barn", "Mill", "Baths"]
  expect shortages(tab) == ["93 degrees", "32 degrees", "29 degrees"]
  expect chosen(tab) == ["125%: 67.5 kW, 1.8 m³/h", "1.25 m³/h", "42.9 kW"]
  expect ["Radiators for Barn", "Flow for Barn", "Radiators for Mill", "Flow for Baths"].all(
    way => tab.is_disabled(way)
  )

  // Returns are rounded up to a hundredth of a degree, and here each hundredth is 0.09 MWh. So a
  // model in floats may be a tenth or two lower.
  expect summary(tab)[1] == "After it, your curve would lose 1155.1 MWh."

  tab.click("Do the work")
  expect verdict(tab)[0] == "Accepted"
  expect (cells(tab, 3)[3], cells(tab, 4)[3]) == ("400 kW", "10 m³/h")
}

test "a tab that was frozen neither does nor saves the work on buildings that have since changed" {
  tab = open_five_lower()
  miss_a_save(tab)
  tab.click(each("Do the work", "Save work list"))
  expect tab.downloads().is_empty()
  expect messages(tab).map(it => it.starts_with("Another tab")) == [true]
  expect tab.stored(:local, "heating-plan") == json.encode(sample.district)
}

test "the saved work list follows the picks" {
  tab = open_five_lower()
  tab.click("Radiators for Old School")
  lines = [
    "Old School,560.0,790.5,5.20,5.20",
    "Mill Flats,510.0,658.8,15.00,15.00",
    "Care Home,235.0,389.7,14.00,14.00",
  ]
  expect saved_list(tab) == "{heading}{lines.join("\r\n")}\r\n"
}

test "the verdict's link brings the list into sight" {
  tab = open_five_lower()
  tab.resize(1280, 700)
  expect tab.bounding_box(css("#work")).y > 700.0
  tab.click("See the work")
  wait(1s)
  expect tab.bounding_box(css("#work")).y < 100.0
}

test "the longest name and the largest figures fit any screen" {
  starved = Building {
    id: 1,
    name: "W".repeat(80),
    demand: 5000,
    radiators: 19_000,
    max_flow: 0.01,
  }

  tab = open_network(buildings: [starved], curve: Curve.straight(75, 75))
  for width in [320, 780, 1060] {
    tab.resize(width, 800)
    (panel, last) = (tab.bounding_box(css("#work")), tab.bounding_box(css("#size1-both")))
    expect last.x + last.width <= panel.x + panel.width
    expect not tab.overflows_horizontally(css("html"))
  }
}

test "the arrow keys pick the next way that can do it" {
  tab = open_five_lower()
  tab.press_in("Radiators for Care Home", "right")
  expect chosen(tab)[2] == "55%: 364.3 kW, 21.7 m³/h"
  expect summary(tab)[0].ends_with("278.1 kW of radiators and 8.57 m³/h of flow.")
}

test "a job that's past the table's first page is picked, counted, saved and done like any other" {
  set_time_limit(120s)

  // Each needs 100 kW, and the last lacks the least.
  buildings = List.filled_by(30, id => Building {
    ..textbook,
    id,
    name: "House {id}",
    radiators: Kilowatts.units(970 + id),
  })

  tab = open_network(buildings: buildings, curve: Curve.straight(75, 75))
  tab.click(css(".work [aria-label='Next page']"))
  tab.click("Both for House 29")
  expect summary(tab)[0]
    == "30 buildings are cold. The picked work adds 47.4 kW of radiators and 0.09 m³/h of flow."
  saved = saved_list(tab)
  lines = saved.lines()
  expect lines.size == 31 and lines[30] == "House 29,99.9,100.9,8.60,8.69"

  // The list gets too short for the page that it was on.
  tab.click("All +1°")
  expect names(tab)[0] == "House 0"
  tab.click("Undo")
  tab.click("Do the work")
  expect verdict(tab)[0] == "Accepted"
}

test "this table and the buildings' have pages only when they have more than ten rows" {
  set_time_limit(120s)
  (tab, size) = (open_tab("/"), each(10, 11))
  open_lines(tab, List.filled(size, Text("H,100,30,50")))
  expect names(tab).size == size
  for table in [".work", ".buildings"] {
    expect tab.count(css("{table} [aria-label='Next page']")) == Int(size == 11)
  }
}
