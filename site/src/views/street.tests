import test_tabs { css, open_tab }
import ../helpers { cells, drawn_curve, enter, fill_in, open_network, supply_field }
import ../rules/building { Building }
import ../rules/curve { Curve }
import ../rules/examples { narrow_pipe, textbook }
import ../rules/units { outdoors }

with test_tabs

test "the street shows each building and the mains at the chosen degree" {
  tab = open_network()
  tab.type("Outdoor temperature", "-20")

  // They draw 1753 of 8600 liters and 1246 of 1500, and the pipes are 95 and 37.64 degrees warm.
  expect tab.texts(css(".street .valve")) == ["valve 20%", "valve 83%"]
  expect tab.texts(css(".street .indoor")) == ["20.0 °C", "20.0 °C"]
  expect tab.texts(css(".readings dd"))
    == ["90 °C", "42.6 °C", "3.00 m³/h", "33.2 kW", "Narrow", "1"]
}

test "the street and the readings follow the chosen degree" {
  tab = open_network()
  tab.type("Outdoor temperature", "5")

  // Sent 64 °C, they draw 1037 and 818 liters, which mix to 29.24 °C. Narrow needs 48.5 °C.
  expect tab.texts(css(".street .valve")) == ["valve 12%", "valve 54%"]
  expect tab.texts(css(".readings dd"))
    == ["49 °C", "29.2 °C", "1.86 m³/h", "20.8 kW", "Narrow", "273"]
}

test "a building that's short of heat says how cold it gets" {
  tab = open_network(curve: Curve.straight(74, 50))
  tab.type("Outdoor temperature", "-20")
  expect tab.texts(css(".street .indoor")) == ["19.5 °C, cold", "13.9 °C, cold"]
  expect tab.texts(css(".street .valve")) == ["valve 100%", "valve 100%"]

  // They return 8600 liters at 64.12 °C and 1500 at 25.35 °C.
  expect tab.texts(css(".readings dd"))
    == ["90 °C", "58.3 °C", "10.10 m³/h", "30.6 kW", "Narrow", "1"]
}

test "any degree's supply can be typed, and its point removed again" {
  tab = open_network()
  tab.type("Outdoor temperature", "3")
  expect tab.value(supply_field) == "67" and tab.is_disabled("Remove point")
  enter(tab, supply_field, "55")
  expect drawn_curve(tab) == "-20,-100 3,-55 15,-50"
  tab.click("Remove point")
  expect drawn_curve(tab) == "-20,-100 15,-50"
}

test "a supply that's typed is kept when a finger picks another day" {
  tab = open_network()
  tab.type(supply_field, "99")
  tab.finger_down(css(".plot svg"), 10.0, -25.0)
  tab.finger_up()
  expect drawn_curve(tab) == "-20,-100 -6,-99 15,-50" and tab.value("Outdoor temperature") == "10"
}

test "however its field is left, a typed supply lands on the degree that it was typed for" {
  set_time_limit(120s)
  tab = open_network()
  tab.type(supply_field, "99")

  target = each(css(".plot"), "Supply at 15 °C", "Outdoor temperature")
  match each("click", "tap", "swipe", "focus") {
    "click" => tab.click(target)
    "tap" => tab.tap(target)
    "swipe" => {
      tab.finger_down(target, 9.0, 9.0)
      tab.finger_move(target, 60.0, 9.0)
      tab.finger_up()
    }
    else => tab.focus(target)
  }

  expect drawn_curve(tab) == "-20,-100 -6,-99 15,-50"
}

test "a supply that the plant can't send is turned down" {
  tab = open_network()
  enter(tab, supply_field, each("121", "29", "70.5", "hot", ""))
  tab.focus("Outdoor temperature")
  expect drawn_curve(tab) == "-20,-100 15,-50" and tab.value(supply_field) == "80"
}

test "only the building that's cold is marked, in the street and in the table" {
  tab = open_network(curve: Curve.straight(80, 50))
  tab.type("Outdoor temperature", "-20")
  expect tab.texts(css(".street .cold strong")) == ["Narrow"]
  expect tab.count(css(".buildings .badge")) == 1
  expect tab.has_text(css(".buildings .name:has(.badge)"), "Narrow")
}

test "the keys alone can find who sets a day's limit, and how many hours the winter spends there" {
  // Textbook's stretch of the strip is two degrees wide, which is too narrow for a longer name.
  tab = open_network()
  tab.press_in("Outdoor temperature", "end")
  expect tab.has_text(css(".readings"), "Textbook")
  expect tab.has_text(css(".readings"), "Winter hours")
}

test "at every degree that the keys reach, the readings say what the strips' tooltips do" {
  set_time_limit(120s)
  tab = open_network()
  tab.press_in("Outdoor temperature", "home")
  for i, outdoor in outdoors {
    // Narrow sets the limit up to 13 °C.
    stretch = css(".limit-strip li:nth-child({if outdoor <= 13 { 1 } else { 2 }})")
    name = (tab.attribute(stretch, "data-tip") else "").cut(',').0
    hours = (tab.attribute(css(".hours-strip :nth-child({i + 1})"), "data-tip") else "").cut(' ').0
    expect tab.texts(css(".readings :nth-child(n + 5) dd")) == [name, hours]
    tab.press("right")
  }
}

test "where the plant's coolest water is enough for all, no building is named" {
  tab = open_network(buildings: [Building { ..textbook, radiators: 500 }])
  tab.type("Outdoor temperature", "15")
  expect tab.texts(css(".readings :nth-child(5) dd")) == ["the plant"]
}

test "the longest name fits among the readings on a phone" {
  tab = open_network(buildings: [Building { ..textbook, name: "W".repeat(80) }])
  tab.resize(360, 740)
  expect not tab.overflows_horizontally(css(".readings"))
}

test "a street of more than seven begins with whoever needs the hottest water that day" {
  listed: List<Text> = [
    "Library", "Old School", "Birch Tower", "Mill Flats", "Town Hall", "Care Home", "Sports Hall",
  ]
  tab = open_tab("/")
  expect tab.texts(css(".street strong")) == listed

  tab.click("Add a building")
  fill_in(tab, ["Shed", "20", "15", "1"])
  tab.click("Save")
  expect tab.texts(css(".street strong"))[..4] == ["Old School", "Mill Flats", "Shed", "Care Home"]
  tab.type("Outdoor temperature", "15")
  expect tab.texts(css(".street strong"))[..4] == ["Care Home", "Mill Flats", "Shed", "Birch Tower"]
  expect cells(tab, 1) == listed + ["Shed"]
}

test "buildings that need the same water keep the list's order in the street" {
  twins = List.filled_by(7, i => Building { ..textbook, id: 20 - i, name: "Twin {9 - i}" })
  tab = open_network(buildings: twins + [narrow_pipe])
  expect tab.texts(css(".street strong")) == ["Narrow"] + twins.map(it => "{it.name}")
}
