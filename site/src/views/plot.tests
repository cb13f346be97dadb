import test_tabs { BrowserTab, css, open_tab }
import ../helpers { drawn_curve, open_network, verdict }
import ../rules/curve { Curve, Point }
import ../rules/units { outdoors }

with test_tabs

const straight = "-20,-100 15,-50"

fn point_at(tab: BrowserTab, outdoor: F64, water: F64) {
  box = tab.bounding_box(css(".plot"))
  x = (outdoor + 20.5) / 36.0 * box.width
  tab.point_at(css(".plot"), x, (125.0 - water) / 110.0 * box.height)
}

fn start_drag(tab: BrowserTab, outdoor: F64, from: F64, to: F64) {
  point_at(tab, outdoor, from)
  tab.pointer_down()
  point_at(tab, outdoor, (from + to) / 2.0)
  point_at(tab, outdoor, to)
}

test "a drag is checked as it goes, is saved when it's let go, and is one step to undo" {
  tab = open_network()
  start_drag(tab, -20.0, 100.0, 87.0)
  expect verdict(tab)[0] == "Not accepted"
  tab.pointer_up()
  expect tab.is_focused("Supply at −20 °C")
  tab.click("Undo")
  expect drawn_curve(tab) == straight and tab.is_disabled("Undo")
  tab.press("control+shift+z")
  tab.reload()
  expect drawn_curve(tab) == "-20,-87 15,-50"
}

test "dragging the line adds a point, but only clicking it doesn't" {
  tab = open_network()
  start_drag(tab, 1.0, 70.0, 70.0)
  tab.pointer_up()
  expect drawn_curve(tab) == straight and tab.is_disabled("Undo")
  start_drag(tab, 1.0, 70.0, 60.0)
  tab.pointer_up()
  expect drawn_curve(tab) == "-20,-100 1,-60 15,-50"
}

test "a drag away from the curve leaves it alone" {
  tab = open_network()
  start_drag(tab, 1.0, 40.0, 100.0)
  tab.pointer_up()
  expect drawn_curve(tab) == straight
}

test "a drag past the chart's edge stops at the plant's limit" {
  tab = open_network()
  start_drag(tab, 15.0, 50.0, 5.0)
  tab.pointer_up()
  expect drawn_curve(tab) == "-20,-100 15,-30"
}

test "Escape abandons a drag, even if the pointer goes on moving" {
  tab = open_network()
  start_drag(tab, -20.0, 100.0, 80.0)
  tab.press("escape")
  point_at(tab, -20.0, 70.0)
  tab.pointer_up()
  expect drawn_curve(tab) == straight and tab.is_disabled("Undo")
}

test "a second finger doesn't disturb a drag" {
  tab = open_network()
  tab.finger_down(css(".plot svg"), 1.0, -70.0)
  tab.finger_down(css(".plot svg"), -10.0, -85.0, finger: 2)
  tab.finger_move(css(".plot svg"), -10.0, -40.0, finger: 2)
  tab.finger_up(finger: 2)
  tab.finger_move(css(".plot svg"), 1.0, -80.0)
  tab.finger_up()
  expect drawn_curve(tab) == "-20,-100 1,-80 15,-50"
}

test "another tab's change ends a drag here, and can't be undone from here" {
  tab = open_network()
  tab.click("All +1°")
  start_drag(tab, -20.0, 101.0, 80.0)
  open_tab("/").click("All +1°")
  tab.pointer_up()
  expect drawn_curve(tab) == "-20,-102 15,-52" and tab.is_disabled("Undo")
}

test "the keys move a point and remove it, but the ends stay" {
  tab = open_tab("/")
  for key in ["down", "down", "pageup"] { tab.press_in("Supply at −13 °C", key) }
  tab.press_in("Supply at 1 °C", "delete")
  tab.press_in("Supply at 15 °C", "delete")
  expect drawn_curve(tab) == "-20,-115 -13,-108 -6,-93 8,-74 15,-70"
}

test "right and left move a point by one, Page Down by five, and Backspace removes it" {
  tab = open_tab("/")
  for (key, supply) in [("right", "83"), ("pagedown", "78"), ("left", "77")] {
    tab.press_in("Supply at 1 °C", key)
    expect tab.attribute("Supply at 1 °C", "aria-valuenow") == supply
  }

  tab.press("backspace")
  expect drawn_curve(tab) == "-20,-115 -13,-105 -6,-93 8,-74 15,-70"
}

test "the lowest curve is accepted, and a degree below it fails everywhere" {
  tab = open_network()
  tab.click("Drop to lowest")
  expect verdict(tab)[0] == "Accepted"
  tab.click("All −1°")
  expect tab.count(css("rect.short")) == 36
}

test "a press away from the curve picks the day, and follows the pointer" {
  tab = open_network()
  point_at(tab, 4.0, 30.0)
  tab.pointer_down()
  expect tab.value("Outdoor temperature") == "4"
  point_at(tab, -11.0, 30.0)
  expect tab.value("Outdoor temperature") == "-11"
}

test "a point's handle sits on the line" {
  tab = open_network()
  (plot, handle) = (tab.bounding_box(css(".plot")), tab.bounding_box("Supply at 15 °C"))
  expect (handle.x + handle.width / 2.0 - plot.x).is_near(plot.width * 35.5 / 36.0, 1.0)
  expect (handle.y + handle.height / 2.0 - plot.y).is_near(plot.height * 75.0 / 110.0, 1.0)
}

fn label_of(outdoor: Int) -> Text { "#point{outdoor} span" }

fn overlapping_labels(tab: BrowserTab) -> List<(Int, Int)> {
  shown = outdoors.filter(outdoor => tab.is_visible(css(label_of(outdoor))))
  boxes = shown.map(outdoor => tab.bounding_box(css(label_of(outdoor))))
  var pairs = List<(Int, Int)>()
  for i, right in boxes {
    for j, left in boxes[..i] {
      is_level = left.y < right.y + right.height and right.y < left.y + left.height
      if is_level and right.x < left.x + left.width { pairs.push((shown[j], shown[i])) }
    }
  }

  pairs
}

test "the labels of the lowest curve's points don't overlap" {
  tab = open_tab("/")
  tab.click("Drop to lowest")
  expect overlapping_labels(tab).is_empty()
}

test "however close the points are, no labels overlap, and the selected point has its own" {
  set_time_limit(120s)

  // Three digits on one level are the worst case. The chart is narrowest at each of these widths.
  var crowded = Curve.straight(100, 100)
  for outdoor in -20..=15 by each(1, 2, 3) {
    crowded = crowded.with_point(Point { outdoor, supply: 100 })
  }

  tab = open_network(curve: crowded)
  tab.resize(each(320, 640, 1056), 800)
  for selected in [-20, -14, 15] {
    tab.type("Outdoor temperature", "{selected}")
    tab.hover(css("#point{selected}"))
    expect tab.is_visible(css(label_of(selected))) and overlapping_labels(tab) == []
  }
}

test "the list of work waits for a drag to be let go, and never moves the chart or the street" {
  set_time_limit(120s)
  tab = open_network()
  tab.resize(each(320, 800, 1440), 800)
  still = [css(".plot"), css(".street")]
  before = still.map(it => tab.bounding_box(it))

  for (from, to, rows_before, rows_after) in [(100.0, 70.0, 0, 2), (70.0, 100.0, 2, 0)] {
    start_drag(tab, -20.0, from, to)
    expect tab.count(css(".work .building")) == rows_before
    expect tab.bounding_box(css(".plot")) == before[0]
    tab.pointer_up()
    expect tab.count(css(".work .building")) == rows_after
    expect tab.bounding_box(css(".plot")) == before[0]
    expect tab.bounding_box(css(".street")).y == before[1].y
  }
}
