import test_tabs { BrowserTab, css }
import ../helpers { drawn_curve, open_network, verdict }
import ../rules/building { Building }
import ../rules/examples { narrow_pipe, textbook }

with test_tabs

fn of_column(tab: BrowserTab, outdoor: Int, part: Str, name: Str) -> Int? {
  text = try tab.attribute(css(".plot g:nth-of-type({outdoor + 21}) {part}"), name)
  text.to_int()
}

test "the columns stand at the lowest workable supply" {
  tab = open_network()
  tops = [-20, -10, 0, 10, 15].map(outdoor => of_column(tab, outdoor, ".needed", "y") else 0)
  expect tops == [-90, -74, -58, -40, -32]
  expect of_column(tab, -20, ".spare", "height") == 10
  expect tab.attribute(css(".limit-strip li", text: "Textbook"), "data-tip")
    == "Textbook, 14 to 15 °C"
}

test "the lines show the supply, today's curve and the mixed return" {
  tab = open_network(curve: Curve.straight(100, 60))
  expect drawn_curve(tab) == "-20,-100 15,-60"
  expect tab.attribute(css("polyline.today"), "points") == "-20,-100 15,-50"
  expect (tab.attribute(css("polyline.return"), "points") else "").starts_with("-20,-42.64 -19,")
}

test "a curve that's too cool names who's cold, and marks each degree" {
  // This sends 87, 85, 84, 83, 82, 81, 80 and 79 where 90, 89, 87, 86, 84, 82, 81 and 79 are
  // needed.
  tab = open_network(curve: Curve.straight(87, 50))
  expect verdict(tab) == ["Not accepted", "Too cool for Narrow at −20 to −14 °C."]
  expect tab.count(css("rect.short")) == 7
  expect of_column(tab, -19, ".short", "height") == 4
}

test "every cold building is named, and only a point that's too cool is marked" {
  // Narrow is short at 0 °C, where it needs 57.02 °C, and from 4 °C. Textbook is from 11 °C.
  tab = open_network(curve: Curve.straight(95, 30))
  expect verdict(tab)[1] == "Too cool for Textbook and Narrow at 0 °C and 4 to 15 °C."
  expect tab.texts(css(".handle.short")) == ["30°"]
}

test "a degree at which nothing works is marked up to the top of the chart" {
  // It needs 120.2 °C at -20 °C, and 117.8 °C at -19 °C.
  starved = Building { ..narrow_pipe, max_flow: 0.94 }
  tab = open_network(buildings: [starved], curve: Curve.straight(120, 120))
  expect verdict(tab) == ["No curve can work", "Even 120 °C is too cool for Narrow at −20 °C."]
  expect tab.count(css(".plot g.unworkable")) == 1 and tab.count(css("rect.short")) == 1
  expect of_column(tab, -20, ".short", "y") == -125
}

test "a building that hotter water would warm isn't named among those that nothing can" {
  starved = Building { ..narrow_pipe, max_flow: 0.94 }
  tab = open_network(buildings: [textbook, starved], curve: Curve.straight(60, 40))
  expect verdict(tab) == ["No curve can work", "Even 120 °C is too cool for Narrow at −20 °C."]
}

test "where two buildings can't be heated, the strip names the one that needs hotter water" {
  tab = open_network(buildings: [
    Building { ..narrow_pipe, id: 1, name: "Short", max_flow: 0.65 },
    Building { ..narrow_pipe, id: 2, name: "Starved", max_flow: 0.5 },
  ])
  expect tab.texts(css(".limit-strip li")) == ["Starved"]
}

test "the strip of hours peaks at the winter's middle" {
  tab = open_network()
  expect tab.attribute(css(".hours-strip :nth-child(22)"), "data-tip") == "341 hours at 1 °C"
}

test "a building's name spans just the columns whose limit it sets" {
  tab = open_network()
  name = tab.bounding_box(css(".limit-strip li", text: "Textbook"))
  plot = tab.bounding_box(css(".plot"))
  expect (name.x - plot.x).is_near(plot.width * 34.0 / 36.0, 1.0)
  expect name.width.is_near(plot.width * 2.0 / 36.0, 1.0)
}
