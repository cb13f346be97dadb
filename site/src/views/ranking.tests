import test_tabs { BrowserTab, css, open_tab }
import ../helpers { open_lines, open_network }
import ../rules/building { Building }
import ../rules/examples { narrow_pipe, textbook }

with test_tabs

test "upgrades are ranked by how far they lower the curve, and not by the heat that they save" {
  tab = open_network()
  expect tab.texts(css(".ranking li div > *")) == [
    "Narrow",
    "3.25° lower on average, 5° at most",
    "200 → 300 kW, saves 1.0 MWh",
    "Textbook",
    "0.03° lower on average, 1° at most",
    "100 → 150 kW, saves 9.5 MWh",
  ]
  tab.type("Upgrade size", "20")
  expect tab.texts(css(".drop"))[0].starts_with("1.72° lower")
}

test "pointing at an upgrade draws the curve that making it then gives" {
  tab = open_network()
  expect tab.count(css("polyline.preview")) == 0
  tab.hover(css(".ranking strong", text: "Narrow"))
  preview = tab.attribute(css("polyline.preview"), "points") else ""
  expect preview.starts_with("-20.5,-85 -19.5,-85 -19.5,-84 ")
  tab.click("Upgrade Narrow")
  expect tab.attribute(css(".plot g:nth-of-type(1) .needed"), "y") == "-85"
  tab.click("Undo")
  expect tab.attribute(css(".plot g:nth-of-type(1) .needed"), "y") == "-90"
}

test "an upgrade that makes the coldest degree workable says so" {
  tab = open_network(buildings: [Building { ..narrow_pipe, max_flow: 0.92 }])
  expect tab.texts(css(".drop")) == ["Makes 1 more degree workable"]
  expect tab.is_disabled("Drop to lowest")
  tab.click("Upgrade Narrow")
  expect not tab.is_disabled("Drop to lowest")
}

test "twins are offered no upgrade, and are told why" {
  tab = open_network(buildings: [textbook, Building { ..textbook, id: 2 }])
  expect tab.count(css(".ranking li")) == 0
  expect tab.has_text(css(".ranking"), "shared by two buildings")
}

test "the page says that other buildings gain nothing only if there are some" {
  remark = "No other building’s upgrade would lower the curve."
  expect not open_network().has_text(css(".ranking"), remark)

  roomy = Building { ..textbook, id: 3, radiators: 500 }
  expect open_network(buildings: [textbook, roomy]).has_text(css(".ranking"), remark)
}

test "an upgrade that loses heat says so, and keeps its rank" {
  tab = open_tab("/")
  open_lines(tab, ["School,100,120,1.5", "Baths,100,70,50"])
  expect tab.texts(css(".ranking small")) == ["120 → 180 kW, loses 19.4 MWh more"]

  open_lines(tab, ["School,100,120,1.5", "Baths,100,66,50"])
  expect tab.texts(css(".ranking small"))
    == ["120 → 180 kW, loses 20.9 MWh more", "66 → 99 kW, saves 129.6 MWh"]
}

fn figure_in(text: Str) -> F64 {
  text.split(' ').list().filter_map(word => word.to_float()).last() else panic("there's a figure")
}

fn lowest_loss(tab: BrowserTab) -> F64 { figure_in(tab.texts(css(".losses .lowest dd"))[0]) }

test "each upgrade says which way the lowest loss goes when it's made, and how far" {
  set_time_limit(120s)

  // With small radiators and a large flow, it sends back a lot of hot water near its limit.
  baths = Building { ..textbook, radiators: each(50, 56.9, 62, 80), max_flow: 50 }
  tab = open_network(buildings: [baths, Building { ..narrow_pipe, radiators: 120 }])
  before = lowest_loss(tab)
  for i, name in tab.texts(css(".ranking li strong")) {
    said = tab.texts(css(".ranking small"))[i]
    tab.click("Upgrade {name}")
    fall = before - lowest_loss(tab)
    tab.click("Undo")

    // The three figures are each rounded to a tenth.
    expect figure_in(said) >= 0.0
    expect figure_in(said).is_near(if said.contains("saves") { fall } else { -fall }, 0.15)
    expect said.contains("saves") != said.ends_with("MWh more")
  }
}
