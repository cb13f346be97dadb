// What the page tests share. Their expected figures come from a separate model of the same physics,
// in floats and in closed form.
import json
import test_tabs { BrowserTab, css, open_blank_tab, open_tab }
import ./rules/building { Building }
import ./rules/curve { Curve }
import ./rules/examples { short_header, narrow_pipe, textbook }
import ./rules/network { Pipes }
import ./rules/plan { Plan }
import ./rules/sample

pub const supply_field = "Supply to send"
pub const route_field = "Route length, m"
pub const leakage_field = "Loss from each pipe, W/m·K"
pub const margin_field = "Cooling on the way"

// Opens the page on a small network, with a curve that runs straight from 100 °C to 50 °C.
pub fn open_network(
  buildings: List<Building> = [textbook, narrow_pipe],
  curve: Curve = Curve.straight(100, 50),
  today: Curve = Curve.straight(100, 50),
  pipes: Pipes = Pipes { route: 1000, leakage: 0.25 },
  language: Str = "en-US",
) -> BrowserTab {
  plan = Plan { buildings, pipes, winter: :typical, curve, today }
  tab = open_blank_tab()
  tab.set_language(language)
  tab.store(:local, "heating-plan", json.encode(plan))
  tab.visit("/")
  tab
}

// Opens the sample, for a test that needs the browser's own undo or layout. Asking for a box is
// what moves it to Chromium.
pub fn open_in_chromium(browser: Str = "tab") -> BrowserTab {
  tab = open_tab("/", browser: browser)
  tab.resize(1400, 900)
  _ = tab.bounding_box(css("h1"))
  tab
}

// Another tab saves this plan while this one is frozen, so it doesn't hear of that.
pub fn miss_a_save(tab: BrowserTab, missed: Plan = sample.district) {
  tab.store(:local, "heating-plan", json.encode(missed), is_heard: false)
}

pub fn verdict(tab: BrowserTab) -> List<Text> { tab.texts(css(".verdict :is(strong, span)")) }

// One column of the table of buildings, counting from 1.
pub fn cells(tab: BrowserTab, column: Int) -> List<Text> {
  tab.texts(css(".buildings tbody tr > :nth-child({column})"))
}

// The page's own notices, and any that Stet shows for it.
pub fn messages(tab: BrowserTab) -> List<Text> { tab.texts(css(".toast, #notices > *")) }

// The points of the line that's drawn, with each supply negated.
pub fn drawn_curve(tab: BrowserTab) -> Text? { tab.attribute(css("polyline.supply"), "points") }

pub fn supply_at_coldest(tab: BrowserTab) -> Text? {
  tab.attribute("Supply at −20 °C", "aria-valuenow")
}

pub fn enter(tab: BrowserTab, field: Str, entry: Str) {
  tab.type(field, entry)
  tab.press("enter")
}

pub fn open_file(tab: BrowserTab, text: Str) {
  tab.add_file("list.csv", "text/csv", text.bytes)
  tab.type(css("input[type=file]"), "list.csv")
}

// Opens a file of these lines, each with a name, a demand, a size of radiators and a flow.
pub fn open_lines(tab: BrowserTab, lines: [Text]) {
  open_file(tab, "{short_header}\n{lines.join("\n")}\n")
}

// Types into the building's form, from its first field on.
pub fn fill_in(tab: BrowserTab, entries: [Str]) {
  for i, entry in entries {
    tab.type(css("dialog label:nth-of-type({i + 1}) input"), entry)
  }
}
