import test_tabs { BrowserTab, css, open_tab }
import ../helpers { cells, messages, open_file, open_lines, open_network, verdict }
import ../rules/examples { header, short_header }

with test_tabs

test "a file takes the place of the buildings, until it's undone" {
  tab = open_network()
  open_file(tab, "{header}\nDepot,50,60,2,18\n")
  expect tab.texts(css(".buildings .name")) == ["Depot"]
  tab.click("Undo")
  expect tab.texts(css(".buildings .name")) == ["Textbook", "Narrow"]
}

test "a file that's wrong or empty changes nothing, and says why" {
  (text, reason) = each(
    ("{header}\nDepot,50,60,2,18\nShed,0,60,2,18\n", "Line 3"),
    ("{header}\n", "no buildings"),
    ("outdoor_c,supply_c\n-20,90\n", "name"),
  )
  tab = open_network()
  open_file(tab, text)
  expect tab.has_text(css(".toast"), reason) and tab.is_disabled("Undo")
}

test "the saved file lists every building" {
  tab = open_network()
  tab.click("Save CSV")
  expect tab.downloads()[0].body.utf8()
    == "\u{feff}{header}\r\nTextbook,100.0,100.0,8.60,20\r\nNarrow,100.0,200.0,1.50,20\r\n"
}

test "a file whose rooms are under another heading is refused, and not opened at 20 °C" {
  tab = open_network()
  open_file(tab, "{short_header},Room_C\nCare Home,260,235,14,23\n")
  expect tab.texts(css(".buildings .name")) == ["Textbook", "Narrow"]
  expect tab.has_text(css(".toast"), "room_c")
}

// Reads the notice of a file that wasn't opened, and dismisses it.
fn refusal(tab: BrowserTab) -> Text {
  [notice] = tab.texts(css(".toast")) else panic("there's one notice")
  tab.click(css(".toast button"))
  expect notice.starts_with("That file wasn’t opened. ") and tab.is_disabled("Undo")
  notice.replace("That file wasn’t opened. ", "").replace(" ×", "")
}

test "a figure that's out of range is refused with its line, its column and the range" {
  tab = open_network()
  open_lines(tab, ["A,-100,120,3"])
  expect refusal(tab)
    == "Line 2 has “-100” in the column demand_kw. That column takes a number from 1 to 5000 kW, with at most one decimal."
}

test "a heading that's misspelled is refused with its line, and the one that's wanted" {
  tab = open_network()
  open_file(tab, "{short_header},Room_C\nA,100,120,3,20\n")
  expect refusal(tab)
    == "Line 1 has no heading room_c, and column 5 is headed “Room_C”. Rename that column, or add one headed room_c. The headings are name, demand_kw, radiators_kw, max_flow_m3h and room_c."
}

test "between commas too, a figure that could be two numbers is refused" {
  (row, cell, column) = each(
    ("Tower,1.500,900,20,20", "1.500", "demand_kw"),
    ("Tower,100,400,5.200,20", "5.200", "max_flow_m3h"),
  )
  tab = open_tab("/")
  open_file(tab, "{header}\n{row}\n")
  expect tab.count(css(".buildings .name")) == 7
  expect refusal(tab)
    .starts_with("Line 2 has “{cell}” in the column {column}. That could be two numbers")
}

test "only the latest refusal is up, and it goes when a file is opened" {
  tab = open_tab("/")
  for row in ["Tower,1.500,900,20,20", "Tower,100,400,5.200,20"] {
    open_file(tab, "{header}\n{row}\n")
  }

  expect messages(tab).map(it => it.contains("wasn’t opened. Line 2 has “5.200”")) == [true]
  open_file(tab, "{header}\nTower,1.50,900,5.25,20\n")
  expect (cells(tab, 2)[0], cells(tab, 4)[0]) == ("1.5 kW", "5.25 m³/h")
  expect messages(tab).map(it => it.starts_with("Opened 1 building")) == [true]
  open_file(tab, "{header}\nTower,1500,900,20,20\n")
  expect verdict(tab)[0] == "No curve can work"
}

const sound_row: List<Text> = ["Depot", "50", "60", "2", "18"]

fn is_in_sentences(text: Str) -> Bool {
  text.ends_with(".")
    and text.split_text(". ").list().all(it => it.bytes is ['A'..='Z', ..])
    and not ["(", ".,", "..", "field"].any(it => text.contains(it))
}

test "whichever cell is wrong, the refusal gives its line, its column and what's allowed there" {
  set_time_limit(120s)
  (at, allowed, mistakes): (Int, Str, List<Text>) = each(
    (0, "1 to 80", ["W".repeat(81)]),
    (1, "1 to 5000 kW", ["0.9", "5000.1", "10.55", "1.550", "lots"]),
    (2, "1 to 20000 kW", ["0.9", "20000.1", "10.55", "1.500e"]),
    (3, "0.01 to 500 m³/h", ["0", "500.01", "0.125", "-2"]),
    (4, "16 to 25 °C", ["15", "26", "20.5", "warm"]),
  )
  separator = each(",", ";")
  heading = header.split(',').list()[at]
  tab = open_network()
  for sound_lines, cell in mistakes + ["", "\"1", "1\"", "\"1\"1", "1\r1"] {
    var cells = sound_row
    cells[at] = cell
    lines = [header.replace(",", separator)] + List.filled(sound_lines, sound_row.join(separator))
    open_file(tab, "{lines.join("\n")}\n{cells.join(separator)}\n")

    said = refusal(tab)
    expect said.starts_with("Line {sound_lines + 2} ") and said.contains("the column {heading}")
    expect said.contains(allowed) and is_in_sentences(said)
  }
}

test "whichever heading is wrong, the refusal gives its line, its column and what's wanted" {
  set_time_limit(120s)
  at = each(0..5)
  wanted = header.split(',').list()[at]
  tab = open_network()
  for blank_lines, heading in [wanted.upper_ascii(), "note", ""] {
    headings = header.replace(wanted, heading)
    open_file(tab, "{"\n".repeat(blank_lines)}{headings}\n{sound_row.join(",")}\n")

    said = refusal(tab)
    expect said.starts_with("Line {blank_lines + 1} ") and said.contains("no heading {wanted}")
    expect said.contains("column {at + 1} ") and said.contains(heading) and is_in_sentences(said)
  }
}

test "a file of the buildings that are already here says so, and still drops the sample's curve" {
  tab = open_tab("/")
  tab.click("Save CSV")
  open_file(tab, tab.downloads()[0].body.utf8_lossy())
  expect messages(tab) == ["That file has the buildings that are already here. ×"]
  expect not tab.is_visible("Take it back") and tab.count(css(".today")) == 0
  tab.click("Undo")
  expect tab.texts(css(".losses .today dd")) == ["970.5 MWh"]
}

test "a figure that could be two numbers is reported before other faults, except between commas" {
  (separator, opening) = each((",", "Line 3 has “0” "), (";", "Line 2 has “1.500” "))
  tab = open_tab("/")
  open_file(tab, "{header}\nA,1.500,900,20,20\nB,0,900,20,20\n".replace(",", separator))
  expect refusal(tab).starts_with(opening) and cells(tab, 1).size == 7
}

test "a file in Latin-1 is refused" {
  tab = open_tab("/")
  tab.add_file("list.csv", "text/csv", concat(["{header}\n", [u8(0xc5)], "by,50,60,2,18\n"]))
  tab.type(css("input[type=file]"), "list.csv")
  expect refusal(tab) == "It isn’t UTF-8 text. Save it as CSV UTF-8." and cells(tab, 1).size == 7
}
