import test_tabs { BrowserTab, css }
import ../helpers { open_file, open_lines, open_network }

with test_tabs

const header = "name,demand_kw,radiators_kw,max_flow_m3h,room_c"

test "a file takes the place of the buildings, until it's undone" {
  tab = open_network()
  open_file(tab, "{header}\nDepot,50,60,2,18\n")
  expect tab.texts(css(".buildings .name")) == ["Depot"]
  tab.click("Undo")
  expect tab.texts(css(".buildings .name")) == ["Textbook", "Narrow"]
}

test "a file that's wrong or empty changes nothing, and says why" {
  (text, reason) = each(
    ("{header}\nDepot,50,60,2,18\nShed,0,60,2,18\n", "line 3"),
    ("{header}\n", "no buildings"),
    ("outdoor_c,supply_c\n-20,90\n", "name"),
  )
  tab = open_network()
  open_file(tab, text)
  expect tab.has_text(css(".toast"), reason) and tab.is_disabled("Undo")
}

test "the saved file lists every building" {
  tab = open_network()
  tab.click("Save CSV")
  expect tab.downloads()[0].body.utf8()
    == "\u{feff}{header}\r\nTextbook,100.0,100.0,8.60,20\r\nNarrow,100.0,200.0,1.50,20\r\n"
}

test "a file whose rooms are under another heading is refused, and not opened at 20 °C" {
  tab = open_network()
  open_file(tab, "name,demand_kw,radiators_kw,max_flow_m3h,Room_C\nCare Home,260,235,14,23\n")
  expect tab.texts(css(".buildings .name")) == ["Textbook", "Narrow"]
  expect tab.has_text(css(".toast"), "room_c")
}

// Reads the notice of a file that wasn't opened, and dismisses it.
fn refusal(tab: BrowserTab) -> Text {
  [notice] = tab.texts(css(".toast")) else panic("there's one notice")
  tab.click(css(".toast button"))
  expect notice.starts_with("That file wasn’t opened. ") and tab.is_disabled("Undo")
  notice.replace("That file wasn’t opened. ", "").replace(" ×", "")
}

test "a figure that's out of range is refused with its line, its column and the range" {
  tab = open_network()
  open_lines(tab, ["A,-100,120,3"])
  expect refusal(tab)
    == "Line 2 has “-100” in the column demand_kw. That column takes a number from 1 to 5000 kW, with at most one decimal."
}

test "a heading that's misspelled is refused with its line, and the one that's wanted" {
  tab = open_network()
  open_file(tab, "name,demand_kw,radiators_kw,max_flow_m3h,Room_C\nA,100,120,3,20\n")
  expect refusal(tab)
    == "Line 1 has no heading room_c, and column 5 is headed “Room_C”. Rename that column, or add one headed room_c. The headings are name, demand_kw, radiators_kw, max_flow_m3h and room_c."
}
