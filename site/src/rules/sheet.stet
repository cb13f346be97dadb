// Reads and writes a list of buildings as CSV, for a spreadsheet.
import csv
import ./building { Building, Demand, Flow, Name, Rating, Room }

data Line {
  name: Name,
  demand_kw: Demand,
  radiators_kw: Rating,
  max_flow_m3h: Flow,
  room_c: Room = 20,
}

Line is csv.Csv

pub fn write(buildings: [Building]) -> Text {
  var writer = csv.Writer.for_people(',')
  writer.write_header<Line>()
  for building in buildings {
    writer.write_record(Line {
      name: building.name,
      demand_kw: building.demand,
      radiators_kw: building.radiators,
      max_flow_m3h: building.max_flow,
      room_c: building.room,
    }) catch _ {
      panic("a line fits its own header")
    }
  }

  // Excel needs the byte-order mark to read accents.
  "\u{feff}{writer.take_text()}"
}

// One bad line fails the whole file, since a building that was skipped would go unchecked.
pub fn read(text: Str) -> List<Building> fails csv.ParseError | csv.RecordError {
  separator = csv.guess_separator(text)
  options = csv.RecordOptions {
    allow_missing: if has_spare_cells(text, separator) { [] } else { ["room_c"] },
    trim_cells: true,
    unescape_formulas: true,
    decimal_mark: if separator == ';' and text.has(',') { :comma } else { none },
  }

  lines = csv.decode<Line>(text, separator, options)
  List.filled_by(lines.size, i => Building {
    id: i + 1,
    name: lines[i].name,
    demand: lines[i].demand_kw,
    radiators: lines[i].radiators_kw,
    max_flow: lines[i].max_flow_m3h,
    room: lines[i].room_c,
  })
}

// Whether any row has more than the four cells that every building needs. One of them may be its
// room under another heading, so the usual 20 °C can't be assumed.
fn has_spare_cells(text: Str, separator: csv.Separator) -> Bool {
  var reader = csv.reader(text, separator)
  reader.read_all().any(row => row.count(cell => not cell.is_blank()) > 4)
}
