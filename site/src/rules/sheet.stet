// Reads and writes a list of buildings as CSV, for a spreadsheet, and writes the work on them.
import csv
import ./building { Building, Demand, Flow, Name, Rating, Room }
import ./picking { Picks }
import ./work { Job }

data Line {
  name: Name,
  demand_kw: Demand,
  radiators_kw: Rating,
  max_flow_m3h: Flow,
  room_c: Room = 20,
}

Line is csv.Csv

data WorkLine {
  name: Name,
  radiators_kw: Rating,
  new_radiators_kw: Rating?,
  max_flow_m3h: Flow,
  new_max_flow_m3h: Flow?,
}

WorkLine is csv.Csv

// A line's figures as they're written, before it's known which mark they use.
data Figures<T> { demand_kw: T, radiators_kw: T, max_flow_m3h: T, room_c: T? = none }

Figures<T: csv.Csv> is csv.Csv

const as_written = csv.RecordOptions { allow_missing: ["room_c"], trim_cells: true }

type Unambiguous = Text where not may_mark_thousands(it)

pub fn write(buildings: [Building]) -> Text {
  write_lines(buildings.map(building => Line {
    name: building.name,
    demand_kw: building.demand,
    radiators_kw: building.radiators,
    max_flow_m3h: building.max_flow,
    room_c: building.room,
  }))
}

// The new sizes are empty for a building that's beyond help.
pub fn write_work(jobs: [Job], picks: Picks) -> Text {
  write_lines(jobs.map(job => {
    offer = picking.chosen(job, picks)
    WorkLine {
      name: job.building.name,
      radiators_kw: job.building.radiators,
      new_radiators_kw: offer?.after.radiators,
      max_flow_m3h: job.building.max_flow,
      new_max_flow_m3h: offer?.after.max_flow,
    }
  }))
}

fn write_lines<T: csv.Csv>(lines: [T]) -> Text {
  var writer = csv.Writer.for_people(',')
  writer.write_header<T>()
  for line in lines {
    writer.write_record(line) catch _ { panic("a line fits its own header") }
  }

  // Excel needs the byte-order mark to read accents.
  "\u{feff}{writer.take_text()}"
}

// One bad line fails the whole file, since a building that was skipped would go unchecked.
pub fn read(text: Str) -> List<Building> fails csv.ParseError | csv.RecordError {
  lines = read_lines(text, csv.guess_separator(text))
  List.filled_by(lines.size, i => Building {
    id: i + 1,
    name: lines[i].name,
    demand: lines[i].demand_kw,
    radiators: lines[i].radiators_kw,
    max_flow: lines[i].max_flow_m3h,
    room: lines[i].room_c,
  })
}

// The order of these steps decides which of two faults is reported. A figure that could be two
// numbers comes last between commas. Elsewhere it has to come before the decimal mark is chosen,
// since it would sway that.
fn read_lines(text: Str, separator: csv.Separator) -> List<Line> {
  options = csv.RecordOptions {
    allow_missing: if has_spare_cells(text, separator) { [] } else { ["room_c"] },
    trim_cells: true,
    unescape_formulas: true,
    decimal_mark: :point,
  }

  if separator == ',' {
    lines = csv.decode<Line>(text, separator, options)
    refuse_ambiguous_figures(text, separator)
    return lines
  }

  refuse_ambiguous_figures(text, separator)
  csv.decode<Line>(text, separator, csv.RecordOptions {
    ..options,
    decimal_mark: decimal_mark(text, separator),
  })
}

// Whether any row has more than the four cells that every building needs. One of them may be its
// room under another heading, so the usual 20 °C can't be assumed.
fn has_spare_cells(text: Str, separator: csv.Separator) -> Bool {
  var reader = csv.reader(text, separator)
  reader.read_all().any(row => row.count(cell => not cell.is_blank()) > 4)
}

// Only the figures decide this, since a name may have a comma in it too. It fails only if the file
// lacks their columns or can't be split into cells, and never for what a figure says.
pub fn decimal_mark(text: Str, separator: csv.Separator) -> csv.DecimalMark
    fails csv.ParseError | csv.RecordError {
  has_comma = csv.decode<Figures<Text>>(text, separator, as_written).any(line => {
    "{line.demand_kw}{line.radiators_kw}{line.max_flow_m3h}{line.room_c else ""}".has(',')
  })

  if has_comma { :comma } else { :point }
}

// Fails at the first figure that could be two numbers. Once it's a number, 1.500 can't be told from
// 1.5, so this reads each as text. The csv library applies the rule, since it knows each one's
// line.
fn refuse_ambiguous_figures(text: Str, separator: csv.Separator)
    fails csv.ParseError | csv.RecordError {
  _ = csv.decode<Figures<Unambiguous>>(text, separator, as_written)
}

// 1.500 and 1,500 are each 1500 in some countries, and one and a half in others.
pub fn may_mark_thousands(figure: Str) -> Bool {
  figure.bytes is [.., '.' | ',', '0'..='9', '0'..='9', '0'..='9']
}
