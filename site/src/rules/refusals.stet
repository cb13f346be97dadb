// Says where a CSV file that sheet.stet has refused is wrong, and what's allowed there. Nothing
// here decides whether a file is refused.
import csv
import ./building { Building }
import ./sheet

table Column   | allowed: Str {
  name         | "a name of 1 to 80 characters, or fewer with accents"
  demand_kw    | "a number from 1 to 5000 kW, with at most one decimal"
  radiators_kw | "a number from 1 to 20000 kW, with at most one decimal"
  max_flow_m3h | "a number from 0.01 to 500 m³/h, with at most two decimals"
  room_c       | "a whole number from 16 to 25 °C"
}

const all_headings = "The headings are name, demand_kw, radiators_kw, max_flow_m3h and room_c."

// All that the csv library trims from a cell.
const padding = ascii_set(" \t")

data Row { line: Int, cells: List<Text> }

// A file as far as it can be split into cells. `last_line` is where the last row that was tried
// begins, which is the broken one if there is one.
data Grid { separator: csv.Separator, headings: List<Text>, rows: List<Row>, last_line: Int }

pub data Refusal { reason: Text }

// The same as sheet.read, but a failure is in the operator's words.
pub fn read_sheet(text: Str) -> List<Building> fails Refusal {
  sheet.read(text) catch problem {
    reason = match problem {
      csv.RecordError(it) => wrong_content(text, it)
      csv.ParseError(it) => wrong_shape(text, it)
    }

    fail Refusal { reason }
  }
}

// For a file that lacks a heading, or has a cell that its column can't take.
fn wrong_content(text: Str, problem: csv.RecordError) -> Text {
  grid = Grid.of(text)
  heading = problem.column.trim()
  at = grid.headings.find(heading) else return missing_heading(grid, problem.line, heading)
  cell = grid.cells_on(problem.line)[at]
  is_figure = grid.known_column(at) != Column.name
  sentences([
    "Line {problem.line} has {quoted(cell)} in {grid.column(at)}.",
    if is_figure { advice_on_mark(text, grid.separator, cell) } else { "" },
    grid.allowed_in(at),
  ])
}

// For a file that can't be split into one cell under each heading.
fn wrong_shape(text: Str, problem: csv.ParseError) -> Text {
  grid = Grid.of(text)
  (fault, advice) = match problem.kind {
    :wrong_cell_count => return wrong_length(grid, problem.line)
    :duplicate_column => return repeated_heading(grid, problem.line)
    :bare_cr => ("an old kind of line break", "Save the file again as CSV UTF-8.")
    :unclosed_quote => ("a quote that’s never closed", "Close it or remove it.")
    :bare_quote | :text_after_quote =>
      ("a stray quote", "Remove it, or double it and put the whole cell in quotes.")
    :too_many_cells | :row_too_long | :invalid_utf8 => panic("text is read whole, with no limits")
  }

  at = first_broken_cell(text.split('\n').list()[grid.last_line - 1..].join("\n"), grid.separator)
  sentences(["Line {problem.line} has {fault} in {grid.column(at)}.", advice, grid.allowed_in(at)])
}

fn missing_heading(grid: Grid, line: Int, wanted: Str) -> Text {
  lacks = "Line {line} has no heading {wanted}"
  others = List
    .filled_by(grid.headings.size, at => at)
    .filter(at => not grid.headings[at].is_empty() and Column.from_name(grid.headings[at]) is none)
  alike = others.first_where(at => grid.headings[at].lower_ascii().starts_with(wanted[..4]))
  if (alike else others.first()) is some(at) {
    return "{lacks}, and column {at + 1} is headed {quoted(grid.headings[at])}. Rename that column, or add one headed {wanted}. {all_headings}"
  }

  for row in grid.rows {
    for at, cell in row.cells {
      if not cell.is_empty() and (grid.headings.get(at) else "").is_empty() {
        return "{lacks}, and column {at + 1} has none, though line {row.line} has {quoted(cell)} there. Head that column {wanted}, or mend that line. {all_headings}"
      }
    }
  }

  "{lacks}. Add a column with that heading. {all_headings}"
}

fn repeated_heading(grid: Grid, line: Int) -> Text {
  for at, heading in grid.headings {
    first = grid.headings[..at].find(heading) else continue
    if Column.from_name(heading) is none { continue }
    return "Line {line} has the heading {heading} in both column {first + 1} and column {at + 1}. Rename or remove one of them."
  }

  panic("only a heading that's read can't be repeated")
}

fn wrong_length(grid: Grid, line: Int) -> Text {
  (cells, headings) = (grid.cells_on(line).size, grid.headings.size)
  counts = "Line {line} has {cells.with_noun("cell", "cells")} under {headings} headings"
  if cells > headings {
    return "{counts}, so column {headings + 1} has no heading. Give it one cell for each, and put quotes around any that has the separator in it."
  }

  sentences(["{counts}, so it has none in {grid.column(cells)}.", grid.allowed_in(cells)])
}

// A figure can be within its range, and still be refused for its point or its comma.
fn advice_on_mark(text: Str, separator: csv.Separator, figure: Str) -> Str {
  if sheet.may_mark_thousands(figure) {
    return "That could be two numbers, so leave out its mark for thousands or its third decimal."
  }

  if separator == ',' {
    return if figure.has(',') {
      "Write it with a decimal point, and no mark for thousands."
    } else {
      ""
    }
  }

  mark = sheet.decimal_mark(text, separator) catch _ { return "" }
  if mark == :comma and figure.has('.') {
    "Figures in this file have a decimal comma, so none may have a point."
  } else {
    ""
  }
}

// The csv library gives a fault's line, but not its column.
fn first_broken_cell(row: Str, separator: csv.Separator) -> Int {
  var at = 0, cell = "", quotes = 0
  for piece in row.split(separator) {
    cell.add(piece)
    quotes += piece.bytes.count(byte => byte == '"')
    if quotes % 2 == 1 { continue }

    _ = csv.rows(cell, separator) catch _ { break }
    at += 1
    cell.clear()
  }

  at
}

fn Grid.of(text: Str) -> Grid {
  separator = csv.guess_separator(text)
  var reader = csv.reader(text, separator), rows = List<Row>()
  while reader.next() catch _ { false } {
    rows.push(Row { line: reader.line, cells: reader.row.map(cell => cell.trim_chars(padding)) })
  }

  Grid { separator, headings: rows.first()?.cells else [], rows, last_line: reader.line }
}

fn Grid.cells_on(self, line: Int) -> [Text] {
  (@rows.first_where(row => row.line == line) else panic("a row begins on a refused line")).cells
}

fn Grid.known_column(self, at: Int) -> Column? { Column.from_name(try @headings.get(at)) }

fn Grid.column(self, at: Int) -> Text {
  @known_column(at).map(it => "the column {it.name}") else "column {at + 1}"
}

fn Grid.allowed_in(self, at: Int) -> Text {
  @known_column(at).map(it => "That column takes {it.allowed}.") else ""
}

// A long cell is cut short, so that the notice fits on the screen. A line break is made visible.
fn quoted(cell: Str) -> Text {
  if cell.is_empty() { return "nothing" }
  shown = cell.first_bytes(40).replace("\n", "↵")
  if cell.size > 40 { "“{shown}…”" } else { "“{shown}”" }
}

fn sentences(parts: [Text]) -> Text { parts.filter(it => not it.is_empty()).join(" ") }
