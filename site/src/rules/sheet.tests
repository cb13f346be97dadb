import ./curve { Curve }
import ./examples { header, short_header, narrow_pipe, textbook }

const semicolons = short_header.replace(",", ";")

test "what's written reads back, whatever a building is called" {
  name = each("Plain", "Smith, \"J\"", "=SUM(A1)", "007", "Åby; skola")
  buildings = [Building { ..textbook, name, room: 23 }, narrow_pipe]
  expect read(write(buildings)) == buildings[..]
}

test "a file with semicolons and decimal commas is read, and may leave out the room" {
  expect read("{semicolons}\nTextbook;100;100;8,6\n") == [textbook]
}

test "a demand with its thousands marked isn't read as a thousandth of itself" {
  text = each(
    "{short_header.replace(",", "\t")}\nTower\t1.500\t900\t20\n",
    "{semicolons}\nTower;1,500;900;20\n",
  )
  expect read(text) fails csv.RecordError { line: 2, column: "demand_kw", .. }
}

test "a decimal comma is found in whichever figure has it" {
  figures = each("100,0;100;9;20", "100;100,0;9;20", "100;100;9,0;20", "100;100;9;20,0")
  expect read("{semicolons};room_c\nTextbook;{figures}\n") == [Building { ..textbook, max_flow: 9 }]
}

test "a comma in a name doesn't make the figures' decimal mark a comma" {
  expect read("{semicolons}\nMill Lane, 4;100;100;8.6\n")
    == [Building { ..textbook, name: "Mill Lane, 4" }]
}

test "a column that isn't needed is passed over, if the rooms are given or it's empty" {
  text = each(
    "name,street,demand_kw,radiators_kw,max_flow_m3h,room_c\nTextbook,Mill Lane,100,100,8.6,20\n",
    "{short_header},,\nTextbook,100,100,8.6,,\n",
  )
  expect read(text) == [textbook]
}

test "one impossible cell fails the file" {
  text = "{short_header}\nA,100,100,8.6\nB,100,100,0\n"
  expect read(text) fails csv.RecordError { line: 3, column: "max_flow_m3h", .. }
}

test "any district reads back as it was written" (entered: List<Building>) {
  // The form and the reader both trim a name, and a file numbers its buildings afresh.
  buildings = List.filled_by(entered.size, i => Building {
    ..entered[i],
    id: i + 1,
    name: entered[i].name.trim(),
  })

  expect read(write(buildings)) == buildings
}

test "whatever a column is headed, a file is read as it was written or not at all" (
  room: Room,
  heading: Text,
) {
  buildings = [Building { ..textbook, room }, narrow_pipe]
  column = each("name", "demand_kw", "radiators_kw", "max_flow_m3h", "room_c")
  headed = each(column, column.upper_ascii(), "", heading.replace("\"", ""))
  found = read(write(buildings).replace(column, "\"{headed}\"")) catch _ {
    expect headed != column
    return
  }

  expect found == buildings[..]
}

test "figures are read as they were meant, whatever marks and separator a spreadsheet uses" (
  entered: Building,
) {
  separator = each(",", ";", "\t", "|")
  (decimals, thousands) = each((".", ","), (",", "."))
  name = each("Mill", "Mill Lane, 4", "St. Ann")
  figures = ["{entered.demand}", "{entered.radiators}", "{entered.max_flow}", "{entered.room}"]
  cells = [name] + figures.map(it => it.replace(".", decimals))
  if separator == decimals { return }

  expect read(sheet_of(cells, separator)) == [Building { ..entered, id: 1, name }]

  expect read(
    sheet_of([name, "1{thousands}200", "900", "20", "20"], separator)
  ) fails csv.RecordError { column: "demand_kw", .. }
}

fn sheet_of(cells: [Text], separator: Str) -> Text {
  "{header.replace(",", separator)}\n{cells.map(cell => "\"{cell}\"").join(separator)}\n"
}

test "the work list guards a name as the list of buildings does" {
  (name, line) = each(
    ("=SUM(A1)", `"'=SUM(A1)","99.9","100.0","8.60","8.60"`),
    (`Smith, "J"`, `"Smith, ""J""",99.9,100.0,8.60,8.60`),
  )
  jobs = work.jobs([Building { ..textbook, name, radiators: 99.9 }], Curve.straight(75, 75), 0)
  expect write_work(jobs, Map()).lines()[1] == line
}

test "a figure is refused just when it ends in a mark and three digits, whatever the separator" (
  entered: Building,
) {
  separator = each(",", ";", "\t", "|")
  mark = if separator == "," { "." } else { each(".", ",") }
  building = Building { ..entered, id: 1, name: "Block 1.500" }
  sound = [
    building.name,
    "{entered.demand}",
    "{entered.radiators}",
    "{entered.max_flow}",
    "{entered.room}",
  ]
  for at, column in ["demand_kw", "radiators_kw", "max_flow_m3h", "room_c"] {
    for places in 2..=4 {
      // Only zeros are added, so that no figure is refused for being too fine.
      var cells = sound[..1] + sound[1..].map(it => it.replace(".", mark))
      (whole, decimals) = sound[at + 1].cut('.')
      cells[at + 1] = "{whole}{mark}{(decimals else "").pad_end(places, '0')}"
      text = sheet_of(cells, separator)
      if places == 3 {
        expect read(text) fails csv.RecordError { line: 2, column: refused, .. }
          and refused == column
      } else {
        expect read(text) == [building]
      }
    }
  }
}

test "nothing round such a figure gets it past the rule" {
  separator = each(",", ";")
  for extra in [" ", "\t", "\n", "\r\n", "\u{b}", "\u{c}", "\u{a0}", "\u{202f}", "'", "+"] {
    for figure in ["{extra}1.500", "1.500{extra}"] {
      expect read(sheet_of(["Tower", figure, "900", "20", "20"], separator)) fails csv.RecordError {
        column: "demand_kw",
        ..,
      }
    }
  }
}
