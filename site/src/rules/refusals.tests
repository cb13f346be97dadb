import ./examples { header, short_header }

// This is none for a file that's read.
fn reason(text: Str) -> Text? {
  _ = read_sheet(text) catch refusal { return refusal.reason }
  none
}

test "each kind of fault is placed, with what to do about it" {
  semicolons = short_header.replace(",", ";")
  (text, opening) = each(
    ("", "Line 1 has no heading name. Add a column with that heading."),
    (
      "{short_header},street,Room\nA,1,1,1,Mill Lane,20\n",
      "Line 1 has no heading room_c, and column 6 is headed “Room”.",
    ),
    (
      "{short_header}\nA,1,1,1\nMill Lane, 4,1,1,9\n",
      "Line 1 has no heading room_c, and column 5 has none, though line 3 has “9” there.",
    ),
    (
      "name,\"demand_kw\n\",radiators_kw,max_flow_m3h\n",
      "Line 1 has no heading demand_kw, and column 2 is headed “demand_kw↵”.",
    ),
    ("{short_header}, name\n", "Line 1 has the heading name in both column 1 and column 5."),
    (
      "{short_header}\nA,1,1\n",
      "Line 2 has 3 cells under 4 headings, so it has none in the column max_flow_m3h. That column takes",
    ),
    (
      "{short_header}\nA,1,1,1,\n",
      "Line 2 has 5 cells under 4 headings, so column 5 has no heading.",
    ),
    (
      "{short_header}\rA,1,1,1\r",
      "Line 1 has an old kind of line break in column 4. Save the file",
    ),
    (
      "{short_header}\n\n\"A,\nB\",1,1\",1\n",
      "Line 4 has a stray quote in the column radiators_kw.",
    ),
    (
      "{short_header}\n\"A\nB\",1,1,1\n\n,,,\nC,1,,1\n",
      "Line 6 has nothing in the column radiators_kw.",
    ),
    (
      "{short_header}\nA,1,1,\"1,5\"\n",
      "Line 2 has “1,5” in the column max_flow_m3h. Write it with a decimal point",
    ),
    (
      "{semicolons}\nA;1.500;1;1\n",
      "Line 2 has “1.500” in the column demand_kw. That could be two numbers",
    ),
    (
      "{semicolons}\nA;1.5;1;1\nB;1;2,5;1\n",
      "Line 2 has “1.5” in the column demand_kw. Figures in this file have a decimal comma",
    ),
  )
  expect (reason(text) else "").starts_with(opening)
}

const splinters = ",|;|\"|\"\"||\n|\r|\r\n| |\t|\u{a0}|é|.|0|name,"

test "however a file is damaged, it's read or it's refused at one of its lines" (
  damage: [(u8, u8, u8); 3],
  has_semicolons: Bool,
) {
  pieces = splinters.split('|').list()
  var text = "{header}\nMill,100,120,1.5,20\n\"Baths, old\",100,70,50,18\n"
  if has_semicolons { text = text.replace(",", ";") }
  for (place, length, splinter) in damage {
    start = text.first_bytes(Int(place) % (text.size + 1))
    cut = text.first_bytes(start.size + Int(length) % 3)
    text = "{start}{pieces[Int(splinter) % pieces.size]}{text[cut.size..]}"
  }

  said = reason(text) else return
  line = said.split(' ').list()[1].to_int() else 0
  expect said.starts_with("Line ") and said.ends_with(".")
  expect 1 <= line <= text.bytes.count(byte => byte is '\n' | '\r') + 1
}
