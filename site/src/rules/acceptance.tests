import ./examples { textbook }

test "a curve that's exactly enough is accepted, and one a degree cooler isn't" {
  expect short_degrees([textbook], Curve.straight(75, 50), 0).is_empty()

  // This sends 74, 73, 72, 71 and 71 where 75, 73.9, 72.9, 71.8 and 70.7 are needed.
  expect short_degrees([textbook], Curve.straight(74, 50), 0) == [-20, -19, -18, -17]
}

test "a line can be too cool between two points that are both enough" {
  // The building needs 75 °C and 31.1 °C at the ends, but 52.2 °C at 0 °C, where the line is at 50.
  short = short_degrees([textbook], Curve.straight(75, 32), 0)
  expect short.has(0) and not short.has(-20) and not short.has(15)
  expect export_file([textbook], Curve.straight(75, 32), 0) is none
}

test "the file has a whole number for each degree" {
  lines = (export_file([textbook], Curve.straight(100, 50), 0) else panic("it's accepted")).lines()
  expect lines.size == 37
  expect lines[..3] == ["outdoor_c,supply_c", "-20,100", "-19,98"]
  expect lines[36] == "15,50"
}

test "with no buildings to check it against, a curve is neither accepted nor exported" {
  expect not check([], Curve.straight(100, 50), 0).is_accepted
  expect export_file([], Curve.straight(100, 50), 0) is none
}

test "with a margin, a curve has to send that much more, and the file has what's sent" {
  expect short_degrees([textbook], Curve.straight(78, 54), 4) == [-20, -19, -18, -17]
  expect check([textbook], Curve.straight(78, 54), 4).cold == [textbook]
  expect export_file([textbook], Curve.straight(78, 54), 4) is none
  expect (export_file([textbook], Curve.straight(79, 54), 4) else "").lines()[1] == "-20,79"
}
