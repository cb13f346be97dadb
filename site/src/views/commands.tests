import test_tabs
import ../helpers { open_network }
import ../rules/curve { Curve }

with test_tabs

test "an accepted curve is exported as a whole degree for each outdoor degree" {
  tab = open_network()
  tab.click("Drop to lowest")
  tab.click("Export curve")
  [file] = tab.downloads() else panic("one file was downloaded")
  lowest = [
    90, 89, 87, 86, 84, 82, 81, 79, 77, 76, 74, 72, 71, 69, 68, 66, 64, 63, 61, 59, 58, 56, 54, 52,
    51, 49, 47, 46, 44, 42, 40, 39, 37, 35, 33, 32,
  ]
  rows = List.filled_by(36, i => "{i - 20},{lowest[i]}\n")
  expect file.name == "heating-curve.csv"
  expect file.body.utf8() == "outdoor_c,supply_c\n{rows.join("")}"
}

test "the file has the operator's own curve, and not today's or the lowest" {
  tab = open_network(curve: Curve.straight(120, 85))
  tab.click("Export curve")
  rows = List.filled_by(36, i => "{i - 20},{120 - i}\n")
  expect tab.downloads()[0].body.utf8() == "outdoor_c,supply_c\n{rows.join("")}"
}

test "a curve can't be exported while it's too cool, or has no buildings to be checked against" {
  expect open_network(curve: Curve.straight(89, 50)).is_disabled("Export curve")
  expect open_network(buildings: []).is_disabled("Export curve")
}

test "with no buildings, the curve can't be dropped" {
  expect open_network(buildings: []).is_disabled("Drop to lowest")
}
