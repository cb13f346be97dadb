import ./examples { textbook }
import ./lowest
import ./sample
import ./units { nearest_supply }

test "a curve that's exactly enough is accepted, and one a degree cooler isn't" {
  expect short_degrees([textbook], Curve.straight(75, 50), 0).is_empty()

  // This sends 74, 73, 72, 71 and 71 where 75, 73.9, 72.9, 71.8 and 70.7 are needed.
  expect short_degrees([textbook], Curve.straight(74, 50), 0) == [-20, -19, -18, -17]
}

test "a line can be too cool between two points that are both enough" {
  // The building needs 75 °C and 31.1 °C at the ends, but 52.2 °C at 0 °C, where the line is at 50.
  short = short_degrees([textbook], Curve.straight(75, 32), 0)
  expect short.has(0) and not short.has(-20) and not short.has(15)
  expect export_file([textbook], Curve.straight(75, 32), 0) is none
}

test "the file has a whole number for each degree" {
  lines = (export_file([textbook], Curve.straight(100, 50), 0) else panic("it's accepted")).lines()
  expect lines.size == 37
  expect lines[..3] == ["outdoor_c,supply_c", "-20,100", "-19,98"]
  expect lines[36] == "15,50"
}

test "with no buildings to check it against, a curve is neither accepted nor exported" {
  expect not check([], Curve.straight(100, 50), 0).is_accepted
  expect export_file([], Curve.straight(100, 50), 0) is none
}

test "with a margin, a curve has to send that much more, and the file has what's sent" {
  expect short_degrees([textbook], Curve.straight(78, 54), 4) == [-20, -19, -18, -17]
  expect check([textbook], Curve.straight(78, 54), 4).cold == [textbook]
  expect export_file([textbook], Curve.straight(78, 54), 4) is none
  expect (export_file([textbook], Curve.straight(79, 54), 4) else "").lines()[1] == "-20,79"
}

test "the short file has every fifth degree, though it's cooler than the curve in between" {
  curve = Curve.straight(100, 50)
  expect curve.in_eight_points().supply_at(-18) == 96 and curve.supply_at(-18) == 97
  expect eight_point_file([textbook], curve, 0)
    == "outdoor_c,supply_c\n-20,100\n-15,92\n-10,85\n-5,78\n0,71\n5,64\n10,57\n15,50\n"
}

test "a curve that isn't accepted has no short file, even if its eight points would do" {
  var dipped = Curve.straight(100, 50)
  for (outdoor, supply) in [(-9, 90), (-8, 40), (-7, 90)] {
    dipped = dipped.with_point(Point { outdoor, supply })
  }

  expect check([textbook], dipped.in_eight_points(), 0).is_accepted
  expect eight_point_file([textbook], dipped, 0) is none
  expect eight_point_file([], Curve.straight(100, 50), 0) is none
}

fn lowest_for(buildings: [Building], margin: Margin) -> Curve {
  lowest.curve_along(lowest.limits(buildings, margin)) else panic("they can be heated")
}

test "an accepted curve has no short file if the controller's lines would leave someone cold" {
  (buildings, margin) = (sample.district.buildings, each(0, 3))
  curve = lowest_for(buildings, margin)
  expect export_file(buildings, curve, margin) is not none
  expect short_degrees(buildings, curve.in_eight_points(), margin)
    == [-14, -9, -8, 2, 3, 4, 6, 8, 12, 14]
  expect eight_point_file(buildings, curve, margin) is none
  expect eight_point_file(buildings, curve.shifted(1), margin) is not none
}

type Spare = Int where 0 <= it <= 3

test "there's a short file just when a controller that's given those rows keeps everyone warm" (
  spare: [Spare; 36],
  margin: Margin,
) {
  least = lowest_for([textbook], margin)
  supplies = List.filled_by(36, i => nearest_supply(least.supply_at(i - 20) + spare[i]))
  is_warm = List.filled_by(35, i => {
    (left, past) = (i - i % 5, i % 5)
    sent = (supplies[left] * (5 - past) + supplies[left + 5] * past) / 5
    sent >= least.supply_at(i - 20)
  })

  lines = List.filled_by(8, i => "{i * 5 - 20},{supplies[i * 5]}\n")
  expect eight_point_file([textbook], Curve.through(supplies), margin)
    == if is_warm.has(false) { none } else { "outdoor_c,supply_c\n{lines.join("")}" }
}
