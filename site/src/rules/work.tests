import ./curve { Point }
import ./examples { five_lower, narrow_pipe, textbook }
import ./sample

fn shortages(found: [Job]) -> List<Text> {
  found.map(job => "{job.building.name} {job.degrees_short}")
}

test "a curve that's accepted needs no work, and nor does a district with no buildings" {
  expect jobs(sample.district.buildings, sample.as_run, 0).is_empty()
  expect jobs([], five_lower(), 0).is_empty()
}

test "the most degrees short comes first, and ties keep the list's order" {
  expect shortages(jobs(sample.district.buildings, five_lower(), 2))
    == ["Old School 7", "Mill Flats 7", "Care Home 7", "Town Hall 2", "Birch Tower 1"]
  expect shortages(jobs(sample.district.buildings.reversed(), five_lower(), 0))
    == ["Care Home 5", "Mill Flats 5", "Old School 5"]
}

test "degrees short are counted past the hottest water that the plant can send" {
  // It needs 205.33 °C at -20 °C.
  starved = Building { ..textbook, max_flow: 0.5 }
  expect shortages(jobs([starved], Curve.straight(120, 120), 3)) == ["Textbook 89"]
}

test "a building that's beyond help comes before one that's more degrees short" {
  starved = Building { ..narrow_pipe, max_flow: 0.5, room: 16 }
  curve = Curve.straight(120, 30)
    .with_point(Point { outdoor: 2, supply: 100 })
    .with_point(Point { outdoor: 3, supply: 30 })
    .with_point(Point { outdoor: 4, supply: 100 })
  found = jobs([starved, textbook], curve, 10)
  expect found.map(job => job.id) == [1, 2] and found[0].degrees_short < found[1].degrees_short
  expect found[0].is_beyond_help() and found[0].hopeless == [3, 15]
  expect not found[1].is_beyond_help() and found[1].hopeless.is_empty()
}
