import ./building { CubicMetersAnHour }
import ./examples { narrow_pipe, textbook }

test "the upgrade that lowers the curve furthest comes first" {
  // By the closed form, the limits add up to 2213 now, and to 2096 and 2212 after each upgrade.
  found = ranked([textbook, narrow_pipe], 50, 0)
  expect found.map(it => (it.id, it.total_drop, it.largest_drop)) == [(2, 117, 5), (1, 1, 1)]
  expect found[0].applied_to([textbook, narrow_pipe])
    == [textbook, Building { ..narrow_pipe, radiators: 300 }]
}

test "the largest drop needn't be the first" {
  // By the closed form, the limit falls by 1 at 1 °C, and by 3 at 10 and 15 °C.
  found = ranked([Building { ..textbook, radiators: 80 }, narrow_pipe], 50, 0)
  expect found.filter(it => it.id == 1).map(it => (it.total_drop, it.largest_drop)) == [(28, 3)]
}

test "neither of two twins lowers the curve alone" {
  expect ranked([textbook, Building { ..textbook, id: 2 }], 100, 0).is_empty()
}

test "making the coldest degrees workable beats a larger drop elsewhere" {
  // Stuck needs 121.9 °C at -20 °C. Warm sets the limit over most of the rest.
  stuck = Building { ..narrow_pipe, max_flow: 0.92 }
  warm = Building { ..textbook, radiators: 50, room: 25, max_flow: 50 }
  found = ranked([warm, stuck], 100, 0)
  expect found.map(it => (it.id, it.rescued)) == [(2, 1), (1, 0)]
  expect found[0].total_drop < found[1].total_drop
}

test "radiators can't grow past the largest that can be entered" {
  expect enlarged(Building { ..textbook, radiators: 19_000 }, 50).radiators == 20_000
}

test "no building that was skipped would have lowered the curve" (
  sizes: [(u8, u8); 3],
  percent: Percent,
  margin: Margin,
) {
  buildings = List.filled_by(3, id => Building {
    ..textbook,
    id,
    radiators: Kilowatts.units(400 + Int(sizes[id].0) * 10),
    max_flow: CubicMetersAnHour.units(80 + Int(sizes[id].1) * 4),
  })

  listed = ranked(buildings, percent, margin).map(upgrade => upgrade.id)
  now = lowest.limits(buildings, margin).map(limit => limit.supply)
  for building in buildings {
    after = lowest.limits(replacing(buildings, building, enlarged(building, percent)), margin)
    expect listed.has(building.id) == (after.map(limit => limit.supply) != now)
  }
}

test "an upgrade can make up for the degree that a margin puts out of reach" {
  // It needs 118 °C at -20 °C.
  mill = Building { ..textbook, max_flow: 1.2 }
  expect ranked([mill], 50, 0)[0].rescued == 0 and ranked([mill], 50, 4)[0].rescued == 1
}
