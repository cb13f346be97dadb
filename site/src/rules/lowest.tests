import ./acceptance { short_degrees }
import ./building { CubicMetersAnHour, Kilowatts }
import ./examples { narrow_pipe, textbook }

test "the limit passes from one building to another as it gets milder" {
  found = limits([textbook, narrow_pipe], 0)

  // By the closed form, Narrow needs 89.9 °C at -20 °C, and Textbook needs 31.1 °C at 15 °C.
  // They cross between 13 and 14 °C.
  expect found[0] == Limit { outdoor: -20, supply: 90, set_by: narrow_pipe }
  expect found[35] == Limit { outdoor: 15, supply: 32, set_by: textbook }
  expect stretches(found).map(it => (it.building.id, it.from, it.to)) == [(2, -20, 13), (1, 14, 15)]
}

test "with no buildings, nothing holds the curve above the plant's coolest" {
  expect curve_along(limits([], 0)) == Curve.straight(30, 30)
  expect stretches(limits([], 0)).is_empty()
}

test "there's no lowest curve if a building can't be kept warm" {
  starved = Building { ..narrow_pipe, max_flow: 0.5 }
  found = limits([textbook, starved], 0)
  expect found[0] == Limit { outdoor: -20, supply: none, set_by: starved }
  expect curve_along(found) is none
}

test "the lowest curve is accepted, and fails wherever it's lowered" (
  sizes: [(u8, u8); 3],
  margin: Margin,
) {
  buildings = sizes.map(((radiators, flow)) => Building {
    ..textbook,
    radiators: Kilowatts.units(600 + Int(radiators) * 10),
    max_flow: CubicMetersAnHour.units(200 + Int(flow) * 4),
  })

  curve = curve_along(limits(buildings, margin)) else {
    // All of these can be heated with no margin.
    expect margin > 0 and not short_degrees(buildings, Curve.straight(120, 120), margin).is_empty()
    return
  }

  expect short_degrees(buildings, curve, margin).is_empty()

  lowered = Curve.through(outdoors.map(it => max(curve.supply_at(it) - 1, min_supply)))
  expect short_degrees(buildings, lowered, margin)
    == outdoors.filter(it => curve.supply_at(it) > min_supply)
}

test "of two buildings that can't be heated, the one that needs hotter water is named" {
  // By the closed form, they need 158.6 °C and 196.9 °C.
  short = Building { ..narrow_pipe, max_flow: 0.65 }
  starved = Building { ..narrow_pipe, id: 3, max_flow: 0.5 }
  buildings = each([short, starved], [starved, short])
  expect limit_at(buildings, -20, 0) == Limit { outdoor: -20, supply: none, set_by: starved }
}

test "of two buildings that need the same, the first is named" {
  first = Building { ..textbook, max_flow: each(8.6, 0.5) }
  expect limit_at([first, Building { ..first, id: 2 }], -20, 0).set_by == first
}

test "a margin raises the limit, but only as far as a building needs, and not past 120 °C" {
  // Hall needs 38.4 °C at -20 °C, and under 20 °C at 15 °C.
  hall = Building { ..textbook, radiators: 400, max_flow: 10, room: 16 }
  expect limit_at([hall], -20, 10) == Limit { outdoor: -20, supply: 49, set_by: hall }
  expect limit_at([hall], 15, 10) == Limit { outdoor: 15, supply: 30, set_by: none }

  mill = Building { ..textbook, max_flow: 1.2 }
  expect [0, 2, 3].map(margin => limit_at([mill], -20, margin).supply else 0) == [118, 120, 0]
}
