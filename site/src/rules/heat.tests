import ./examples { textbook }

test "radiators run at their rating when the building needs just that" {
  running = solve(textbook, -20, 75, 0)
  expect running == Running { is_warm: true, flow: 8599, returning: 6500, indoor: 2000 }
  expect supply_needed(textbook, -20) == 7500
}

test "hotter water returns cooler, and less of it is drawn" {
  // The ends' excess has to multiply to 55 × 45, and 2475 / 75 is 33.
  running = solve(textbook, -20, 95, 0)
  expect (running.returning, running.flow) == (5300, 2048)
}

test "a building is throttled just as far, whatever its rooms are kept at" {
  // The water is 75 degrees above the room each time, as it is in the test above.
  room = each(16..=25)
  running = solve(Building { ..textbook, room }, -20, room + 75, 0)
  expect (running.returning, running.flow) == ((room + 33) * 100, 2048)
}

test "a degree too cool opens the valve and chills the rooms" {
  running = solve(textbook, -20, 74, 0)
  expect not running.is_warm and running.flow == 8600

  // Each degree indoors takes 2.066 degrees of supply here, so the rooms lose 0.484.
  expect running.indoor == 1951
}

test "a flow that's too small can't be made up for by any supply that the plant can send" {
  starved = Building { ..textbook, max_flow: 0.5 }
  expect supply_needed(starved, -20) == 20_533
  expect supply_needed(starved, 10) <= 12_000
}

test "the extremes of every field can be solved" {
  building = Building {
    id: 1,
    name: "Extreme",
    demand: each(1, 5000),
    radiators: each(1, 20_000),
    max_flow: each(0.01, 500),
    room: each(16, 25),
  }

  (supply, margin) = (each(30, 120), each(0, 10))
  running = solve(building, each(-20, 15), supply, margin)
  expect running.returning <= (supply - margin) * 100
  expect (F64(supply_needed(building, -20)) / 100.0).is_near(textbook_supply(building, -20), 0.021)
}

// The same physics in floats, solved for the supply in closed form.
fn textbook_supply(building: Building, outdoor: Outdoor) -> F64 {
  // Dividing last keeps a whole number of watts whole, so that it isn't rounded up to the next.
  design_watts = F64(building.demand.units) * 100.0
  watts = (design_watts * F64(building.room - outdoor) / F64(building.room + 20)).ceil()
  mean = 2475.0.sqrt() * (watts / (F64(building.radiators.units) * 100.0)).pow(0.75)
  cooling = watts / (1.163 * F64(building.max_flow.units) * 10.0)
  F64(building.room) + cooling / 2.0 + (mean * mean + cooling * cooling / 4.0).sqrt()
}

test "the supply needed agrees with the closed form" (building: Building, outdoor: Outdoor) {
  expected = textbook_supply(building, outdoor)
  expect (F64(supply_needed(building, outdoor)) / 100.0).is_near(expected, 0.021)
}

test "a demand that comes to a whole number of watts isn't rounded up" {
  // It needs 440 W, and on so small a flow one more watt would take 0.1 degrees more.
  hut = Building { ..textbook, demand: 1.6, radiators: 1, max_flow: 0.01 }
  expect supply_needed(hut, 9) == 7179
  expect textbook_supply(hut, 9).is_near(71.79, 0.021)
}

test "a building is solved with the water that reaches it, and asks the plant for more" {
  expect solve(textbook, -20, 79, 4) == solve(textbook, -20, 75, 0)
  expect not solve(textbook, -20, 78, 4).is_warm
  expect supply_to_send(textbook, -20, 4) == 7900
}

test "water that arrives cooler than the rooms should be still gives them a little heat" {
  // At 16.1 °C it loses 6.7 kW, which cools 14 m³/h by 0.41 degrees.
  home = Building { ..textbook, demand: 260, radiators: 235, max_flow: 14, room: 23 }
  running = solve(home, 15, 30, 10)
  expect not running.is_warm and running.flow == 14_000
  expect (running.indoor / 10, running.returning / 10) == (161, 195)
}
