import ./acceptance
import ./examples { five_lower, textbook }
import ./sample
import ./units { Supply }

const district = sample.district.buildings

fn picks_of(pairs: [(Int, Way)]) -> Picks { Map.of(pairs, it => it) }

fn chosen_ways(margin: Margin, picks: Picks) -> List<Way> {
  work.jobs(district, five_lower(), margin).filter_map(job => chosen(job, picks)?.way)
}

test "each job starts on the way that grows least, and the totals follow the picks" {
  jobs = work.jobs(district, five_lower(), 0)
  expect chosen_ways(0, Map()) == [:flow, :radiators, :radiators]
  expect added(jobs, Map()) == Added { radiators: 303.5, flow: 0.87 }
  expect added(jobs, picks_of([(2, :radiators)])) == Added { radiators: 534, flow: 0 }
}

test "a pick that can't do it gives way to the suggestion" {
  expect chosen_ways(0, picks_of([(4, :flow), (6, :flow)])) == [:flow, :flow, :radiators]
}

// What's suggested for 100 kW and 8.6 m³/h, if the ways come to these sizes.
fn suggested_among(radiators: Kilowatts, flow: CubicMetersAnHour) -> Way? {
  offers: List<Offer> = [
    Offer { way: :radiators, steps: 1, after: Building { ..textbook, radiators } },
    Offer { way: :flow, steps: 1, after: Building { ..textbook, max_flow: flow } },
    Offer { way: :both, steps: 1, after: Building { ..textbook, radiators: 105, max_flow: 9.03 } },
  ]
  suggested(Job { id: 1, building: textbook, degrees_short: 1, offers, hopeless: [] })?.way
}

test "shares are compared unrounded, and ties go to radiators, and then to flow" {
  // Both adds 5% and 5%.
  expect suggested_among(110, 9.46) == :radiators
  expect suggested_among(110.1, 9.46) == :flow
  expect suggested_among(110.1, 9.47) == :both
}

test "no work is done while a building is beyond help" {
  jobs = work.jobs(district, Curve.straight(120, 30), 10)
  expect done(district, jobs, Map()) is none
}

test "whatever is picked, the work gets the curve accepted and changes only cold buildings" (
  picked: [Way?; 7],
  ends: (Supply, Supply),
  margin: Margin,
) {
  var picks = Map<Int, Way>()
  for i, way in picked { picks[i + 1] = way else continue }

  curve = Curve.straight(ends.0, ends.1)
  jobs = work.jobs(district, curve, margin)
  after = done(district, jobs, picks) else {
    largest = district.map(it => Building { ..it, radiators: 20_000, max_flow: 500 })
    expect not acceptance.check(largest, curve, margin).is_accepted
    return
  }

  expect acceptance.check(after, curve, margin).is_accepted
  expect district.filter(it => not after.has(it)) == acceptance.check(district, curve, margin).cold

  total = added(jobs, picks)
  expect after.sum(it => it.radiators) == district.sum(it => it.radiators) + total.radiators
  expect after.sum(it => it.max_flow) == district.sum(it => it.max_flow) + total.flow
}

test "where both comes to the same as flow alone, flow is suggested" {
  // Its radiators can't grow, and one percent of its flow is one step.
  starved = Building { ..textbook, radiators: 20_000, max_flow: 1 }
  [job] = work.jobs([starved], Curve.straight(75, 75), 0) else panic("it's cold")
  expect job.offers.size == 2 and job.offers[0].after == job.offers[1].after
  expect suggested(job)?.way == :flow
}
