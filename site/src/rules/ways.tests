import ./acceptance
import ./examples { five_lower, textbook }
import ./sample
import ./units { Supply }

// Each way's radiators and flow, with its percent if it has one.
fn sizes(building: Building, curve: Curve, margin: Margin = 0) -> List<Text> {
  Way.all.map(way => {
    offer = least(building, way, curve, margin) else return "can't"
    percent = if way == :both { "{offer.steps}% " } else { "" }
    "{percent}{offer.after.radiators} {offer.after.max_flow}"
  })
}

test "five degrees under the sample's lowest curve, each way is as small as it can be" {
  [_, school, _, mill, _, home, _] = sample.district.buildings else panic("there are seven")
  expect sizes(school, five_lower()) == ["790.5 5.20", "560.0 6.07", "11% 621.6 5.78"]
  expect sizes(mill, five_lower()) == ["658.8 15.00", "510.0 37.76", "20% 612.0 18.00"]
  expect sizes(home, five_lower()) == ["389.7 14.00", "can't", "55% 364.3 21.70"]

  // By the closed form, its flow alone would have to be 20.6601 m³/h.
  expect sizes(school, five_lower(), margin: 10) == ["can't", "560.0 20.67", "61% 901.6 8.38"]
}

test "a building that's one step short takes just that step" {
  expect sizes(Building { ..textbook, radiators: 99.9 }, Curve.straight(75, 75))[0] == "100.0 8.60"
  expect sizes(Building { ..textbook, max_flow: 8.59 }, Curve.straight(75, 75))[1] == "100.0 8.60"
}

test "when one size reaches its limit, the percent goes on for the other" {
  // The largest radiators return 25.63 °C, so 5000 kW takes 87.082 m³/h.
  starved = Building { ..textbook, demand: 5000, radiators: 19_000, max_flow: 0.01 }
  expect sizes(starved, Curve.straight(75, 75))[2] == "870701% 20000.0 87.09"
}

test "no way helps where the water arrives no warmer than the rooms" {
  expect sizes(textbook, Curve.straight(100, 30), margin: 10) == ["can't", "can't", "can't"]
}

test "the check accepts each way that's offered, and refuses one step less" (
  building: Building,
  ends: (Supply, Supply),
  margin: Margin,
  way: Way,
) {
  curve = Curve.straight(ends.0, ends.1)
  if acceptance.check([building], curve, margin).is_accepted { return }

  offer = least(building, way, curve, margin) else {
    largest = Building {
      ..building,
      radiators: if way == :flow { building.radiators } else { 20_000 },
      max_flow: if way == :radiators { building.max_flow } else { 500 },
    }

    expect not acceptance.check([largest], curve, margin).is_accepted
    return
  }

  expect acceptance.check([offer.after], curve, margin).is_accepted
  expect not acceptance.check([grown(building, way, offer.steps - 1)], curve, margin).is_accepted
}
