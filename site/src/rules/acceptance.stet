// Decides whether a curve is accepted, and writes the files that go to the plant's controller.
import ./building { Building }
import ./curve { Curve, Point }
import ./heat
import ./laws
import ./lemmas
import ./units { Margin, Outdoor, arriving, coldest, max_supply, mildest, outdoors }

// The plant sends `supply`, and what reaches each building is cooler by the margin.
pub spec fn all_get_enough_heat(
  buildings: [Building],
  outdoor: Int,
  supply: Int,
  margin: Margin,
) -> Bool {
  every building in buildings {
    laws.gets_enough_heat(building, outdoor, (supply - margin) * 100)
  }
}

// Every building gets enough heat from this curve at every checked degree.
pub spec fn heats_all(buildings: [Building], curve: Curve, margin: Margin) -> Bool {
  every outdoor: Outdoor {
    all_get_enough_heat(buildings, outdoor, curve.supply_at(outdoor), margin)
  }
}

// Whether the curve gives these buildings enough heat at this degree. It takes a list, so that a
// whole district looks up its supply only once.
pub fn are_warm_at(outdoor: Outdoor, buildings: [Building], curve: Curve, margin: Margin) -> Bool {
  claim never panics
  claim result == all_get_enough_heat(buildings, outdoor, curve.supply_at(outdoor), margin)

  water = arriving(curve.supply_at(outdoor), margin)
  buildings.all(building => heat.stays_warm(building, outdoor, water))
}

// What the page says of a curve: whether it's accepted, and if not, when it's too cool and for
// whom.
pub data Check { is_accepted: Bool, short_degrees: List<Outdoor>, cold: List<Building> }

// With no buildings there's nothing to check a curve against, so it isn't accepted.
pub fn check(buildings: [Building], curve: Curve, margin: Margin) -> Check {
  claim never panics
  claim terminates
  claim result.is_accepted == (not buildings.is_empty() and heats_all(buildings, curve, margin))
  claim result.short_degrees == short_degrees(buildings, curve, margin)
  claim every building: Building {
    result.cold.has(building)
      == (buildings.has(building) and any outdoor: Outdoor {
        not laws.gets_enough_heat(building, outdoor, (curve.supply_at(outdoor) - margin) * 100)
      })
  }

  short = short_degrees(buildings, curve, margin)
  cold =
    buildings.filter(building => short.any(it => not are_warm_at(it, [building], curve, margin)))
  Check { is_accepted: short.is_empty() and not buildings.is_empty(), short_degrees: short, cold }
}

// The buildings that even the plant's hottest water leaves cold at some degree.
pub fn out_of_reach(buildings: [Building], margin: Margin) -> List<Building> {
  claim never panics
  claim terminates
  claim every building: Building {
    result.has(building)
      == (buildings.has(building) and any outdoor: Outdoor {
        not laws.gets_enough_heat(building, outdoor, (120 - margin) * 100)
      })
  } by {
    lemmas.coldest_is_hardest(building, (120 - margin) * 100)
  }

  buildings.filter(building => not heat.stays_warm(building, coldest, arriving(max_supply, margin)))
}

// The outdoor degrees at which some building is short of heat, coldest first.
pub fn short_degrees(buildings: [Building], curve: Curve, margin: Margin) -> List<Outdoor> {
  claim every outdoor: Outdoor {
    result.has(outdoor)
      == not all_get_enough_heat(buildings, outdoor, curve.supply_at(outdoor), margin)
  }

  claim every i in 1..result.size { result[i - 1] < result[i] }

  var short = List<Outdoor>()
  for outdoor in coldest..=mildest {
    if not are_warm_at(outdoor, buildings, curve, margin) { short.push(outdoor) }
  }

  short
}

// The curve's point for each outdoor degree, or none if the curve isn't accepted.
pub fn accepted_points(buildings: [Building], curve: Curve, margin: Margin) -> List<Point>? {
  claim (result is not none) == (not buildings.is_empty() and heats_all(buildings, curve, margin))

  claim if result is some(points) {
    points.size == 36 and every i, point in points {
      point.outdoor == i - 20 and point.supply == curve.supply_at(point.outdoor)
    }
  }

  // Whatever the curve was, nobody who follows these points leaves a building cold.
  claim if result is some(points) {
    every point in points {
      all_get_enough_heat(buildings, point.outdoor, point.supply, margin)
    }
  }

  if not check(buildings, curve, margin).is_accepted { return none }
  outdoors.map(outdoor => Point { outdoor, supply: curve.supply_at(outdoor) })
}

// The accepted points as CSV. There's no file for a curve that isn't accepted.
pub fn export_file(buildings: [Building], curve: Curve, margin: Margin) -> Text? {
  claim never panics
  claim terminates
  claim match accepted_points(buildings, curve, margin) {
    some(points) =>
      result is some(text) and text.bytes == "outdoor_c,supply_c\n".bytes + rows(points)
    none => result is none
  }

  write_points(try accepted_points(buildings, curve, margin))
}

// The curve's point for every fifth degree. The controller draws its own lines between them, which
// can be too cool even where the curve isn't. So there are none unless both are accepted.
pub fn accepted_eight_points(buildings: [Building], curve: Curve, margin: Margin) -> List<Point>? {
  claim (result is not none)
    == (not buildings.is_empty()
      and heats_all(buildings, curve, margin)
      and heats_all(buildings, curve.in_eight_points(), margin))

  claim if result is some(points) {
    points.size == 8 and every i, point in points {
      point.outdoor == i * 5 - 20 and point.supply == curve.supply_at(point.outdoor)
    }
  }

  // Whatever the curve was, a controller that's given these points leaves no building cold, at them
  // or between them.
  claim if result is some(points) {
    every i in 1..points.size {
      every outdoor in points[i - 1].outdoor..=points[i].outdoor {
        all_get_enough_heat(
          buildings,
          outdoor,
          controller_sends(points[i - 1], points[i], outdoor),
          margin,
        )
      }
    }
  }

  followed = curve.in_eight_points()
  if not check(buildings, curve, margin).is_accepted { return none }
  if not check(buildings, followed, margin).is_accepted { return none }
  followed.points
}

// The straight line between two points that are five degrees apart, rounded down.
pub spec fn controller_sends(left: Point, right: Point, outdoor: Int) -> Int {
  (left.supply * (right.outdoor - outdoor) + right.supply * (outdoor - left.outdoor)).floor_div(5)
}

pub fn eight_point_file(buildings: [Building], curve: Curve, margin: Margin) -> Text? {
  claim never panics
  claim terminates
  claim match accepted_eight_points(buildings, curve, margin) {
    some(points) =>
      result is some(text) and text.bytes == "outdoor_c,supply_c\n".bytes + rows(points)
    none => result is none
  }

  write_points(try accepted_eight_points(buildings, curve, margin))
}

fn write_points(points: [Point]) -> Text {
  claim result.bytes == "outdoor_c,supply_c\n".bytes + rows(points)

  var text: Text = "outdoor_c,supply_c\n"
  for at, point in points {
    invariant text.bytes == "outdoor_c,supply_c\n".bytes + rows(points[..at])

    text.add("{point.outdoor},{point.supply}\n")
  }

  text
}

pub spec fn rows(points: [Point]) -> [u8] {
  points.flat_map(point => "{point.outdoor},{point.supply}\n".bytes)
}
