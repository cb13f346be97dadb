// Finds the lowest workable curve, and the building that holds it up at each outdoor degree.
import ./acceptance { all_get_enough_heat, heats_all }
import ./building { Building }
import ./curve { Curve }
import ./heat
import ./laws
import ./units { Margin, Needed, Outdoor, Supply, arriving, coldest, min_supply, outdoors }

pub data Limit {
  key outdoor: Outdoor,
  // What the plant has to send. It's none if even its hottest water leaves a building cold.
  supply: Supply?,
  // The building that needs the hottest water, or the first of them if they tie. It's none if the
  // plant's coolest is enough for all.
  set_by: Building?,
}

// A supply works if it's at or above the limit, and not otherwise.
pub spec fn is_lowest(limit: Limit, buildings: [Building], margin: Margin) -> Bool {
  every supply: Supply {
    all_get_enough_heat(buildings, limit.outdoor, supply, margin)
      == (limit.supply is some(lowest) and supply >= lowest)
  }
}

// The building that's blamed really does go cold just below the limit. It needs the hottest water,
// so whatever heats it heats them all, even past the plant's range.
pub spec fn blames_rightly(limit: Limit, buildings: [Building], margin: Margin) -> Bool {
  blamed = limit.set_by else return limit.supply == min_supply
  limit.supply != min_supply
    and buildings.has(blamed)
    and not laws.gets_enough_heat(
      blamed,
      limit.outdoor,
      ((limit.supply else 121) - 1 - margin) * 100,
    )
    and every building in buildings {
      every supply: Needed {
        if laws.gets_enough_heat(blamed, limit.outdoor, supply) {
          laws.gets_enough_heat(building, limit.outdoor, supply)
        }
      }
    }
}

// There's a limit for each checked degree, coldest first, and each is the lowest that works.
pub spec fn are_limits_of(found: [Limit], buildings: [Building], margin: Margin) -> Bool {
  found.size == 36 and every i, limit in found {
    limit.outdoor == i - 20 and is_lowest(limit, buildings, margin)
  }
}

pub fn limits(buildings: [Building], margin: Margin) -> List<Limit> {
  claim never panics
  claim terminates
  claim are_limits_of(result, buildings, margin)
  claim every limit in result { blames_rightly(limit, buildings, margin) }

  outdoors.map(outdoor => limit_at(buildings, outdoor, margin))
}

pub fn limit_at(buildings: [Building], outdoor: Outdoor, margin: Margin) -> Limit {
  claim never panics
  claim result.outdoor == outdoor
  claim is_lowest(result, buildings, margin)
  claim blames_rightly(result, buildings, margin)

  // This is the water that has to reach the buildings.
  coolest = arriving(min_supply, margin)
  var hottest: Needed = coolest
  var set_by: Building? = none
  for at, building in buildings {
    invariant hottest >= coolest and (set_by is none) == (hottest == coolest)
    invariant every earlier in buildings[..at] { heat.supply_needed(earlier, outdoor) <= hottest }
    invariant if set_by is some(blamed) {
      buildings.has(blamed) and heat.supply_needed(blamed, outdoor) == hottest
    }

    // One try rules out most buildings, which saves solving for their need.
    if not heat.stays_warm(building, outdoor, hottest) {
      (hottest, set_by) = (heat.supply_needed(building, outdoor), building)
    }
  }

  Limit { outdoor, supply: Supply.of(hottest.ceil_div(100) + margin), set_by }
}

// The building that needs the hottest water comes first, and ties keep their order.
pub fn neediest_first(buildings: [Building], outdoor: Outdoor) -> List<Building> {
  claim is_permutation(result, buildings)
  claim every i in 1..result.size {
    heat.supply_needed(result[i - 1], outdoor) >= heat.supply_needed(result[i], outdoor)
  }

  buildings.sorted_by(building => -heat.supply_needed(building, outdoor))
}

// The curve that follows these limits, or none if there's a degree at which nothing works.
pub fn curve_along(found: [Limit]) -> Curve? {
  require found.size == outdoors.size
  claim never panics
  claim terminates
  claim (result is none) == any limit in found { limit.supply is none }
  claim if result is some(curve) {
    every outdoor: Outdoor { found[outdoor - coldest].supply == curve.supply_at(outdoor) }
  }

  var supplies = List<Supply>()
  for limit in found { supplies.push(try limit.supply) }
  Curve.through(supplies)
}

// What "Drop to lowest" promises, whatever other curve it's compared with.
pub proof fn lowest_curve_is_lowest(buildings: [Building], other: Curve, margin: Margin) {
  spec lowest = curve_along(limits(buildings, margin))

  // It leaves nobody cold.
  claim if lowest is some(curve) { heats_all(buildings, curve, margin) }

  // If any curve leaves nobody cold, there is a lowest one, and it's nowhere above that curve.
  claim if heats_all(buildings, other, margin) {
    lowest is some(curve)
      and every outdoor: Outdoor { curve.supply_at(outdoor) <= other.supply_at(outdoor) }
  }
}

// A run of outdoor degrees over which one building sets the limit.
pub data Stretch { key from: Outdoor, to: Outdoor, building: Building }

pub fn stretches(found: [Limit]) -> List<Stretch> {
  require found.map(limit => limit.outdoor) == outdoors

  // A stretch covers only degrees whose limit its building sets, and each of those is covered once.
  claim every run in result { is_set_by_one(run, found) }
  claim every i in 1..result.size { result[i - 1].to < result[i].from }
  claim every limit in found {
    limit.set_by is none or any run in result { run.from <= limit.outdoor <= run.to }
  }

  var runs = List<Stretch>()
  for at, limit in found {
    invariant every run in runs { run.to < at - 20 and is_set_by_one(run, found) }
    invariant every i in 1..runs.size { runs[i - 1].to < runs[i].from }

    building = limit.set_by else continue
    if runs.last() is some(run) and run.building.id == building.id and run.to == limit.outdoor - 1 {
      runs[runs.size - 1].to = limit.outdoor
    } else {
      runs.push(Stretch { from: limit.outdoor, to: limit.outdoor, building })
    }
  }

  runs
}

pub spec fn is_set_by_one(run: Stretch, found: [Limit]) -> Bool {
  run.from <= run.to and every limit in found {
    if run.from <= limit.outdoor <= run.to { limit.set_by?.id == run.building.id }
  }
}
