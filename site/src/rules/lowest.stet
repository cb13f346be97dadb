// Finds the lowest workable curve, and the building that holds it up at each outdoor degree.
import ./acceptance { all_get_enough_heat }
import ./building { Building }
import ./curve { Curve }
import ./heat
import ./laws
import ./units { Needed, Outdoor, Supply, min_supply, outdoors }

pub data Limit {
  key outdoor: Outdoor,
  // This is none if even the plant's hottest water leaves a building cold.
  supply: Supply?,
  // The building that needs the hottest water, or the first of them if they tie. It's none if the
  // plant's coolest is enough for all.
  set_by: Building?,
}

pub fn limits(buildings: [Building]) -> List<Limit> {
  outdoors.map(outdoor => limit_at(buildings, outdoor))
}

pub fn limit_at(buildings: [Building], outdoor: Outdoor) -> Limit {
  claim result.outdoor == outdoor

  // A supply works if it's at or above the limit, and not otherwise.
  claim every supply: Supply {
    all_get_enough_heat(buildings, outdoor, supply)
      == (result.supply is some(lowest) and supply >= lowest)
  }

  // The building that's blamed really does go cold just below the limit.
  claim if result.set_by is some(building) {
    buildings.has(building)
      and not laws.gets_enough_heat(building, outdoor, ((result.supply else 121) - 1) * 100)
  }

  // It needs the hottest water, so whatever heats it heats them all, even past the plant's range.
  claim if result.set_by is some(blamed) {
    every building in buildings {
      every supply: Needed {
        if laws.gets_enough_heat(blamed, outdoor, supply) {
          laws.gets_enough_heat(building, outdoor, supply)
        }
      }
    }
  }

  claim (result.set_by is none) == (result.supply == min_supply)

  var hottest: Needed = min_supply * 100
  var set_by: Building? = none
  for at, building in buildings {
    invariant hottest >= min_supply * 100 and (set_by is none) == (hottest == min_supply * 100)
    invariant every earlier in buildings[..at] { heat.supply_needed(earlier, outdoor) <= hottest }
    invariant if set_by is some(blamed) {
      buildings.has(blamed) and heat.supply_needed(blamed, outdoor) == hottest
    }

    // One try rules out most buildings, which saves solving for their need.
    if not heat.stays_warm(building, outdoor, hottest) {
      (hottest, set_by) = (heat.supply_needed(building, outdoor), building)
    }
  }

  Limit { outdoor, supply: Supply.of(hottest.ceil_div(100)), set_by }
}

// The curve that follows these limits, or none if there's a degree at which nothing works.
pub fn curve_along(found: [Limit]) -> Curve? {
  supplies = found.filter_map(limit => limit.supply)
  if supplies.size != outdoors.size { return none }
  Curve.through(supplies)
}

// A run of outdoor degrees over which one building sets the limit.
pub data Stretch { key from: Outdoor, to: Outdoor, building: Building }

pub fn stretches(found: [Limit]) -> List<Stretch> {
  var runs = List<Stretch>()
  for limit in found {
    building = limit.set_by else continue
    if runs.last() is some(run) and run.building.id == building.id and run.to == limit.outdoor - 1 {
      runs[runs.size - 1].to = limit.outdoor
    } else {
      runs.push(Stretch { from: limit.outdoor, to: limit.outdoor, building })
    }
  }

  runs
}
