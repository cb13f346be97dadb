// What follows from laws.stet, for the proofs in heat.stet.
import ./building { Building }
import ./laws { gets_enough_heat, heat_lost, heats, radiators_give, water_carries }

// If a building gets enough heat from some supply, it does from every hotter one.
pub proof fn hotter_is_never_worse(building: Building, outdoor: Int, supply: Int) {
  claim every other in 0..=12_000 {
    if other <= supply and gets_enough_heat(building, outdoor, other) {
      gets_enough_heat(building, outdoor, supply)
    }
  } by {
    hotter_pair(building, outdoor, other, supply)
  }

  claim every other in 0..=12_000 {
    if other >= supply and gets_enough_heat(building, outdoor, supply) {
      gets_enough_heat(building, outdoor, other)
    }
  }
}

proof fn hotter_pair(building: Building, outdoor: Int, cooler: Int, hotter: Int) {
  require cooler <= hotter, gets_enough_heat(building, outdoor, cooler)
  claim gets_enough_heat(building, outdoor, hotter)

  flow = building.max_flow.units * 10
  prove every returning in 0..cooler {
    if heats(building, outdoor, flow, cooler, returning) {
      gets_enough_heat(building, outdoor, hotter)
    }
  } by {
    warmer_radiators_give_more(
      heat_lost(building, outdoor),
      building,
      cooler,
      returning,
      hotter,
      returning,
    )
  }
}

// If the water can return no warmer than `warmest`, the radiators' output at that return decides.
pub proof fn warmest_return_decides(building: Building, outdoor: Int, supply: Int, warmest: Int) {
  spec watts = heat_lost(building, outdoor)
  spec flow = building.max_flow.units * 10

  require warmest < supply
  require every returning in 0..supply {
    water_carries(watts, flow, supply, returning) == (returning <= warmest)
  }

  claim gets_enough_heat(building, outdoor, supply)
    == radiators_give(watts, building, supply, warmest)

  prove every returning in 0..supply {
    if heats(building, outdoor, flow, supply, returning) {
      radiators_give(watts, building, supply, warmest)
    }
  } by {
    warmer_radiators_give_more(watts, building, supply, returning, supply, warmest)
  }
}

proof fn warmer_radiators_give_more(
  watts: Int,
  building: Building,
  supply: Int,
  returning: Int,
  hotter: Int,
  warmer: Int,
) {
  require returning <= supply <= hotter, returning <= warmer
  require radiators_give(watts, building, supply, returning)
  claim radiators_give(watts, building, hotter, warmer)

  room = building.room * 100
  rated = building.radiators.units * 100
  less = (supply - room) * (returning - room)
  more = (hotter - room) * (warmer - room)
  prove 0 <= less <= more
  mul_monotonic(less, more, less)
  mul_monotonic(less, more, more)
  mul_monotonic(less * less, more * more, rated * rated * rated)
}
