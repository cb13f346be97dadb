// What "enough heat" means. These definitions are never run. The claims on the code that does run
// are stated in their terms, so they deliberately share no arithmetic with it.
//
// Heat is in watts, flow is in liters an hour, and temperatures are in hundredths of a degree,
// apart from `outdoor`, which is in whole degrees.
import ./building { Building }

// A building loses heat in proportion to how much warmer it is indoors than out. This is what it
// loses with its rooms as warm as they should be, rounded up to a watt.
pub spec fn heat_lost(building: Building, outdoor: Int) -> Int {
  (building.demand.units * 100 * (building.room - outdoor)).ceil_div(building.room + 20)
}

// A liter of water gives up 1.163 watt-hours for each degree that it cools.
pub spec fn water_carries(watts: Int, flow: Int, supply: Int, returning: Int) -> Bool {
  1163 * flow * (supply - returning) >= watts * 100_000
}

// A radiator's output goes with the 4/3 power of how much warmer it is than the room, taken as the
// geometric mean of its two ends. At its rating those are 55 and 45 degrees warmer. Cubing both
// sides leaves whole numbers.
pub spec fn radiators_give(watts: Int, building: Building, supply: Int, returning: Int) -> Bool {
  room = building.room * 100
  rated = building.radiators.units * 100
  warmth = (supply - room) * (returning - room)
  returning > room
    and rated * rated * rated * warmth * warmth
      >= watts * watts * watts * (5500 * 4500) * (5500 * 4500)
}

// With this flow and this return, the water brings all the heat that's lost and the radiators pass
// it on.
pub spec fn heats(
  building: Building,
  outdoor: Int,
  flow: Int,
  supply: Int,
  returning: Int,
) -> Bool {
  watts = heat_lost(building, outdoor)
  water_carries(watts, flow, supply, returning)
    and radiators_give(watts, building, supply, returning)
}

// There's a return temperature at which the building is heated without exceeding its maximum flow.
pub spec fn gets_enough_heat(building: Building, outdoor: Int, supply: Int) -> Bool {
  any returning in 0..supply {
    heats(building, outdoor, building.max_flow.units * 10, supply, returning)
  }
}
