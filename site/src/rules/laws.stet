// What "enough heat" means. These definitions are never run. The claims on the code that does run
// are stated in their terms, so they deliberately share no arithmetic with it.
//
// Heat is in watts, flow is in liters an hour, and temperatures are in hundredths of a degree,
// apart from `outdoor`, which is in whole degrees.
import ./building { Building }

// A building loses heat in proportion to how much warmer it is indoors than out. This is what it
// loses with its rooms as warm as they should be, rounded up to a watt.
pub spec fn heat_lost(building: Building, outdoor: Int) -> Int {
  (building.demand.units * 100 * (building.room - outdoor)).ceil_div(building.room + 20)
}

// A liter of water gives up 1.163 watt-hours for each degree that it cools.
pub spec fn water_carries(watts: Int, flow: Int, supply: Int, returning: Int) -> Bool {
  1163 * flow * (supply - returning) >= watts * 100_000
}

// A radiator's output goes with the 4/3 power of how much warmer it is than the room, taken as the
// geometric mean of its two ends. At its rating those are 55 and 45 degrees warmer. Cubing both
// sides leaves whole numbers.
pub spec fn radiators_give_at(
  indoor: Int,
  watts: Int,
  building: Building,
  supply: Int,
  returning: Int,
) -> Bool {
  rated = building.radiators.units * 100
  warmth = (supply - indoor) * (returning - indoor)
  returning > indoor
    and rated * rated * rated * warmth * warmth
      >= watts * watts * watts * (5500 * 4500) * (5500 * 4500)
}

// The same, with the rooms as warm as they should be.
pub spec fn radiators_give(watts: Int, building: Building, supply: Int, returning: Int) -> Bool {
  radiators_give_at(building.room * 100, watts, building, supply, returning)
}

// With this flow and this return, the water brings all the heat that's lost and the radiators pass
// it on.
pub spec fn heats(
  building: Building,
  outdoor: Int,
  flow: Int,
  supply: Int,
  returning: Int,
) -> Bool {
  watts = heat_lost(building, outdoor)
  water_carries(watts, flow, supply, returning)
    and radiators_give(watts, building, supply, returning)
}

// There's a return temperature at which the building is heated without exceeding its maximum flow.
pub spec fn gets_enough_heat(building: Building, outdoor: Int, supply: Int) -> Bool {
  any returning in 0..supply {
    heats(building, outdoor, building.max_flow.units * 10, supply, returning)
  }
}

// What a building loses once its rooms have cooled to `indoor`, rounded up to a watt.
pub spec fn heat_lost_at(indoor: Int, building: Building, outdoor: Int) -> Int {
  (building.demand.units * (indoor - outdoor * 100)).ceil_div(building.room + 20)
}

// With this return, a wide-open valve keeps the rooms at `indoor`.
pub spec fn holds_at(
  indoor: Int,
  building: Building,
  outdoor: Int,
  supply: Int,
  returning: Int,
) -> Bool {
  watts = heat_lost_at(indoor, building, outdoor)
  water_carries(watts, building.max_flow.units * 10, supply, returning)
    and radiators_give_at(indoor, watts, building, supply, returning)
}

// The rooms could be kept at `indoor`, with some return.
pub spec fn can_hold(indoor: Int, building: Building, outdoor: Int, supply: Int) -> Bool {
  any returning in indoor..=supply { holds_at(indoor, building, outdoor, supply, returning) }
}

// A warm building's valve is open no further than it has to be. It gets its heat with this flow and
// return, and it couldn't with less water or a cooler return.
pub spec fn is_throttled(
  building: Building,
  outdoor: Int,
  flow: Int,
  supply: Int,
  returning: Int,
) -> Bool {
  heats(building, outdoor, flow, supply, returning) and every other_flow in 0..=500_000 {
    every other_return in 0..supply {
      if heats(building, outdoor, other_flow, supply, other_return) {
        other_flow >= flow and other_return >= returning
      }
    }
  }
}

// A cold building's rooms are at the warmest that a wide-open valve can keep them, and its water is
// cooled no further than their loss calls for.
pub spec fn settles_at(
  indoor: Int,
  building: Building,
  outdoor: Int,
  supply: Int,
  returning: Int,
) -> Bool {
  holds_at(indoor, building, outdoor, supply, returning)
    and not holds_at(indoor, building, outdoor, supply, returning + 1)
    and every warmer in indoor + 1..=building.room * 100 {
      not can_hold(warmer, building, outdoor, supply)
    }
}
