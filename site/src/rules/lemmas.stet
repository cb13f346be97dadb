// What follows from laws.stet, for the proofs in the other rules.
import ./building { Building }
import ./laws {
  can_hold, gets_enough_heat, heat_lost, heat_lost_at, heats, holds_at, is_throttled,
  radiators_give, radiators_give_at, water_carries,
}
import ./units { Needed, Outdoor, beyond_any_need, coldest, outdoors }

pub proof fn every_degree_is_checked() {
  claim every outdoor: Outdoor { outdoors.has(outdoor) } by {
    prove outdoors[outdoor - coldest] == outdoor
  }
}

// If a building gets enough heat from some supply, it does from every hotter one.
pub proof fn hotter_is_never_worse(building: Building, outdoor: Int, supply: Int) {
  claim every other: Needed {
    if other <= supply and gets_enough_heat(building, outdoor, other) {
      gets_enough_heat(building, outdoor, supply)
    }
  } by {
    hotter_pair(building, outdoor, other, supply)
  }

  claim every other: Needed {
    if other >= supply and gets_enough_heat(building, outdoor, supply) {
      gets_enough_heat(building, outdoor, other)
    }
  }
}

proof fn hotter_pair(building: Building, outdoor: Int, cooler: Int, hotter: Int) {
  require cooler <= hotter, gets_enough_heat(building, outdoor, cooler)
  claim gets_enough_heat(building, outdoor, hotter)

  flow = building.max_flow.units * 10
  prove every returning in 0..cooler {
    if heats(building, outdoor, flow, cooler, returning) {
      gets_enough_heat(building, outdoor, hotter)
    }
  } by {
    warmer_radiators_give_more(
      building.room * 100,
      heat_lost(building, outdoor),
      building,
      cooler,
      returning,
      hotter,
      returning,
    )
  }
}

// A supply that heats a building on the coldest day heats it on every other.
pub proof fn coldest_is_hardest(building: Building, supply: Int) {
  claim every outdoor: Outdoor {
    if gets_enough_heat(building, coldest, supply) { gets_enough_heat(building, outdoor, supply) }
  } by {
    less = heat_lost(building, outdoor)
    more = heat_lost(building, coldest)
    cubes_keep_order(less, more)
  }
}

// A building that gets enough heat still does with bigger radiators.
pub proof fn bigger_radiators_are_never_worse(
  before: Building,
  after: Building,
  outdoor: Int,
  supply: Int,
) {
  require after == Building { ..before, radiators: after.radiators },
    before.radiators <= after.radiators
  claim if gets_enough_heat(before, outdoor, supply) { gets_enough_heat(after, outdoor, supply) }

  flow = before.max_flow.units * 10
  smaller = before.radiators.units * 100
  bigger = after.radiators.units * 100
  prove every returning in 0..supply {
    if heats(before, outdoor, flow, supply, returning) {
      heats(after, outdoor, flow, supply, returning)
    }
  } by {
    warmth = (supply - before.room * 100) * (returning - before.room * 100)
    mul_nonnegative(warmth, warmth)
    mul_monotonic(smaller * smaller * smaller, bigger * bigger * bigger, warmth * warmth)
  }
}

// A building that gets enough heat still does with more flow.
pub proof fn more_flow_is_never_worse(
  before: Building,
  after: Building,
  outdoor: Int,
  supply: Int,
) {
  require after == Building { ..before, max_flow: after.max_flow },
    before.max_flow <= after.max_flow
  claim if gets_enough_heat(before, outdoor, supply) { gets_enough_heat(after, outdoor, supply) }
}

// Even the largest demand, on the least flow and the smallest radiators, has a supply that heats
// it.
pub proof fn some_supply_is_enough(building: Building, outdoor: Outdoor) {
  claim gets_enough_heat(building, outdoor, beyond_any_need)

  watts = heat_lost(building, outdoor)
  returning = building.room * 100 + 3_000_000
  prove 0 <= watts <= 5_000_000
  warmer_radiators_give_more(
    building.room * 100,
    watts,
    building,
    returning,
    returning,
    beyond_any_need,
    returning,
  )
}

// Getting enough heat is being able to hold the rooms at the temperature that they're kept at.
pub proof fn warm_is_holding_the_room(building: Building, outdoor: Int, supply: Int) {
  require outdoor < building.room
  claim heat_lost(building, outdoor) == heat_lost_at(building.room * 100, building, outdoor) > 0
  claim gets_enough_heat(building, outdoor, supply)
    == can_hold(building.room * 100, building, outdoor, supply)
}

// If the water can return no warmer than `warmest`, the radiators' output at that return decides.
pub proof fn warmest_return_decides(
  indoor: Int,
  building: Building,
  outdoor: Int,
  supply: Int,
  warmest: Int,
) {
  spec watts = heat_lost_at(indoor, building, outdoor)
  spec flow = building.max_flow.units * 10

  require warmest <= supply, water_carries(watts, flow, supply, warmest)
  require not water_carries(watts, flow, supply, warmest + 1)

  claim can_hold(indoor, building, outdoor, supply)
    == radiators_give_at(indoor, watts, building, supply, warmest)

  prove every returning in indoor..=supply {
    if holds_at(indoor, building, outdoor, supply, returning) {
      radiators_give_at(indoor, watts, building, supply, warmest)
    }
  } by {
    warmer_radiators_give_more(indoor, watts, building, supply, returning, supply, warmest)
  }
}

// The further the water cools, the less of it is needed, so the radiators' coolest return decides.
pub proof fn coolest_return_takes_least(
  building: Building,
  outdoor: Int,
  flow: Int,
  supply: Int,
  returning: Int,
) {
  spec watts = heat_lost(building, outdoor)

  require returning < supply, heats(building, outdoor, flow, supply, returning)
  require not radiators_give(watts, building, supply, returning - 1)
  require not water_carries(watts, flow - 1, supply, returning)

  claim is_throttled(building, outdoor, flow, supply, returning)

  prove every cooler in 0..returning { not radiators_give(watts, building, supply, cooler) } by {
    if radiators_give(watts, building, supply, cooler) {
      warmer_radiators_give_more(
        building.room * 100,
        watts,
        building,
        supply,
        cooler,
        supply,
        returning - 1,
      )
    }
  }

  prove every less in 0..flow {
    every warmer in returning..supply { not water_carries(watts, less, supply, warmer) }
  }
}

// Rooms that are as cold as outdoors lose nothing, so any warmer water holds them there.
pub proof fn outdoor_cold_can_be_held(building: Building, outdoor: Int, supply: Int) {
  require outdoor * 100 < supply
  claim can_hold(outdoor * 100, building, outdoor, supply)

  warmth = (supply - outdoor * 100) * (supply - outdoor * 100)
  mul_nonnegative(warmth, warmth)
}

// If the rooms can't be held at `indoor`, they can't be held at anything warmer.
pub proof fn warmer_rooms_are_never_easier(
  indoor: Int,
  building: Building,
  outdoor: Int,
  supply: Int,
) {
  require outdoor * 100 <= indoor, not can_hold(indoor, building, outdoor, supply)
  claim every warmer in indoor..=building.room * 100 {
    not can_hold(warmer, building, outdoor, supply)
  } by {
    prove every returning in warmer..=supply {
      not holds_at(warmer, building, outdoor, supply, returning)
    } by {
      if holds_at(warmer, building, outdoor, supply, returning) {
        cooler_rooms_hold(indoor, warmer, building, outdoor, supply, returning)
      }
    }
  }
}

proof fn cooler_rooms_hold(
  indoor: Int,
  warmer: Int,
  building: Building,
  outdoor: Int,
  supply: Int,
  returning: Int,
) {
  require outdoor * 100 <= indoor <= warmer, returning <= supply
  require holds_at(warmer, building, outdoor, supply, returning)
  claim holds_at(indoor, building, outdoor, supply, returning)

  less = heat_lost_at(indoor, building, outdoor)
  more = heat_lost_at(warmer, building, outdoor)
  cubes_keep_order(less, more)

  // Cooling the rooms is the same to the radiators as heating both of their ends.
  gap = warmer - indoor
  warmer_radiators_give_more(
    warmer,
    more,
    building,
    supply,
    returning,
    supply + gap,
    returning + gap,
  )
}

proof fn warmer_radiators_give_more(
  indoor: Int,
  watts: Int,
  building: Building,
  supply: Int,
  returning: Int,
  hotter: Int,
  warmer: Int,
) {
  require returning <= supply <= hotter, returning <= warmer
  require radiators_give_at(indoor, watts, building, supply, returning)
  claim radiators_give_at(indoor, watts, building, hotter, warmer)

  rated = building.radiators.units * 100
  less = (supply - indoor) * (returning - indoor)
  more = (hotter - indoor) * (warmer - indoor)
  prove 0 <= less <= more
  mul_monotonic(less, more, less)
  mul_monotonic(less, more, more)
  mul_monotonic(less * less, more * more, rated * rated * rated)
}

proof fn cubes_keep_order(less: Int, more: Int) {
  require 0 <= less <= more
  claim less * less * less <= more * more * more
}
