// Solves one building: whether it stays warm, the flow that it draws and how warm the water
// returns.
import ./building { Building }
import ./halving { threshold }
import ./laws
import ./lemmas
import ./units {
  Hundredths, Margin, Needed, Outdoor, Supply, arriving, beyond_any_need, coldest, max_supply,
}

// 55 degrees times 45, which is how much warmer than the room a radiator's ends are at its rating.
const rated_warmth = 5500 * 4500

type Watts = Int where 0 <= it <= 5_000_000
pub type LitersAnHour = Int where 1 <= it <= 500_000

// How a building runs once its valve has settled.
pub data Running { is_warm: Bool, flow: LitersAnHour, returning: Hundredths, indoor: Hundredths }

fn max_flow(building: Building) -> LitersAnHour { building.max_flow.units * 10 }

// The share of its maximum flow that a building draws, rounded down.
pub fn valve_percent(building: Building, running: Running) -> Int {
  running.flow * 100 / max_flow(building)
}

// Whether the building gets enough heat from water at this temperature.
pub fn stays_warm(building: Building, outdoor: Outdoor, supply: Needed) -> Bool {
  claim never panics
  claim result == laws.gets_enough_heat(building, outdoor, supply)

  can_hold(building, outdoor, supply, building.room * 100)
}

// A warm building's valve closes until the radiators give just what's needed. A cold one's is wide
// open, and its rooms cool until they lose no more than they get.
pub fn solve(building: Building, outdoor: Outdoor, supply: Supply, margin: Margin) -> Running {
  spec reaching = (supply - margin) * 100

  claim never panics
  claim terminates
  claim result.is_warm == laws.gets_enough_heat(building, outdoor, reaching)
  claim result.indoor < result.returning <= reaching
  claim result.flow <= building.max_flow.units * 10
  claim result.is_warm == (result.indoor == building.room * 100)
  claim outdoor * 100 <= result.indoor <= building.room * 100
  claim if result.is_warm {
    laws.is_throttled(building, outdoor, result.flow, reaching, result.returning)
  } else {
    result.flow == building.max_flow.units * 10
      and laws.settles_at(result.indoor, building, outdoor, reaching, result.returning)
  }

  water = arriving(supply, margin)
  if stays_warm(building, outdoor, water) {
    throttled(building, outdoor, water)
  } else {
    wide_open(building, outdoor, water)
  }
}

// The coolest water that the plant could send to keep the building warm, if it had no limits.
pub fn supply_to_send(building: Building, outdoor: Outdoor, margin: Margin) -> Int {
  claim never panics
  claim every sent in margin * 100..=beyond_any_need {
    laws.gets_enough_heat(building, outdoor, sent - margin * 100) == (sent >= result)
  }

  supply_needed(building, outdoor) + margin * 100
}

// The coolest water that keeps the building warm once it has arrived.
pub fn supply_needed(building: Building, outdoor: Outdoor) -> Needed {
  claim never panics
  claim every supply: Needed {
    laws.gets_enough_heat(building, outdoor, supply) == (supply >= result)
  }

  (below, top) = if stays_warm(building, outdoor, max_supply * 100) {
    (building.room * 100, max_supply * 100)
  } else {
    (max_supply * 100, beyond_any_need)
  }

  proof lemmas.some_supply_is_enough(building, outdoor)
  needed = threshold(below, top, it => stays_warm(building, outdoor, it))

  // Halving finds the one turning point, because hotter water is never worse.
  proof lemmas.hotter_is_never_worse(building, outdoor, needed)
  proof lemmas.hotter_is_never_worse(building, outdoor, needed - 1)
  needed
}

fn throttled(building: Building, outdoor: Outdoor, supply: Hundredths) -> Running {
  proved require laws.gets_enough_heat(building, outdoor, supply)
  claim never panics
  claim result.is_warm and result.indoor == building.room * 100
  claim result.indoor < result.returning <= supply and result.flow <= max_flow(building)
  claim laws.is_throttled(building, outdoor, result.flow, supply, result.returning)

  room = building.room * 100
  watts = heat_lost(building, outdoor, room)
  warmest = supply - cooling_at_max_flow(building, watts)
  proof lemmas.warmest_return_decides(room, building, outdoor, supply, warmest)

  returning = threshold(room, warmest, it => radiators_give(building, watts, supply, it, room))
  flow = (watts * 100_000).ceil_div(1163 * (supply - returning))
  proof lemmas.coolest_return_takes_least(building, outdoor, flow, supply, returning)

  Running { is_warm: true, flow, returning, indoor: room }
}

fn wide_open(building: Building, outdoor: Outdoor, supply: Hundredths) -> Running {
  proved require supply > outdoor * 100, not laws.gets_enough_heat(building, outdoor, supply)
  claim never panics
  claim not result.is_warm and outdoor * 100 <= result.indoor < building.room * 100
  claim result.indoor < result.returning <= supply and result.flow == max_flow(building)
  claim laws.settles_at(result.indoor, building, outdoor, supply, result.returning)

  too_warm =
    threshold(outdoor * 100, building.room * 100, it => not can_hold(building, outdoor, supply, it))
  indoor = too_warm - 1

  // Halving stays between the outdoor cold and the warmth that can't be held.
  prove outdoor * 100 <= indoor < building.room * 100
  returning = supply - cooling_at_max_flow(building, heat_lost(building, outdoor, indoor))
  proof lemmas.warm_is_holding_the_room(building, outdoor, supply)
  proof lemmas.outdoor_cold_can_be_held(building, outdoor, supply)
  prove can_hold(building, outdoor, supply, indoor)

  // Halving stopped at the first warmth that can't be held, and none above it can be either.
  prove not laws.can_hold(too_warm, building, outdoor, supply)
  proof lemmas.warmer_rooms_are_never_easier(too_warm, building, outdoor, supply)

  // The rooms can be held there, so the radiators pass their loss on, from water that's warmer.
  proof lemmas.warmest_return_decides(indoor, building, outdoor, supply, returning)
  prove laws.can_hold(indoor, building, outdoor, supply)
  prove indoor < returning <= supply

  Running { is_warm: false, flow: max_flow(building), returning, indoor }
}

// Whether a wide-open valve brings enough heat to keep the rooms at `indoor`.
fn can_hold(building: Building, outdoor: Outdoor, supply: Needed, indoor: Hundredths) -> Bool {
  require outdoor * 100 <= indoor <= building.room * 100
  claim never panics
  claim result == laws.can_hold(indoor, building, outdoor, supply)

  // The radiators do best with the warmest return that the water allows, so only that one is tried.
  watts = heat_lost(building, outdoor, indoor)
  returning = supply - cooling_at_max_flow(building, watts)
  proof lemmas.warmest_return_decides(indoor, building, outdoor, supply, returning)

  returning > indoor and radiators_give(building, watts, supply, returning, indoor)
}

fn heat_lost(building: Building, outdoor: Outdoor, indoor: Hundredths) -> Watts {
  require outdoor * 100 <= indoor <= building.room * 100
  claim never panics
  claim result == laws.heat_lost_at(indoor, building, outdoor)

  (building.demand.units * (indoor - outdoor * 100)).ceil_div(building.room - coldest)
}

// How far the water has to cool to give up this much heat, in hundredths of a degree.
fn cooling_at_max_flow(building: Building, watts: Watts) -> Int {
  (watts * 100_000).ceil_div(1163 * max_flow(building))
}

// This is the radiator law of laws.stet, with a million canceled from each side so that it fits in
// 128 bits.
fn radiators_give(
  building: Building,
  watts: Watts,
  supply: Needed,
  returning: Needed,
  indoor: Hundredths,
) -> Bool {
  claim never panics
  claim if returning > indoor {
    result == laws.radiators_give_at(indoor, watts, building, supply, returning)
  }

  rating = i128(building.radiators.units)
  warmth = i128((supply - indoor) * (returning - indoor))
  heat = i128(watts)
  asked = heat * heat * heat * (rated_warmth * rated_warmth / 1_000_000)
  proof mul_nonnegative(rating * rating * rating, warmth * warmth)

  // Only water far hotter than the plant's can overflow this, and that gives more than any demand.
  given = (rating * rating * rating).checked_mul(warmth * warmth) else return true
  given >= asked
}
