// The three ways to enlarge a cold building, and how little of each keeps it warm under a curve.
import ./acceptance { are_warm_at }
import ./building { Building, CubicMetersAnHour, Kilowatts, largest_flow, largest_rating }
import ./curve { Curve }
import ./halving { threshold }
import ./laws
import ./lemmas
import ./units { Margin, Outdoor, outdoors }

pub table Way | label: Str {
  radiators   | "Radiators"
  flow        | "Flow"
  both        | "Both"
}

// This many steps of any way take even the smallest building to its limits.
pub const max_steps = 5_000_000

// A step is 0.1 kW of radiators, 0.01 m³/h of flow, or one percent of both.
pub type Steps = Int where 0 <= it <= max_steps

pub data Offer { way: Way, steps: Steps, after: Building }

// The curve gives the building enough heat at every checked degree.
pub spec fn is_kept_warm(building: Building, curve: Curve, margin: Margin) -> Bool {
  every outdoor: Outdoor {
    laws.gets_enough_heat(building, outdoor, (curve.supply_at(outdoor) - margin) * 100)
  }
}

// Only the radiators and the flow differ, and neither is smaller.
pub spec fn is_enlargement(before: Building, after: Building) -> Bool {
  after == Building { ..before, radiators: after.radiators, max_flow: after.max_flow }
    and after.radiators >= before.radiators
    and after.max_flow >= before.max_flow
}

// The offer keeps the building warm, and no fewer steps of its way would.
pub spec fn is_least(offer: Offer, building: Building, curve: Curve, margin: Margin) -> Bool {
  offer.after == grown(building, offer.way, offer.steps)
    and is_kept_warm(offer.after, curve, margin)
    and every fewer: Steps {
      if fewer < offer.steps {
        not is_kept_warm(grown(building, offer.way, fewer), curve, margin)
      }
    }
}

// No number of steps keeps the building warm this way.
pub spec fn is_useless(way: Way, building: Building, curve: Curve, margin: Margin) -> Bool {
  every steps: Steps { not is_kept_warm(grown(building, way, steps), curve, margin) }
}

// The least of this way that keeps a cold building warm, or none if its limit isn't enough.
pub fn least(building: Building, way: Way, curve: Curve, margin: Margin) -> Offer? {
  proved require not is_kept_warm(building, curve, margin)
  claim never panics
  claim terminates
  claim match result {
    some(offer) => offer.way == way and is_least(offer, building, curve, margin)
    none => is_useless(way, building, curve, margin)
  }

  proof fewer_steps_are_never_better(building, way, max_steps, curve, margin)
  if not is_warm(grown(building, way, max_steps), curve, margin) { return none }

  steps = threshold(0, max_steps, it => is_warm(grown(building, way, it), curve, margin))

  // Halving finds the one turning point, because a step more is never worse.
  proof fewer_steps_are_never_better(building, way, steps - 1, curve, margin)
  Offer { way, steps, after: grown(building, way, steps) }
}

// The building after these steps. A percent is rounded up, and each size stops at its limit.
pub fn grown(building: Building, way: Way, steps: Steps) -> Building {
  spec radiators = building.radiators.units
  spec flow = building.max_flow.units

  claim never panics
  claim is_enlargement(building, result)
  claim match way {
    :radiators =>
      result.radiators.units == min(radiators + steps, 200_000) and result.max_flow.units == flow
    :flow =>
      result.max_flow.units == min(flow + steps, 50_000) and result.radiators.units == radiators
    :both => is_rounded_up(result.radiators.units, radiators * (100 + steps), 200_000)
      and is_rounded_up(result.max_flow.units, flow * (100 + steps), 50_000)
  }

  claim if steps == max_steps {
    (way == :flow or result.radiators == 20_000) and (way == :radiators or result.max_flow == 500)
  }

  (tenths, hundredths) = (building.radiators.units, building.max_flow.units)
  (more_radiators, more_flow) = match way {
    :radiators => (steps, 0)
    :flow => (0, steps)
    :both => ((tenths * steps).ceil_div(100), (hundredths * steps).ceil_div(100))
  }

  Building {
    ..building,
    radiators: Kilowatts.units(min(tenths + more_radiators, largest_rating.units)),
    max_flow: CubicMetersAnHour.units(min(hundredths + more_flow, largest_flow.units)),
  }
}

// `size` is the first whole step that reaches `hundredfold / 100`, or the limit if that's sooner.
pub spec fn is_rounded_up(size: Int, hundredfold: Int, limit: Int) -> Bool {
  (size - 1) * 100 < hundredfold and (hundredfold <= size * 100 or size == limit)
}

pub fn is_warm(building: Building, curve: Curve, margin: Margin) -> Bool {
  claim never panics
  claim result == is_kept_warm(building, curve, margin)

  outdoors.all(it => are_warm_at(it, [building], curve, margin))
}

proof fn fewer_steps_are_never_better(
  building: Building,
  way: Way,
  steps: Steps,
  curve: Curve,
  margin: Margin,
) {
  claim every fewer: Steps {
    if fewer <= steps and is_kept_warm(grown(building, way, fewer), curve, margin) {
      is_kept_warm(grown(building, way, steps), curve, margin)
    }
  } by {
    enlarging_keeps_warm(grown(building, way, fewer), grown(building, way, steps), curve, margin)
  }
}

pub proof fn enlarging_keeps_warm(before: Building, after: Building, curve: Curve, margin: Margin) {
  require is_enlargement(before, after), is_kept_warm(before, curve, margin)
  claim is_kept_warm(after, curve, margin)

  halfway = Building { ..before, radiators: after.radiators }
  prove every outdoor: Outdoor {
    laws.gets_enough_heat(after, outdoor, (curve.supply_at(outdoor) - margin) * 100)
  } by {
    water = (curve.supply_at(outdoor) - margin) * 100
    lemmas.bigger_radiators_are_never_worse(before, halfway, outdoor, water)
    lemmas.more_flow_is_never_worse(halfway, after, outdoor, water)
  }
}
