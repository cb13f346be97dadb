// The lemmas behind the claims in upgrades.stet.
part of upgrades

spec fn falls_at(i: Int, now: [Limit], lowered: [Limit]) -> Bool {
  is_rescued_at(i, now, lowered) or drop_at(i, now, lowered) > 0
}

proof fn no_limit_rises(
  buildings: [Building],
  now: [Limit],
  lowered: [Limit],
  before: Building,
  percent: Percent,
  margin: Margin,
) {
  require are_limits_of(now, buildings, margin)
  require are_limits_of(lowered, with_change(buildings, before, enlarged(before, percent)), margin)
  claim every i in 0..36 { drop_at(i, now, lowered) >= 0 } by {
    if now[i].supply is some(supply) {
      upgrade_chills_nobody(buildings, before, percent, now[i].outdoor, supply, margin)
    }
  }
}

proof fn a_fall_lowers_the_curve(
  buildings: [Building],
  now: [Limit],
  lowered: [Limit],
  before: Building,
  after: Building,
  margin: Margin,
) {
  spec changed = with_change(buildings, before, after)

  require are_limits_of(now, buildings, margin), are_limits_of(lowered, changed, margin)

  claim lowers_curve(buildings, before, after, margin)
    == any i in 0..36 { falls_at(i, now, lowered) }

  prove every outdoor: Outdoor {
    every supply: Supply {
      if all_get_enough_heat(changed, outdoor, supply, margin)
          and not all_get_enough_heat(buildings, outdoor, supply, margin) {
        falls_at(outdoor - coldest, now, lowered)
      }
    }
  }
}

// Wherever another building sets the limit, that one is still cold below it.
proof fn only_a_limiting_building_lowers(
  buildings: [Building],
  now: [Limit],
  before: Building,
  after: Building,
  margin: Margin,
) {
  require are_limits_of(now, buildings, margin),
    every limit in now { lowest.blames_rightly(limit, buildings, margin) }
  claim if lowers_curve(buildings, before, after, margin) {
    any limit in now { limit.set_by == before }
  }

  changed = with_change(buildings, before, after)
  prove every outdoor: Outdoor {
    every supply: Supply {
      if all_get_enough_heat(changed, outdoor, supply, margin)
          and not all_get_enough_heat(buildings, outdoor, supply, margin) {
        now[outdoor - coldest].set_by == before
      }
    }
  }
}
