// The lemmas behind the claims in upgrades.stet.
part of upgrades

spec fn falls_at(i: Int, now: [Limit], lowered: [Limit]) -> Bool {
  is_rescued_at(i, now, lowered) or drop_at(i, now, lowered) > 0
}

proof fn no_limit_rises(
  buildings: [Building],
  now: [Limit],
  lowered: [Limit],
  before: Building,
  percent: Percent,
) {
  require are_limits_of(now, buildings)
  require are_limits_of(lowered, with_change(buildings, before, enlarged(before, percent)))
  claim every i in 0..36 { drop_at(i, now, lowered) >= 0 } by {
    if now[i].supply is some(supply) {
      upgrade_chills_nobody(buildings, before, percent, now[i].outdoor, supply)
    }
  }
}

proof fn a_fall_lowers_the_curve(
  buildings: [Building],
  now: [Limit],
  lowered: [Limit],
  before: Building,
  after: Building,
) {
  spec changed = with_change(buildings, before, after)

  require are_limits_of(now, buildings), are_limits_of(lowered, changed)

  claim lowers_curve(buildings, before, after) == any i in 0..36 { falls_at(i, now, lowered) }

  prove every outdoor: Outdoor {
    every supply: Supply {
      if all_get_enough_heat(changed, outdoor, supply)
          and not all_get_enough_heat(buildings, outdoor, supply) {
        falls_at(outdoor - coldest, now, lowered)
      }
    }
  }
}

// Wherever another building sets the limit, that one is still cold below it.
proof fn only_a_limiting_building_lowers(
  buildings: [Building],
  now: [Limit],
  before: Building,
  after: Building,
) {
  require are_limits_of(now, buildings),
    every limit in now { lowest.blames_rightly(limit, buildings) }
  claim if lowers_curve(buildings, before, after) {
    any limit in now { limit.set_by == before }
  }

  changed = with_change(buildings, before, after)
  prove every outdoor: Outdoor {
    every supply: Supply {
      if all_get_enough_heat(changed, outdoor, supply)
          and not all_get_enough_heat(buildings, outdoor, supply) {
        now[outdoor - coldest].set_by == before
      }
    }
  }
}
