// Ranks radiator upgrades by how far each would lower the lowest workable curve.
import ./acceptance { all_get_enough_heat }
import ./building { Building, Kilowatts, largest_rating }
import ./lemmas
import ./lowest { Limit, are_limits_of }
import ./units { Margin, Outdoor, Supply, coldest }

part proofs/upgrades

// How much bigger an upgrade makes a building's radiators.
pub type Percent = Int where 10 <= it <= 100

pub data Upgrade {
  key id: Int,
  before: Building,
  after: Building,
  // The lowest workable curve once this upgrade, and no other, has been made.
  limits: List<Limit>,
  // The outdoor degrees at which no supply worked before, and one does now.
  rescued: Int,
  // How far the limit falls, added up over the other outdoor degrees, and at the best of them.
  total_drop: Int,
  largest_drop: Int,
}

// The district once one building has been changed.
pub spec fn with_change(buildings: [Building], before: Building, after: Building) -> [Building] {
  buildings.map(building => if building == before { after } else { building })
}

// At some degree, the change lets the plant send a supply that left a building cold without it.
pub spec fn lowers_curve(
  buildings: [Building],
  before: Building,
  after: Building,
  margin: Margin,
) -> Bool {
  any outdoor: Outdoor {
    any supply: Supply {
      all_get_enough_heat(with_change(buildings, before, after), outdoor, supply, margin)
        and not all_get_enough_heat(buildings, outdoor, supply, margin)
    }
  }
}

// An upgrade's figures are those of the fall from the limits `now` to its own.
pub spec fn has_right_figures(upgrade: Upgrade, now: [Limit]) -> Bool {
  degrees = range_list(0, 36)
  now.size == 36
    and upgrade.limits.size == 36
    and upgrade.rescued == degrees.count(i => is_rescued_at(i, now, upgrade.limits))
    and upgrade.total_drop == degrees.sum(i => drop_at(i, now, upgrade.limits))
    and (every i in 0..36 { drop_at(i, now, upgrade.limits) <= upgrade.largest_drop })
    and (any i in 0..36 { drop_at(i, now, upgrade.limits) == upgrade.largest_drop })
}

pub spec fn is_rescued_at(i: Int, now: [Limit], lowered: [Limit]) -> Bool {
  now.get(i)?.supply is none and lowered.get(i)?.supply is not none
}

pub spec fn drop_at(i: Int, now: [Limit], lowered: [Limit]) -> Int {
  from = now.get(i)?.supply else return 0
  to = lowered.get(i)?.supply else return 0
  from - to
}

// The upgrade enlarges one of these buildings, and all that it says of the result is true.
pub spec fn is_upgrade_of(
  upgrade: Upgrade,
  buildings: [Building],
  now: [Limit],
  percent: Percent,
  margin: Margin,
) -> Bool {
  buildings.has(upgrade.before)
    and upgrade.id == upgrade.before.id
    and upgrade.after == enlarged(upgrade.before, percent)
    and are_limits_of(upgrade.limits, with_change(buildings, upgrade.before, upgrade.after), margin)
    and has_right_figures(upgrade, now)
}

// The upgrades that lower the curve at all, best first. Making a degree workable counts for more
// than any drop.
pub fn ranked(buildings: [Building], percent: Percent, margin: Margin) -> List<Upgrade> {
  claim never panics
  claim terminates
  claim every i in 1..result.size {
    result[i - 1].rescued > result[i].rescued
      or (result[i - 1].rescued == result[i].rescued
        and result[i - 1].total_drop >= result[i].total_drop)
  }

  claim every upgrade in result {
    is_upgrade_of(upgrade, buildings, lowest.limits(buildings, margin), percent, margin)
  }

  // Nobody is offered an upgrade that gains nothing, and none that gains something is left out.
  claim every upgrade in result {
    lowers_curve(buildings, upgrade.before, upgrade.after, margin)
  }

  claim every building in buildings {
    if lowers_curve(buildings, building, enlarged(building, percent), margin) {
      any upgrade in result { upgrade.before == building }
    }
  }

  claim if buildings.all_distinct(building => building.id) {
    result.all_distinct(upgrade => upgrade.id)
  }

  limits = lowest.limits(buildings, margin)
  var upgrades = List<Upgrade>()
  for at, building in buildings {
    invariant every upgrade in upgrades {
      buildings[..at].has(upgrade.before)
        and is_upgrade_of(upgrade, buildings, limits, percent, margin)
        and lowers_curve(buildings, upgrade.before, upgrade.after, margin)
    }

    invariant every tried in buildings[..at] {
      if lowers_curve(buildings, tried, enlarged(tried, percent), margin) {
        any upgrade in upgrades { upgrade.before == tried }
      }
    }

    // The sort negates these, which can't overflow while they aren't negative.
    invariant every upgrade in upgrades { upgrade.rescued >= 0 and upgrade.total_drop >= 0 }
    invariant if buildings.all_distinct(it => it.id) { upgrades.all_distinct(it => it.id) }

    // A building that sets the limit nowhere can't lower it, which saves trying most of them.
    proof only_a_limiting_building_lowers(
      buildings,
      limits,
      building,
      enlarged(building, percent),
      margin,
    )
    if not limits.any(limit => limit.set_by == building) { continue }

    upgrade = try_upgrade(buildings, limits, building, percent, margin)
    if upgrade.rescued > 0 or upgrade.total_drop > 0 { upgrades.push(upgrade) }
  }

  upgrades.sort_by(upgrade => (-upgrade.rescued, -upgrade.total_drop))
  upgrades
}

pub fn Upgrade.applied_to(self, buildings: [Building]) -> List<Building> {
  claim result == with_change(buildings, @before, @after)

  replacing(buildings, @before, @after)
}

// Only the radiators change. They grow by the share, rounded down to a tenth of a kilowatt, as far
// as the largest size that can be entered.
pub fn enlarged(building: Building, percent: Percent) -> Building {
  spec gain = result.radiators.units - building.radiators.units
  spec share = building.radiators.units * percent

  claim never panics
  claim result == Building { ..building, radiators: result.radiators }
  claim 0 <= gain * 100 <= share
  claim share < (gain + 1) * 100 or result.radiators == 20_000

  tenths = building.radiators.units * (100 + percent) / 100
  Building { ..building, radiators: Kilowatts.units(min(tenths, largest_rating.units)) }
}

fn try_upgrade(
  buildings: [Building],
  now: [Limit],
  before: Building,
  percent: Percent,
  margin: Margin,
) -> Upgrade {
  proved require are_limits_of(now, buildings, margin), buildings.has(before)
  claim never panics
  claim terminates
  claim result.rescued >= 0 and result.total_drop >= 0
  claim result.before == before and is_upgrade_of(result, buildings, now, percent, margin)
  claim (result.rescued > 0 or result.total_drop > 0)
    == lowers_curve(buildings, before, result.after, margin)

  after = enlarged(before, percent)
  limits = lowest.limits(replacing(buildings, before, after), margin)
  proof no_limit_rises(buildings, now, limits, before, percent, margin)

  var rescued = 0, total_drop = 0, largest_drop = 0
  for i, limit in limits {
    invariant rescued == range_list(0, i).count(j => is_rescued_at(j, now, limits))
    invariant total_drop == range_list(0, i).sum(j => drop_at(j, now, limits))

    // No degree adds more than the plant's range, so nothing overflows.
    invariant 0 <= rescued <= i and 0 <= total_drop <= 90 * i
    invariant every j in 0..i { drop_at(j, now, limits) <= largest_drop }
    invariant if i == 0 {
      largest_drop == 0
    } else {
      any j in 0..i { drop_at(j, now, limits) == largest_drop }
    }

    invariant (rescued > 0 or total_drop > 0) == any j in 0..i { falls_at(j, now, limits) }

    lowered = limit.supply else continue
    if now[i].supply is some(supply) {
      total_drop += supply - lowered
      largest_drop = max(largest_drop, supply - lowered)
    } else {
      rescued += 1
    }
  }

  proof a_fall_lowers_the_curve(buildings, now, limits, before, after, margin)
  Upgrade { id: before.id, before, after, limits, rescued, total_drop, largest_drop }
}

fn replacing(buildings: [Building], before: Building, after: Building) -> List<Building> {
  claim result == with_change(buildings, before, after)

  buildings.map(building => if building == before { after } else { building })
}

// An upgrade never leaves a building cold at a supply that heated them all.
pub proof fn upgrade_chills_nobody(
  buildings: [Building],
  before: Building,
  percent: Percent,
  outdoor: Outdoor,
  supply: Supply,
  margin: Margin,
) {
  require all_get_enough_heat(buildings, outdoor, supply, margin)
  claim all_get_enough_heat(
    with_change(buildings, before, enlarged(before, percent)),
    outdoor,
    supply,
    margin,
  )

  lemmas.bigger_radiators_are_never_worse(
    before,
    enlarged(before, percent),
    outdoor,
    (supply - margin) * 100,
  )
}
