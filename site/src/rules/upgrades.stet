// Ranks radiator upgrades by how far each would lower the lowest workable curve.
import ./building { Building, Kilowatts, max_rating }
import ./lowest { Limit }

// How much bigger an upgrade makes a building's radiators.
pub type Percent = Int where 10 <= it <= 100

pub data Upgrade {
  key id: Int,
  before: Building,
  after: Building,
  // The lowest workable curve once this upgrade, and no other, has been made.
  limits: List<Limit>,
  // The outdoor degrees at which no supply worked before, and one does now.
  rescued: Int,
  // How far the limit falls, added up over the other outdoor degrees, and at the best of them.
  total_drop: Int,
  largest_drop: Int,
}

// The upgrades that lower the curve at all, best first. Making a degree workable counts for more
// than any drop.
pub fn ranked(buildings: [Building], percent: Percent) -> List<Upgrade> {
  claim every i in 1..result.size {
    result[i - 1].rescued > result[i].rescued
      or (result[i - 1].rescued == result[i].rescued
        and result[i - 1].total_drop >= result[i].total_drop)
  }

  limits = lowest.limits(buildings)

  // A building that sets the limit nowhere can't lower it, which saves trying most of them.
  var upgrades = buildings
    .filter(building => limits.any(limit => limit.set_by == building))
    .map(building => try_upgrade(buildings, limits, building, percent))
  upgrades.retain(upgrade => upgrade.rescued > 0 or upgrade.total_drop > 0)
  upgrades.sort_by(upgrade => (-upgrade.rescued, -upgrade.total_drop))
  upgrades
}

pub fn Upgrade.applied_to(self, buildings: [Building]) -> List<Building> {
  replacing(buildings, @after)
}

fn try_upgrade(buildings: [Building], now: [Limit], before: Building, percent: Percent) -> Upgrade {
  after = enlarged(before, percent)
  limits = lowest.limits(replacing(buildings, after))

  var rescued = 0, total_drop = 0, largest_drop = 0
  for i, limit in limits {
    lowered = limit.supply else continue
    if now[i].supply is some(supply) {
      total_drop += supply - lowered
      largest_drop = max(largest_drop, supply - lowered)
    } else {
      rescued += 1
    }
  }

  Upgrade { id: before.id, before, after, limits, rescued, total_drop, largest_drop }
}

fn enlarged(building: Building, percent: Percent) -> Building {
  tenths = building.radiators.units * (100 + percent) / 100
  Building { ..building, radiators: Kilowatts.units(min(tenths, max_rating.units)) }
}

fn replacing(buildings: [Building], changed: Building) -> List<Building> {
  buildings.map(building => if building.id == changed.id { changed } else { building })
}
