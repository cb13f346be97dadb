// Everything that the operator has entered, as one value that's saved and undone whole.
import json { Json }
import ./building { Building }
import ./curve { Curve }
import ./network { Pipes }
import ./sample
import ./units { Margin }
import ./winter { Winter }

pub data Plan {
  buildings: List<Building>,
  pipes: Pipes,
  margin: Margin = 0,
  winter: Winter,
  curve: Curve,
  // The curve that savings are measured from, if there is one.
  today: Curve?,
} where Set.of(buildings.map(building => building.id)).size == buildings.size

pub Plan is Json

// An id that no building in the plan has.
pub fn Plan.next_id(self) -> Int {
  claim every building in @buildings { building.id != result }

  (@buildings.map(building => building.id).max() else 0) + 1
}

// Replaces the building that has this id, or adds it if there's none.
pub fn Plan.put(edit self, building: Building) {
  claim @buildings.has(building)
  claim every other: Building {
    if other.id != building.id { @buildings.has(other) == (old @buildings).has(other) }
  }

  claim @buildings.all_distinct(it => it.id)
  claim identical(self, Plan { ..old self, buildings: @buildings })

  match @buildings.find_where(other => other.id == building.id) {
    some(at) => @buildings[at] = building
    none => @buildings.push(building)
  }
}

pub fn Plan.remove(edit self, id: Int) {
  claim @buildings == (old @buildings).filter(building => building.id != id)
  claim @today == if @buildings.is_empty() { unless_sample(old @today) } else { old @today }
  claim identical(self, Plan { ..old self, buildings: @buildings, today: @today })

  @buildings.retain(building => building.id != id)
  if @buildings.is_empty() { @replace_buildings([]) }
}

// The sample's curve is made up, so another district's savings mustn't be measured from it.
pub fn Plan.replace_buildings(edit self, take buildings: List<Building>) {
  claim identical(self, Plan { ..old self, buildings, today: unless_sample(old @today) })

  @buildings = buildings
  if @today == sample.as_run { @today = none }
}

spec fn unless_sample(today: Curve?) -> Curve? {
  if today?.points == sample.district.curve.points { none } else { today }
}
