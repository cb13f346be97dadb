// Everything that the operator has entered, as one value that's saved and undone whole.
import json { Json }
import ./building { Building }
import ./curve { Curve }
import ./network { Pipes }
import ./winter { Winter }

pub data Plan {
  buildings: List<Building>,
  pipes: Pipes,
  winter: Winter,
  curve: Curve,
  // The curve that savings are measured from.
  today: Curve,
} where Set.of(buildings.map(building => building.id)).size == buildings.size

pub Plan is Json
