// A made-up district to start from. Three of its buildings take turns to set the limit: the school
// has too little flow, the mill has too little radiator, and the care home is kept warmer.
import ./building { Building, Demand, Flow, Name, Rating, Room }
import ./curve { Curve, Point }
import ./network { Pipes }
import ./plan { Plan }

pub const as_run = Curve.straight(115, 70)
  .with_point(Point { outdoor: -13, supply: 105 })
  .with_point(Point { outdoor: -6, supply: 93 })
  .with_point(Point { outdoor: 1, supply: 82 })
  .with_point(Point { outdoor: 8, supply: 74 })

pub const district = Plan {
  buildings: [
    building(1, "Library", 150, 185, 5),
    building(2, "Old School", 420, 560, 5.2, room: 18),
    building(3, "Birch Tower", 880, 1250, 21, room: 21),
    building(4, "Mill Flats", 610, 510, 15),
    building(5, "Town Hall", 300, 330, 7.5),
    building(6, "Care Home", 260, 235, 14, room: 23),
    building(7, "Sports Hall", 340, 360, 9, room: 17),
  ],
  pipes: Pipes { route: 6500, leakage: 0.28 },
  winter: :typical,
  curve: as_run,
  today: as_run,
}

fn building(
  id: Int,
  name: Name,
  demand: Demand,
  radiators: Rating,
  max_flow: Flow,
  room: Room = 20,
) -> Building {
  Building { id, name, demand, radiators, max_flow, room }
}
