// The network as a whole: what comes back to the plant, and what the pipes lose on the way.
import json { Json }
import ./building { Building }
import ./curve { Curve }
import ./heat
import ./units { Hundredths, Outdoor, Supply, outdoors }
import ./winter { Winter }

pub const ground_temperature = 5

pub type Meters = Int where 1 <= it <= 500_000, "Give a whole number from 1 to 500000."
pub type WattsAMeterDegree = Decimal(2)
pub type Leakage = WattsAMeterDegree where 0.01 <= it <= 5, "Give a loss from 0.01 to 5."

// The route has a supply pipe and a return pipe, and `leakage` is what a meter of either loses for
// each degree that it's warmer than the ground.
pub data Pipes { route: Meters, leakage: Leakage }

pub Pipes is Json

// The water from all the buildings, once it has mixed in the return pipe.
pub data Mixed { flow: Int, returning: Hundredths }

// With no buildings nothing cools the water, so it comes back as it left.
pub fn mix(buildings: [Building], outdoor: Outdoor, supply: Supply) -> Mixed {
  claim result.returning <= supply * 100

  var flow = 0, cooling = 0
  for building in buildings {
    running = heat.solve(building, outdoor, supply)
    flow += running.flow
    cooling += running.flow * (supply * 100 - running.returning)
  }

  Mixed { flow, returning: supply * 100 - if flow == 0 { 0 } else { cooling / flow } }
}

// The network at one outdoor degree, over all the hours that the winter spends there.
pub data Degree { key outdoor: Outdoor, supply: Supply, mixed: Mixed, lost_kw: F64, hours: Int }

pub fn run_winter(
  buildings: [Building],
  curve: Curve,
  pipes: Pipes,
  winter: Winter,
) -> List<Degree> {
  claim every degree in result { degree.mixed.returning <= degree.supply * 100 }

  outdoors.map(outdoor => {
    supply = curve.supply_at(outdoor)
    mixed = mix(buildings, outdoor, supply)
    lost_kw = kilowatts_lost(pipes, supply * 100) + kilowatts_lost(pipes, mixed.returning)
    Degree { outdoor, supply, mixed, lost_kw, hours: winter.hours_at(outdoor) }
  })
}

pub fn megawatt_hours_lost(degrees: [Degree]) -> F64 {
  degrees.sum(degree => degree.lost_kw * F64(degree.hours)) / 1000.0
}

fn kilowatts_lost(pipes: Pipes, water: Hundredths) -> F64 {
  watts_a_degree = F64(pipes.route * pipes.leakage.units) / 100.0
  watts_a_degree * (F64(water) / 100.0 - F64(ground_temperature)) / 1000.0
}
