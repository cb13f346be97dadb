// The network as a whole: what comes back to the plant, and what the pipes lose on the way.
import json { Json }
import ./building { Building }
import ./curve { Curve }
import ./heat { Running }
import ./units { Hundredths, Margin, Outdoor, Supply, arriving, outdoors }
import ./winter { Winter }

pub const ground_temperature = 5

pub type Meters = Int where 1 <= it <= 500_000
pub type WattsAMeterDegree = Decimal(2)
pub type Leakage = WattsAMeterDegree where 0.01 <= it <= 5

// The route has a supply pipe and a return pipe, and `leakage` is what a meter of either loses for
// each degree that it's warmer than the ground.
pub data Pipes { route: Meters, leakage: Leakage }

pub Pipes is Json

// The water from all the buildings, once it has mixed in the return pipe.
pub data Mixed { flow: Int, returning: Hundredths }

// With no buildings to cool it, the water comes back as it arrived.
pub fn mix(buildings: [Building], outdoor: Outdoor, supply: Supply, margin: Margin) -> Mixed {
  spec reaching = (supply - margin) * 100
  spec runs = buildings.map(building => heat.solve(building, outdoor, supply, margin))

  // Every building's water counts, warm or cold, in proportion to its flow. The mean is rounded up.
  claim result.flow == total_flow(runs)
  claim result.returning
    == if runs.is_empty() { reaching } else { total_warmth(runs).ceil_div(result.flow) }

  // Mixing neither heats the water nor cools it.
  claim result.returning <= reaching
  claim runs.is_empty() or any run in runs { run.returning >= result.returning }
  claim runs.is_empty() or any run in runs { run.returning <= result.returning }

  water = arriving(supply, margin)
  var flow = 0, cooling = 0
  for at, building in buildings {
    invariant cooling == flow * water - total_warmth(runs[..at]) >= 0

    running = heat.solve(building, outdoor, supply, margin)
    flow += running.flow
    cooling += running.flow * (water - running.returning)
  }

  returning = water - if flow == 0 { 0 } else { cooling / flow }

  proof mean_is_within_the_returns(runs, returning)
  proof mean_is_within_the_returns(runs, returning - 1)
  Mixed { flow, returning }
}

pub spec fn total_flow(runs: [Running]) -> Int { runs.sum(run => run.flow) }

pub spec fn total_warmth(runs: [Running]) -> Int { runs.sum(run => run.flow * run.returning) }

// If every return is on one side of `level`, so is their mean.
proof fn mean_is_within_the_returns(runs: [Running], level: Int) {
  claim if every run in runs { run.returning <= level } {
    total_warmth(runs) <= total_flow(runs) * level
  }

  claim if every run in runs { run.returning > level } {
    total_warmth(runs) >= total_flow(runs) * (level + 1)
  }

  if not runs.is_empty() { mean_is_within_the_returns(runs[..runs.size - 1], level) }
}

// The network at one outdoor degree, over all the hours that the winter spends there.
pub data Degree { key outdoor: Outdoor, supply: Supply, mixed: Mixed, lost_kw: F64, hours: Int }

pub fn run_winter(
  buildings: [Building],
  curve: Curve,
  margin: Margin,
  pipes: Pipes,
  winter: Winter,
) -> List<Degree> {
  claim every degree in result { degree.mixed.returning <= (degree.supply - margin) * 100 }
  claim result.size == 36 and every i, degree in result {
    degree.outdoor == i - 20
      and degree.supply == curve.supply_at(degree.outdoor)
      and degree.mixed == mix(buildings, degree.outdoor, degree.supply, margin)
      and identical(degree.lost_kw, kilowatts_lost(pipes, degree.supply, degree.mixed.returning))
      and degree.hours == winter.hours_at(degree.outdoor)
  }

  outdoors.map(outdoor => {
    supply = curve.supply_at(outdoor)
    mixed = mix(buildings, outdoor, supply, margin)
    lost_kw = kilowatts_lost(pipes, supply, mixed.returning)
    Degree { outdoor, supply, mixed, lost_kw, hours: winter.hours_at(outdoor) }
  })
}

pub fn megawatt_hours_lost(degrees: [Degree]) -> F64 {
  degrees.sum(degree => degree.lost_kw * F64(degree.hours)) / 1000.0
}

// What the supply pipe and the return pipe lose together. The first is counted as hot as it was
// sent.
pub fn kilowatts_lost(pipes: Pipes, supply: Supply, returning: Hundredths) -> F64 {
  // With the ground at 5 °C, the exact loss is a whole number of ten-thousandths of a watt.
  spec exact = pipes.route * pipes.leakage.units * ((supply - 5) * 100 + (returning - 500))
  claim (result * 1e7 - F64(exact)).abs() <= 1.0

  above_ground = supply * 100 + returning - 2 * ground_temperature * 100
  F64(pipes.route * pipes.leakage.units * above_ground) / 1e7
}
