// Lists the work that a curve needs: a job for each building that it leaves cold.
import ./acceptance { are_warm_at }
import ./building { Building, largest_flow, largest_rating }
import ./curve { Curve }
import ./heat
import ./laws
import ./lemmas
import ./units { Margin, Outdoor, outdoors }
import ./ways { Offer, Way, is_kept_warm, is_least, is_useless }

pub data Job {
  key id: Int,
  building: Building,
  // The most whole degrees that the curve would have to rise for it, at any one outdoor degree.
  degrees_short: Int,
  // The ways that can keep it warm, in their usual order.
  offers: List<Offer>,
  // The outdoor degrees at which even both limits leave it cold, coldest first.
  hopeless: List<Outdoor>,
}

pub fn Job.is_beyond_help(self) -> Bool { @offers.is_empty() }

// The curve would keep the building warm if all of it rose this far, even past the plant's range.
pub spec fn is_warm_after_rise(
  building: Building,
  curve: Curve,
  margin: Margin,
  rise: Int,
) -> Bool {
  every outdoor: Outdoor {
    laws.gets_enough_heat(building, outdoor, (curve.supply_at(outdoor) + rise - margin) * 100)
  }
}

// All that the job says of its building is true.
pub spec fn is_right(job: Job, curve: Curve, margin: Margin) -> Bool {
  building = job.building
  largest = Building { ..building, radiators: 20_000, max_flow: 500 }
  job.id == building.id
    and job.degrees_short >= 1
    and is_warm_after_rise(building, curve, margin, job.degrees_short)
    and not is_warm_after_rise(building, curve, margin, job.degrees_short - 1)
    and (every offer in job.offers { is_least(offer, building, curve, margin) })
    and (every way: Way {
      (any offer in job.offers { offer.way == way }) or is_useless(way, building, curve, margin)
    })
    and job.offers.is_empty() == not job.hopeless.is_empty()
    and every outdoor: Outdoor {
      job.hopeless.has(outdoor)
        == not laws.gets_enough_heat(largest, outdoor, (curve.supply_at(outdoor) - margin) * 100)
    }
}

// There's a job for each building that's cold, and for no other.
pub spec fn are_jobs_of(found: [Job], buildings: [Building], curve: Curve, margin: Margin) -> Bool {
  (every job in found {
    buildings.has(job.building)
      and not is_kept_warm(job.building, curve, margin)
      and is_right(job, curve, margin)
  })
    and every building in buildings {
      is_kept_warm(building, curve, margin) or any job in found { job.building == building }
    }
}

// Those beyond help come first, and within each group the most degrees short. Ties keep their
// order.
pub fn jobs(buildings: [Building], curve: Curve, margin: Margin) -> List<Job> {
  claim never panics
  claim terminates
  claim are_jobs_of(result, buildings, curve, margin)
  claim if buildings.all_distinct(building => building.id) { result.all_distinct(job => job.id) }
  claim every i in 1..result.size {
    if result[i - 1].is_beyond_help() == result[i].is_beyond_help() {
      result[i - 1].degrees_short >= result[i].degrees_short
    } else {
      result[i - 1].is_beyond_help()
    }
  }

  var found = List<Job>()
  for at, building in buildings {
    invariant are_jobs_of(found, buildings[..at], curve, margin)

    if not ways.is_warm(building, curve, margin) { found.push(job_for(building, curve, margin)) }
  }

  found.sort_by(job => (not job.is_beyond_help(), -job.degrees_short))
  found
}

fn job_for(building: Building, curve: Curve, margin: Margin) -> Job {
  proved require not is_kept_warm(building, curve, margin)
  claim never panics
  claim terminates
  claim result.building == building and is_right(result, curve, margin)

  largest = Building { ..building, radiators: largest_rating, max_flow: largest_flow }
  offers = Way.all.filter_map(way => ways.least(building, way, curve, margin))
  hopeless = cold_degrees(largest, curve, margin)

  // Both limits do whatever any way can, and enough steps of both reach them.
  prove every offer in offers { is_kept_warm(largest, curve, margin) } by {
    ways.enlarging_keeps_warm(offer.after, largest, curve, margin)
  }

  prove ways.grown(building, :both, ways.max_steps) == largest
  prove offers.is_empty() == not is_kept_warm(largest, curve, margin)

  Job {
    id: building.id,
    building,
    degrees_short: degrees_short(building, curve, margin),
    offers,
    hopeless,
  }
}

fn cold_degrees(building: Building, curve: Curve, margin: Margin) -> List<Outdoor> {
  claim never panics
  claim result.is_empty() == is_kept_warm(building, curve, margin)
  claim every outdoor: Outdoor {
    result.has(outdoor)
      == not laws.gets_enough_heat(building, outdoor, (curve.supply_at(outdoor) - margin) * 100)
  }

  proof lemmas.every_degree_is_checked()
  outdoors.filter(it => not are_warm_at(it, [building], curve, margin))
}

fn degrees_short(building: Building, curve: Curve, margin: Margin) -> Int {
  proved require not is_kept_warm(building, curve, margin)
  claim never panics
  claim terminates
  claim result >= 1 and is_warm_after_rise(building, curve, margin, result)
  claim not is_warm_after_rise(building, curve, margin, result - 1)

  proof lemmas.every_degree_is_checked()
  worst =
    outdoors.max_by(it => short_at(it, building, curve, margin)) else panic("there are 36 degrees")
  most = short_at(worst, building, curve, margin)
  prove every outdoor: Outdoor {
    laws.gets_enough_heat(building, outdoor, (curve.supply_at(outdoor) + most - margin) * 100)
  } by {
    prove outdoors.has(outdoor)
    prove short_at(outdoor, building, curve, margin) <= most
  }

  most
}

// This is 0 or less where the building is warm.
fn short_at(outdoor: Outdoor, building: Building, curve: Curve, margin: Margin) -> Int {
  claim never panics
  claim -200 <= result <= 500_000
  claim every rise in 0..=500_000 {
    laws.gets_enough_heat(building, outdoor, (curve.supply_at(outdoor) + rise - margin) * 100)
      == (rise >= result)
  } by {
    lemmas.hotter_is_never_worse(
      building,
      outdoor,
      (curve.supply_at(outdoor) + rise - margin) * 100,
    )
  }

  heat.supply_to_send(building, outdoor, margin).ceil_div(100) - curve.supply_at(outdoor)
}
