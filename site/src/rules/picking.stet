// Which way each job is done, and what the district is like afterward.
import ./acceptance { heats_all }
import ./building { Building, CubicMetersAnHour, Kilowatts }
import ./curve { Curve }
import ./units { Margin }
import ./ways { Offer, Way, is_enlargement, is_kept_warm }
import ./work { Job }

// The ways that the operator has picked, by the building's id.
pub type Picks = Map<Int, Way>

// The shares by which radiators and flow grow add up to no more for `one` than for `other`. Both
// sides are multiplied by the two sizes, so nothing is rounded.
pub spec fn grows_no_more(one: Building, other: Building, before: Building) -> Bool {
  (one.radiators.units - other.radiators.units) * before.max_flow.units
    <= (other.max_flow.units - one.max_flow.units) * before.radiators.units
}

// The way that grows least, or the first of them if they tie.
pub fn suggested(job: Job) -> Offer? {
  claim never panics
  claim match result {
    some(best) => job.offers.has(best)
      and every offer in job.offers { grows_no_more(best.after, offer.after, job.building) }
    none => job.offers.is_empty()
  }

  job.offers.min_by(offer => growth(job.building, offer.after))
}

fn growth(before: Building, after: Building) -> Int {
  (after.radiators - before.radiators).units * before.max_flow.units
    + (after.max_flow - before.max_flow).units * before.radiators.units
}

// A pick gives way to the suggestion only if it can't do the job.
pub fn chosen(job: Job, picks: Picks) -> Offer? {
  claim never panics
  claim match result {
    some(offer) => job.offers.has(offer)
    none => job.offers.is_empty()
  }

  claim if any offer in job.offers { offer.way == picks.get(job.id) } {
    result?.way == picks.get(job.id)
  } else {
    result == suggested(job)
  }

  picked =
    job.offers.first_where(offer => offer.way == picks.get(job.id)) else return suggested(job)
  picked
}

// The buildings once every job has been done, or none if any is beyond help.
pub fn done(buildings: [Building], jobs: [Job], picks: Picks) -> List<Building>? {
  claim never panics
  claim terminates
  claim (result is none) == any job in jobs { job.offers.is_empty() }
  claim if result is some(after) {
    after.size == buildings.size
      and every i, building in buildings { is_done_to(building, after[i], jobs, picks) }
  }

  if jobs.any(job => job.is_beyond_help()) { return none }
  buildings.map(building => after_its_job(building, jobs, picks))
}

// A building that has a job gets the way that's chosen for it, and any other stays as it is.
pub spec fn is_done_to(before: Building, after: Building, jobs: [Job], picks: Picks) -> Bool {
  if any job in jobs { job.building == before } {
    any job in jobs {
      job.building == before and chosen(job, picks)?.after == after
    }
  } else {
    after == before
  }
}

fn after_its_job(building: Building, jobs: [Job], picks: Picks) -> Building {
  proved require every job in jobs { not job.offers.is_empty() }
  claim never panics
  claim is_done_to(building, result, jobs, picks)

  job = jobs.first_where(it => it.building == building) else return building
  (chosen(job, picks) else panic("no job is beyond help")).after
}

// What "Do the work" promises, whatever was picked.
pub proof fn work_warms_all_and_harms_none(
  buildings: [Building],
  curve: Curve,
  margin: Margin,
  picks: Picks,
) {
  spec outcome = done(buildings, work.jobs(buildings, curve, margin), picks)

  claim if outcome is some(after) { heats_all(after, curve, margin) }
  claim if outcome is some(after) {
    after.size == buildings.size and every i, building in buildings {
      is_enlargement(building, after[i])
        and (after[i] == building) == is_kept_warm(building, curve, margin)
    }
  }
}

pub data Added { radiators: Kilowatts = 0, flow: CubicMetersAnHour = 0 }

// What the chosen ways add in all. A building that's beyond help adds nothing.
pub fn added(jobs: [Job], picks: Picks) -> Added {
  claim result.radiators.units
    == jobs.sum(job => ends_as(job, picks).radiators.units - job.building.radiators.units)
  claim result.flow.units
    == jobs.sum(job => ends_as(job, picks).max_flow.units - job.building.max_flow.units)

  var total = Added {}
  for job in jobs {
    offer = chosen(job, picks) else continue
    total.radiators += offer.after.radiators - job.building.radiators
    total.flow += offer.after.max_flow - job.building.max_flow
  }

  total
}

pub spec fn ends_as(job: Job, picks: Picks) -> Building {
  chosen(job, picks)?.after else job.building
}
