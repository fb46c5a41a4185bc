// Prices a plan's turnouts and trims, and says who pays what. Each cent is in one of three costs:
// - `shared_cost`, for work that some paying household passes. It's the total of the shares.
// - `excused_only_cost`, for work that only excused households pass.
// - `unpassed_cost`, for work that's beyond every driveway.
// The first two make up `passed_cost`. The screen calls the last two unshared.
part proofs/bill

import ./plan { Household, Length, Money, Name, Plan, joins_at }
import ./shares { Division, Home, Work, divide, stands_for }

pub type Kind = turnout(Length) | trimming(squares: Size)

pub data Job { kind: Kind, work: Work }

pub data HouseholdLine { name: Name, home: Home }

pub data Bill {
  // The nearest to the road is first.
  jobs: List<Job>,
  // Every household, excused or not. The farthest from the road is first, so the odd cents fall on
  // those who use the lane most.
  households: List<HouseholdLine>,
  // It has a share for each of `households`.
  division: Division,
}

// Each square that's trimmed, at the going price.
spec fn trims_in(plan: Plan) -> [Work] {
  plan.obstacles.entry_list()
    .filter(entry => entry.value == :trimmed)
    .map(entry => Work { at: plan.trim_place(entry.key), cents: plan.prices.trim_per_square.units })
}

pub spec fn turnouts_in(plan: Plan) -> [Work] {
  plan.turnouts.map(turnout => Work {
    at: plan.lane.find(turnout.square) else 0,
    cents: if turnout.quote is some(quote) {
      quote.units
    } else {
      plan.prices.turnout_per_meter.units * turnout.length
    },
  })
}

// All the work that's drawn, before any of it is grouped into jobs.
pub spec fn work_in(plan: Plan) -> [Work] { trims_in(plan) + turnouts_in(plan) }

spec fn household_lines_in(plan: Plan) -> [HouseholdLine] {
  plan.households.map(household => HouseholdLine {
    name: household.name,
    home: Home {
      at: plan.lane.find_where(square => square.is_beside(household.driveway)) else 0,
      is_excused: household.is_excused,
    },
  })
}

// Every household is on the bill once, with a fair share of the work that's drawn.
pub spec fn Bill.is_of(self, plan: Plan) -> Bool {
  is_permutation(@households, household_lines_in(plan))
    and @division.is_fair(work_in(plan), @households.map(line => line.home))
    and @jobs.sum(job => job.work.cents) == work_in(plan).sum(work => work.cents)
    and shares.unpassed_cost(@jobs.map(job => job.work), @households.map(line => line.home))
      == shares.unpassed_cost(work_in(plan), @households.map(line => line.home))
}

pub fn Bill.new(plan: Plan) -> Bill {
  claim result.is_of(plan)

  households = household_lines_of(plan).sorted_by(line => -line.home.at)
  homes = households.map(line => line.home)
  trimming = trimming_jobs(trims_of(plan), homes)
  spec grouped = trimming.map(job => job.work)
  var jobs = trimming + turnout_jobs(plan)
  spec unsorted = jobs
  prove unsorted.map(job => job.work) == grouped + turnouts_in(plan)

  jobs.sort_by(job => job.work.at)
  works = jobs.map(job => job.work)
  division = divide(works, homes)
  proof shares.stays_fair(division, works, grouped, trims_in(plan), turnouts_in(plan), homes)
  Bill { division, jobs, households }
}

fn household_lines_of(plan: Plan) -> List<HouseholdLine> {
  claim result == household_lines_in(plan)

  plan.households.map(household => HouseholdLine {
    name: household.name,
    home: Home { at: plan.home(household), is_excused: household.is_excused },
  })
}

fn turnout_jobs(plan: Plan) -> List<Job> {
  claim result.map(job => job.work) == turnouts_in(plan)

  plan.turnouts.map(turnout => Job {
    kind: :turnout(turnout.length),
    work: Work {
      at: plan.position(turnout),
      cents: turnout.quote?.units else plan.prices.turnout_cents(turnout.length),
    },
  })
}

fn trims_of(plan: Plan) -> List<Work> {
  claim result == trims_in(plan)

  var trims = List<Work>()
  for point, obstacle in plan.obstacles {
    if obstacle != :trimmed { continue }
    trims.push(Work { at: plan.trim_place(point), cents: plan.prices.trim_cents(1) })
  }

  trims
}

// All the trims that the same households pass are one job, so that its odd cents are only handed
// out once. Excusing a household doesn't join two jobs, since it still passes one of them.
fn trimming_jobs(trims: [Work], homes: [Home]) -> List<Job> {
  claim stands_for(result.map(job => job.work), trims, homes)

  groups = trims.group_by(trim => homes.count(home => home.at >= trim.at))
  jobs = groups.map((_, group) => Job {
    kind: :trimming(group.size),
    work: Work {
      at: group.map(trim => trim.at).max() else panic("a job has a trim"),
      cents: group.sum(trim => trim.cents),
    },
  })

  spec counts = groups.keys()
  prove every i, job in jobs {
    stands_for([job.work], shares.group_of(trims, homes, counts[i]), homes)
  } by {
    prove groups.entry_list()[i].value == shares.group_of(trims, homes, counts[i])
    shares.merging_is_fair(job.work, shares.group_of(trims, homes, counts[i]), homes)
  }

  proof shares.grouping_is_fair(jobs.map(job => job.work), counts, trims, homes)
  jobs
}

// How many households pay for this job, which are those that pass it and aren't excused.
pub fn Bill.payer_count(self, job: Job) -> Size {
  @households.count(line => line.home.pays_for(job.work))
}

// The cost of the work that somebody passes, whoever is excused.
pub fn Bill.passed_cost(self) -> Int { @jobs.sum(job => job.work.cents) - @unpassed_cost() }

// The cost of the work that nobody passes, since it's beyond the last driveway.
pub fn Bill.unpassed_cost(self) -> Int {
  claim result
    == shares.unpassed_cost(@jobs.map(job => job.work), @households.map(line => line.home))

  @jobs
    .filter(job => @households.all(line => line.home.at < job.work.at))
    .sum(job => job.work.cents)
}

// The cost of the work that only excused households pass. It's beyond every other driveway, so the
// neighbors can't be billed for it.
pub fn Bill.excused_only_cost(self) -> Int { @passed_cost() - @division.total }

pub fn dollars(cents: Int) -> Text { "${Money.units(cents).text().with_commas()}" }
