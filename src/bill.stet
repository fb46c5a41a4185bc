// Prices a plan's turnouts and trims, and says who pays what.
import ./plan { Length, Money, Name, Plan }
import ./shares { Division, Work, divide }

pub type Kind = turnout(Length) | trimming(squares: Size)

pub data Job { kind: Kind, work: Work }

pub data Payer { name: Name, home: Size }

pub data Bill {
  // The nearest to the road is first.
  jobs: List<Job>,
  // The farthest from the road is first, so the odd cents fall on those who use the lane most.
  payers: List<Payer>,
  // It has a share for each of `payers`.
  division: Division,
}

pub fn Bill.new(plan: Plan) -> Bill {
  payers = plan.households
    .map(household => Payer { name: household.name, home: plan.home(household) })
    .sorted_by(payer => -payer.home)
  homes = payers.map(payer => payer.home)

  var jobs = trimming_jobs(plan, homes)
  for turnout in plan.turnouts {
    cents = turnout.quote?.units else plan.prices.turnout_cents(turnout.length)
    jobs.push(Job {
      kind: :turnout(turnout.length),
      work: Work { at: plan.position(turnout), cents },
    })
  }

  jobs.sort_by(job => job.work.at)
  Bill { division: divide(jobs.map(job => job.work), homes), jobs, payers }
}

// A trim is at the nearest square of the lane. All the trims that the same households pass are one
// job, so that its odd cents are only handed out once.
fn trimming_jobs(plan: Plan, homes: [Size]) -> List<Job> {
  var by_payers = Map<Int, List<Size>>()
  for point, obstacle in plan.obstacles {
    if obstacle != :trimmed { continue }
    at = plan.nearest_on_lane(point)
    by_payers.get_or_insert(homes.count(home => home >= at), []).push(at)
  }

  by_payers.map((_, places) => Job {
    kind: :trimming(places.size),
    work: Work {
      at: places.max() else panic("a job has a trim"),
      cents: plan.prices.trim_cents(places.size),
    },
  })
}

pub fn Bill.payer_count(self, job: Job) -> Size {
  @payers.count(payer => payer.home >= job.work.at)
}

// The cost of the work that's beyond the last driveway.
pub fn Bill.unshared(self) -> Int { @jobs.sum(job => job.work.cents) - @division.total }

pub fn dollars(cents: Int) -> Text { "${Money.units(cents).text().with_commas()}" }
