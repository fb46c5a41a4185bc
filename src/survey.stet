// Works out every way that two drivers can meet on a plan's lane.
import ./grid { Point }
import ./passing { Bay, Driver, Outcome, give_way }
import ./plan { Plan, car_length, joins_at }
import ./sight { Sighting, first_sighting }

// `inbound` and `outbound` are positions in the survey's `drivers`.
pub data Meeting { inbound: Size, outbound: Size, seen: Sighting, outcome: Outcome }

// The square where they'd have come nose to nose.
pub fn Meeting.spot(self) -> Size { (@seen.inbound + @seen.outbound) / 2 }

pub type Survey {
  // One for each of the plan's households, in the same order, and then a visitor to the last house.
  pub readonly drivers: List<Driver>,
  pub readonly bays: List<Bay>,
  pub readonly blockers: Set<Point>,
  // One for each outbound driver and timing, with the inbound driver who makes it worst.
  pub readonly meetings: List<Meeting> = [],
  // The worst meeting at each square, as far as the last driveway.
  pub readonly worst_by_spot: List<Meeting> = [],
}

// The blockers are the plan's hedges and buildings, all of them and nothing else.
pub spec fn are_blockers_of(plan: Plan, blockers: Set<Point>) -> Bool {
  every point: Point {
    blockers.has(point)
      == (plan.obstacles.get(point) == :hedge or plan.obstacles.get(point) == :building)
  }
}

// Each household drives its own vehicle to its own driveway, and a car of 5 m goes to the last one.
pub spec fn are_drivers_of(plan: Plan, drivers: [Driver]) -> Bool {
  count = plan.households.size
  if count == 0 { return drivers.is_empty() }
  drivers.size == count + 1
    and every index, household in plan.households {
      joins_at(plan.lane, household.driveway, drivers[index].home)
        and drivers[index].length == household.vehicle
        and drivers[index].home <= drivers[count].home
    }
    and drivers[count].length == 5
    and any index in 0..count { drivers[index].home == drivers[count].home }
}

pub spec fn are_bays_of(plan: Plan, bays: [Bay]) -> Bool {
  bays.size == plan.turnouts.size and every index, bay in bays {
    plan.lane.get(bay.at) == plan.turnouts[index].square
      and bay.length == plan.turnouts[index].length
  }
}

pub fn Survey.new(plan: Plan) -> Survey {
  claim are_blockers_of(plan, result.blockers)
  claim are_drivers_of(plan, result.drivers)
  claim are_bays_of(plan, result.bays)

  var survey = Survey {
    drivers: drivers_of(plan),
    bays: bays_of(plan),
    blockers: blockers_of(plan),
  }

  last_home = survey.drivers.last()?.home else return survey
  indexes = List.filled_by(survey.drivers.size, index => Size(index))
  farthest_first = indexes.sorted_by(index => -survey.drivers[index].home)
  for timing in 0..=2 * last_home { survey.add_meetings(plan.lane, timing, farthest_first) }
  survey
}

fn blockers_of(plan: Plan) -> Set<Point> {
  claim are_blockers_of(plan, result)

  var blockers = Set<Point>()
  for point, obstacle in plan.obstacles {
    if obstacle.blocks_view { blockers.add(point) }
  }

  blockers
}

fn drivers_of(plan: Plan) -> List<Driver> {
  claim are_drivers_of(plan, result)

  var drivers = plan.households.map(household => Driver {
    home: plan.home(household),
    length: household.vehicle,
  })

  last_home = drivers.map(driver => driver.home).max() else return drivers
  drivers.push(Driver { home: last_home, length: car_length })
  drivers
}

fn bays_of(plan: Plan) -> List<Bay> {
  claim are_bays_of(plan, result)

  plan.turnouts.map(turnout => Bay { at: plan.position(turnout), length: turnout.length })
}

// A driver who lives nearer the road pulls out later, and may miss a view that the others had.
// Otherwise their first sighting is the same, and needn't be looked for again.
fn Survey.add_meetings(edit self, lane: [Point], timing: Size, farthest_first: [Size]) {
  var known: Sighting? = none
  for outbound in farthest_first {
    start = min(@drivers[outbound].home, timing)
    if 2 * start < timing { break }
    seen = if known is some(earlier) and earlier.outbound <= start {
      earlier
    } else {
      first_sighting(lane, @blockers, timing, start)
    }

    known = seen

    meeting = @meet(outbound, seen)
    @meetings.push(meeting)
    if meeting.spot() == @worst_by_spot.size {
      @worst_by_spot.push(meeting)
    } else if meeting.outcome.reverse > @worst_by_spot[meeting.spot()].outcome.reverse {
      @worst_by_spot[meeting.spot()] = meeting
    }
  }
}

// Returns the worst that can happen to this outbound driver after this sighting. That's meeting the
// longest vehicle that can't just turn off into its own driveway, since it fits the fewest
// turnouts.
pub fn Survey.meet(self, outbound: Size, seen: Sighting) -> Meeting {
  var inbound = 0, rank = (false, false, 0)
  for index, driver in @drivers {
    if index == outbound { continue }
    its_rank = (driver.home > seen.outbound, driver.home >= seen.outbound, Int(driver.length))
    if its_rank > rank { (inbound, rank) = (index, its_rank) }
  }

  outcome = give_way(@drivers[inbound], @drivers[outbound], seen, @bays)
  Meeting { inbound, outbound, seen, outcome }
}

// Returns none if nobody has to back up anywhere.
pub fn Survey.worst(self) -> Meeting? {
  meeting = try @worst_by_spot.max_by(each => each.outcome.reverse)
  if meeting.outcome.reverse > 0 { meeting } else { none }
}

pub fn Survey.longest_reverse(self) -> Size { @worst()?.outcome.reverse else 0 }
