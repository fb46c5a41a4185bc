// Works out every way that two drivers can meet on a plan's lane.
part proofs/survey

import ./grid { Point }
import ./passing {
  Bay, Driver, Outcome, can_pass_within, can_pull_aside, give_way, is_right_outcome,
}
import ./plan { Household, Plan, car_length, joins_at }
import ./sight { Sighting, first_sighting, is_first_sighting, is_open }

// `inbound` and `outbound` are positions in the survey's `drivers`.
pub data Meeting { inbound: Size, outbound: Size, seen: Sighting, outcome: Outcome }

// The square where they'd have come nose to nose.
pub fn Meeting.spot(self) -> Size { (@seen.inbound + @seen.outbound) / 2 }

pub type Survey {
  // One for each of the plan's households, in the same order, and then a visitor to the last house.
  pub readonly drivers: List<Driver>,
  pub readonly bays: List<Bay>,
  pub readonly blockers: Set<Point>,
  // One for each outbound driver and timing, with the inbound driver who makes it worst.
  pub readonly meetings: List<Meeting> = [],
  // The worst meeting at each square, as far as the last driveway.
  pub readonly worst_by_spot: List<Meeting> = [],
}
  claim every spot, meeting in @worst_by_spot { meeting.spot() == spot and @meetings.has(meeting) }
  claim every meeting in @meetings {
    meeting.spot() < @worst_by_spot.size
      and meeting.outcome.reverse <= @worst_by_spot[meeting.spot()].outcome.reverse
  }

// The blockers are the plan's hedges and buildings, all of them and nothing else.
pub spec fn are_blockers_of(plan: Plan, blockers: Set<Point>) -> Bool {
  every point: Point {
    blockers.has(point)
      == (plan.obstacles.get(point) == :hedge or plan.obstacles.get(point) == :building)
  }
}

// Each household drives its own vehicle to its own driveway, and a car of 5 m goes to the last one.
pub spec fn are_drivers_of(plan: Plan, drivers: [Driver]) -> Bool {
  count = plan.households.size
  if count == 0 { return drivers.is_empty() }
  drivers.size == count + 1
    and every index, household in plan.households {
      joins_at(plan.lane, household.driveway, drivers[index].home)
        and drivers[index].length == household.vehicle
        and drivers[index].home <= drivers[count].home
    }
    and drivers[count].length == 5
    and any index in 0..count { drivers[index].home == drivers[count].home }
}

pub spec fn are_bays_of(plan: Plan, bays: [Bay]) -> Bool {
  bays.size == plan.turnouts.size and every index, bay in bays {
    plan.lane.get(bay.at) == plan.turnouts[index].square
      and bay.length == plan.turnouts[index].length
  }
}

// Two different drivers both come this far, first see each other here, and give way by the rules.
pub spec fn Survey.can_happen(self, lane: [Point], meeting: Meeting) -> Bool {
  if meeting.inbound >= @drivers.size or meeting.outbound >= @drivers.size { return false }
  (inbound, outbound) = (@drivers[meeting.inbound], @drivers[meeting.outbound])
  meeting.inbound != meeting.outbound
    and inbound.home >= meeting.seen.outbound
    and is_first_sighting(lane, @blockers, outbound.home, meeting.seen)
    and is_right_outcome(inbound, outbound, meeting.seen, @bays, meeting.outcome)
}

// No other driver who's still on the lane would make this meeting worse.
pub spec fn Survey.is_worst_case(self, meeting: Meeting) -> Bool {
  meeting.outbound < @drivers.size and every index, inbound in @drivers {
    if index != meeting.outbound and inbound.home >= meeting.seen.inbound {
      can_pass_within(
        inbound,
        @drivers[meeting.outbound],
        meeting.seen,
        @bays,
        meeting.outcome.reverse,
      )
    }
  }
}

pub spec fn has_meeting(meetings: [Meeting], outbound: Int, timing: Int) -> Bool {
  any meeting in meetings {
    meeting.outbound == outbound and meeting.seen.inbound + meeting.seen.outbound == timing
  }
}

// Whoever is driving out, somebody else comes at least as far up the lane.
spec fn has_company(drivers: [Driver], outbound: Int) -> Bool {
  0 <= outbound < drivers.size
    and any index, driver in drivers { index != outbound and driver.home >= drivers[outbound].home }
}

// It has the worst case for each outbound driver and timing, and nothing that can't happen.
spec fn Survey.is_complete(self, lane: [Point]) -> Bool {
  every meeting in @meetings { @can_happen(lane, meeting) and @is_worst_case(meeting) }
    and every outbound, driver in @drivers {
      every timing in 0..2 * driver.home + 1 { has_meeting(@meetings, outbound, timing) }
    }
}

pub spec fn Survey.is_of(self, plan: Plan) -> Bool {
  are_blockers_of(plan, @blockers)
    and are_drivers_of(plan, @drivers)
    and are_bays_of(plan, @bays)
    and @is_complete(plan.lane)
}

pub fn Survey.new(plan: Plan) -> Survey {
  claim result.is_of(plan)

  survey_of(plan.lane, drivers_of(plan), bays_of(plan), blockers_of(plan))
}

// The meetings depend on nothing else in the plan, such as who pays.
fn survey_of(
  lane: [Point],
  take drivers: List<Driver>,
  take bays: List<Bay>,
  take blockers: Set<Point>,
) -> Survey {
  proved require is_open(lane, blockers)
  proved require every driver in drivers { driver.home < lane.size }
  proved require every outbound, driver in drivers {
    has_company(drivers, outbound) and driver.home <= drivers[drivers.size - 1].home
  }

  claim identical((result.drivers, result.bays, result.blockers), (drivers, bays, blockers))
  claim result.is_complete(lane)

  var survey = Survey { drivers, bays, blockers }
  last_home = survey.drivers.last()?.home else return survey
  indexes = List.filled_by(survey.drivers.size, index => Size(index))
  farthest_first = indexes.sorted_by(index => -survey.drivers[index].home)
  for timing in 0..2 * last_home + 1 {
    invariant every outbound, driver in survey.drivers {
      every done in 0..min(timing, 2 * driver.home + 1) {
        has_meeting(survey.meetings, outbound, done)
      }
    }

    survey.add_meetings(lane, timing, farthest_first)
  }

  survey
}

fn blockers_of(plan: Plan) -> Set<Point> {
  claim are_blockers_of(plan, result)

  var blockers = Set<Point>()
  for point, obstacle in plan.obstacles {
    if obstacle.blocks_view { blockers.add(point) }
  }

  blockers
}

fn drivers_of(plan: Plan) -> List<Driver> {
  claim are_drivers_of(plan, result)

  var drivers = plan.households.map(household => Driver {
    home: plan.home(household),
    length: household.vehicle,
  })

  last_home = drivers.map(driver => driver.home).max() else return drivers
  drivers.push(Driver { home: last_home, length: car_length })
  drivers
}

fn bays_of(plan: Plan) -> List<Bay> {
  claim are_bays_of(plan, result)

  plan.turnouts.map(turnout => Bay { at: plan.position(turnout), length: turnout.length })
}

// A driver who lives nearer the road pulls out later, and may miss a view that the others had.
// Otherwise their first sighting is the same, and needn't be looked for again.
fn Survey.add_meetings(edit self, lane: [Point], timing: Size, farthest_first: [Size]) {
  proved require is_open(lane, @blockers)
  proved require every driver in @drivers { driver.home < lane.size }
  proved require every outbound in farthest_first { has_company(@drivers, outbound) }
  proved require every i in 1..farthest_first.size {
    @drivers[farthest_first[i]].home <= @drivers[farthest_first[i - 1]].home
  }

  proved require every meeting in @meetings { @can_happen(lane, meeting) }
  proved require every meeting in @meetings { @is_worst_case(meeting) }
  proved require timing / 2 <= @worst_by_spot.size
  claim never panics
  claim every meeting in @meetings { @can_happen(lane, meeting) }
  claim every meeting in @meetings { @is_worst_case(meeting) }
  claim (old @meetings).is_prefix_of(@meetings)
  claim every outbound in farthest_first {
    if timing <= 2 * @drivers[outbound].home { has_meeting(@meetings, outbound, timing) }
  }

  var known: Sighting? = none
  for done, outbound in farthest_first {
    invariant if known is some(earlier) {
      done > 0
        and earlier.inbound + earlier.outbound == timing
        and is_first_sighting(lane, @blockers, @drivers[farthest_first[done - 1]].home, earlier)
    }

    start = min(@drivers[outbound].home, timing)
    if 2 * start < timing { break }
    seen = if known is some(earlier) and earlier.outbound <= start {
      earlier
    } else {
      first_sighting(lane, @blockers, timing, start)
    }

    known = seen
    @keep(@meet(outbound, seen))
  }
}

fn Survey.keep(edit self, meeting: Meeting) {
  claim @meetings == old @meetings + [meeting]

  spot = meeting.spot()
  if spot == @worst_by_spot.size {
    @worst_by_spot.push(meeting)
  } else if meeting.outcome.reverse > @worst_by_spot[spot].outcome.reverse {
    @worst_by_spot[spot] = meeting
  }

  @meetings.push(meeting)
}

// Returns the worst that can happen to this outbound driver after this sighting. That's meeting the
// longest vehicle that can't just turn off into its own driveway, since it fits the fewest
// turnouts.
pub fn Survey.meet(self, outbound: Size, seen: Sighting) -> Meeting {
  claim result.outbound == outbound and result.seen == seen
  claim result.inbound < @drivers.size
    and outbound < @drivers.size
    and is_right_outcome(@drivers[result.inbound], @drivers[outbound], seen, @bays, result.outcome)
  claim if has_company(@drivers, outbound) { @is_worst_case(result) }
  claim if has_company(@drivers, outbound) {
    result.inbound != outbound and @drivers[result.inbound].home >= seen.outbound
  }

  var inbound = 0, rank = (false, false, 0)
  for index, driver in @drivers {
    invariant rank == (false, false, 0)
      or (0 <= inbound < index
        and inbound != outbound
        and rank == awkwardness(@drivers[inbound], seen))
    invariant every other in 0..index {
      other == outbound or awkwardness(@drivers[other], seen) <= rank
    }

    if index == outbound { continue }
    its_rank = awkwardness(driver, seen)
    if its_rank > rank { (inbound, rank) = (index, its_rank) }
  }

  outcome = give_way(@drivers[inbound], @drivers[outbound], seen, @bays)

  // Any other driver can either turn off between the two, or use the same place.
  prove every index, driver in @drivers {
    if index != outbound and has_company(@drivers, outbound) and driver.home >= seen.inbound {
      can_pass_within(driver, @drivers[outbound], seen, @bays, outcome.reverse)
    }
  } by {
    prove can_pull_aside(driver, @bays, driver.home)
  }

  Meeting { inbound, outbound, seen, outcome }
}

fn awkwardness(inbound: Driver, seen: Sighting) -> (Bool, Bool, Int) {
  (inbound.home > seen.outbound, inbound.home >= seen.outbound, inbound.length)
}

// Returns none if nobody has to back up anywhere.
pub fn Survey.worst(self) -> Meeting? {
  claim if result is some(worst) { @meetings.has(worst) and worst.outcome.reverse > 0 }
  claim every each in @meetings { each.outcome.reverse <= (result?.outcome.reverse else 0) }

  meeting = try @worst_by_spot.max_by(each => each.outcome.reverse)
  if meeting.outcome.reverse > 0 { meeting } else { none }
}

pub fn Survey.longest_reverse(self) -> Size {
  claim every meeting in @meetings { meeting.outcome.reverse <= result }
  claim result == 0 or any meeting in @meetings { meeting.outcome.reverse == result }

  @worst()?.outcome.reverse else 0
}
