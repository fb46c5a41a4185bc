// Puts what the program has worked out into sentences.
import ./advice { Advice }
import ./bill { dollars }
import ./grid { Point, meters }
import ./plan { Plan, Turnout }
import ./scheme { Scheme }
import ./score { Score }
import ./survey { Meeting, Survey }

pub fn square(plan: Plan, point: Point) -> Text {
  if point.is_on_road() { return "The public road." }

  // A turnout or a driver may hide the mark on the map.
  mark = if plan.ruled_out.has(point) { " Ruled out." } else { "" }
  if plan.turnout_at(point) is some(turnout) {
    place = meters(plan.position(turnout))
    return "A turnout for vehicles up to {turnout.length} m, {place} from the road. t edits it."
      + mark
  }

  if plan.lane.find(point) is some(at) { return "The lane, {meters(at)} from the road.{mark}" }
  if plan.obstacles.get(point) is some(obstacle) { return "{obstacle.title}." }
  household = plan.household_at(point) else return "Open ground."
  place = meters(plan.home(household))
  "{household.name}'s driveway, {place} from the road. Longest vehicle {household.vehicle} m."
    + if household.is_excused { " Excused." } else { "" }
}

// Says who sees whom, and where.
pub fn sighting(plan: Plan, survey: Survey, meeting: Meeting) -> Text {
  (inbound, outbound) = (opening_name(plan, meeting.inbound), name(plan, meeting.outbound))
  gap = meeting.seen.outbound - meeting.seen.inbound
  "{inbound} (in, {survey.drivers[meeting.inbound].length} m) and "
    + "{outbound} (out, {survey.drivers[meeting.outbound].length} m) first see each other "
    + if gap == 0 { "nose to nose." } else { "{meters(gap)} apart." }
}

// Says who gives way, and where.
pub fn outcome(plan: Plan, survey: Survey, meeting: Meeting) -> Text {
  driver = if meeting.outcome.side == :inbound { meeting.inbound } else { meeting.outbound }
  place: Text = if meeting.outcome.place == 0 {
    "the road"
  } else if meeting.outcome.place == survey.drivers[driver].home {
    "the driveway"
  } else {
    "the turnout at {meters(meeting.outcome.place)}"
  }

  if meeting.outcome.reverse == 0 {
    return "{opening_name(plan, driver)} pulls aside at {place}, and nobody backs up."
  }

  "{opening_name(plan, driver)} backs up {meters(meeting.outcome.reverse)} to {place}."
}

pub fn advice(plan: Plan, suggested: Advice) -> Text {
  proved require suggested.fits(plan.lane)

  work = match suggested.change {
    :turnout(turnout) => turnout_work(plan, turnout, plan.position(turnout))
    :trim(squares) =>
      "Trim {meters(squares.size)} of hedge near {meters(plan.nearest_on_lane(squares[0]))}"
  }

  "{work}, for {dollars(suggested.cents)}."
}

fn turnout_work(plan: Plan, turnout: Turnout, at: Size) -> Text {
  if plan.turnout_at(turnout.square) is none {
    "Add a {turnout.length} m turnout at {meters(at)}"
  } else {
    "Lengthen the turnout at {meters(at)} to {turnout.length} m"
  }
}

pub fn scheme(proposed: Scheme) -> Text {
  turnouts = proposed.additions.size.with_noun("turnout", "turnouts")
  "Scheme: {turnouts} for {dollars(proposed.cents)}. "
    + "The longest reverse falls to {meters(proposed.longest_reverse)}."
}

// Returns none if the goal is met, or was left blank.
pub fn missed_goal(proposed: Scheme) -> Text? {
  goal = try proposed.request.goal
  if proposed.longest_reverse <= proposed.request.allowed_reverse() { return none }
  "That misses the goal of {goal.with_commas()} m."
}

// Returns none if all of an offer would be paid for.
pub fn excused_only_cost(cents: Int) -> Text? {
  if cents == 0 { return none }
  "Nobody would pay for {dollars(cents)} of this: only the excused pass it."
}

// Says what the scheme would build on this square, or else what's there.
pub fn scheme_square(plan: Plan, proposed: Scheme, point: Point) -> Text {
  addition = proposed.additions.first_where(each => each.turnout.square == point)
    else return square(plan, point)
  "{turnout_work(plan, addition.turnout, addition.at)}, for {dollars(addition.cents)}."
}

pub fn benefit(survey: Survey, suggested: Advice) -> Text {
  (before, after) = (Score.of_survey(survey), suggested.score)
  if after.longest == 0 { return "Nobody would have to back up." }
  percent = 100 * (before.total - after.total) / before.total
  overall: Text = if percent == 0 { "a little less reversing" } else { "{percent}% less reversing" }
  longest = if after.longest < before.longest { "falls to" } else { "stays at" }
  "The longest reverse {longest} {meters(after.longest)}, with {overall} in all."
}

fn name(plan: Plan, driver: Size) -> Text { plan.households.get(driver)?.name else "a visitor" }

// For the start of a sentence, or after a colon. A household's name stays as it's written.
fn opening_name(plan: Plan, driver: Size) -> Text {
  plan.households.get(driver)?.name else "A visitor"
}
