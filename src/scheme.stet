// Plans all the turnouts at once, for a goal or a budget.
import ./advice { may_build_on, priced_turnout }
import ./bill { Bill }
import ./cover { Cover, Stretch, cheapest_cover }
import ./grid { meters_per_square }
import ./plan { Plan, Price, Turnout }
import ./survey { Meeting, Survey }

// The longest reverse to allow, in meters.
pub type Goal = Int where 0 <= it <= 10_000

// Either may be left blank.
pub data Request { goal: Goal? = none, budget: Price? = none }

// The longest reverse that meets the goal, in squares.
pub fn Request.allowed_reverse(self) -> Size { (@goal else 0) / meters_per_square }

// A turnout that's new or lengthened, `at` squares from the road, and what that adds to the cost.
pub data Addition { at: Size, turnout: Turnout, cents: Size }

pub type Scheme {
  pub readonly request: Request,
  // The nearest to the road is first.
  pub readonly additions: List<Addition>,
  pub readonly cents: Size,
  // These are as they'll be if it's taken.
  pub readonly longest_reverse: Size,
  pub readonly plan: Plan,
  pub readonly bill: Bill,
}

// Returns none if the goal is already met, or if nothing within the budget would shorten the
// longest reverse.
pub fn propose(plan: Plan, survey: Survey, request: Request) -> Scheme? {
  offers = List.filled_by(plan.lane.size, at => offer_at(plan, survey, at))
  (cover, longest_reverse) = try choose(survey, offers.map(offer => offer?.cents), request)
  additions = cover.places.map(at => offers[at] else panic("only an offer has a price"))

  var after = copy plan
  for addition in additions {
    after.put_turnout(addition.turnout) catch _ { panic("an offer is on the lane") }
  }

  Scheme {
    request,
    additions,
    cents: cover.cents,
    longest_reverse,
    bill: Bill.new(after),
    plan: after,
  }
}

// Returns what a scheme may build on this square, which is long enough for everyone who passes it.
fn offer_at(plan: Plan, survey: Survey, at: Size) -> Addition? {
  square = plan.lane[at]
  if square.is_on_road() or not may_build_on(plan, square) { return none }
  passers = survey.drivers.filter(driver => driver.home >= at)
  (turnout, cents) = try priced_turnout(plan, square, try passers.map(each => each.length).max())
  Addition { at, turnout, cents }
}

// Returns the places for the best scheme, and the longest reverse that they leave.
fn choose(survey: Survey, prices: [Size?], request: Request) -> (Cover, Size)? {
  (now, goal) = (survey.longest_reverse(), request.allowed_reverse())
  if now <= goal { return none }

  // It spends no more than meeting the goal takes, and gets the shortest reverse for that money.
  budget = request.budget?.units
  to_spend =
    cheapest_for(goal, survey.meetings, prices, budget).map(cover => cover.cents) else budget

  // A shorter reverse never costs less, so the range can be halved.
  var shortest: Size = 0, longest = now, best = Cover {}
  while shortest < longest {
    limit = (shortest + longest) / 2
    if cheapest_for(limit, survey.meetings, prices, to_spend) is some(cover) {
      (longest, best) = (limit, cover)
    } else {
      shortest = limit + 1
    }
  }

  if longest == now { none } else { (best, longest) }
}

// Returns the cheapest way to get every reverse down to `limit`, unless that's over the budget.
fn cheapest_for(limit: Size, meetings: [Meeting], prices: [Size?], budget: Int?) -> Cover? {
  // A scheme's turnout fits whoever passes it, so any that either driver can back up to will do.
  stretches = meetings.filter(meeting => meeting.outcome.reverse > limit).map(meeting => Stretch {
    first: meeting.seen.inbound - limit,
    last: meeting.seen.outbound + limit,
  })

  cover = try cheapest_cover(stretches, prices)
  if budget is some(most) and cover.cents > most { none } else { cover }
}
