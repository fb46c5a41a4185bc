// Plans all the turnouts at once, for a goal or a budget.
part proofs/scheme

import ./advice { is_priced_at, may_build_on, priced_turnout }
import ./bill { Bill, turnouts_in }
import ./cover { Cover, Stretch, are_sites, cheapest_cover, cost_of, has_place_in, is_cover }
import ./grid { Point, meters_per_square }
import ./passing { Driver, can_pass_within, can_pull_aside }
import ./plan { Plan, Price, Turnout }
import ./sight { is_clear }
import ./survey { Meeting, Survey, are_bays_of, has_meeting, none_is_longer }

// The longest reverse to allow, in meters.
pub type Goal = Int where 0 <= it <= 10_000

// Either may be left blank.
pub data Request { goal: Goal? = none, budget: Price? = none }

// The longest reverse that meets the goal, in squares.
pub fn Request.allowed_reverse(self) -> Size {
  claim 5 * result <= (@goal else 0) < 5 * (result + 1)

  (@goal else 0) / meters_per_square
}

// A turnout that's new or lengthened, `at` squares from the road, and what that adds to the cost.
pub data Addition { at: Size, turnout: Turnout, cents: Size }

pub type Scheme {
  pub readonly request: Request,
  // The nearest to the road is first.
  pub readonly additions: List<Addition>,
  pub readonly cents: Size,
  // These are as they'll be if it's taken.
  pub readonly longest_reverse: Size,
  pub readonly plan: Plan,
  pub readonly bill: Bill,
}
  claim not @additions.is_empty() and @cents == @additions.sum(addition => addition.cents)
  claim is_within_budget(@cents, @request.budget?.units)
  claim @bill == Bill.new(@plan)
  claim every survey: Survey {
    if survey.is_of(@plan) { survey.longest_reverse() == @longest_reverse }
  }

// It's on a square of the lane that isn't ruled out, at the going price.
pub spec fn Addition.is_allowed(self, plan: Plan) -> Bool {
  plan.lane.get(@at) == @turnout.square
    and not plan.ruled_out.has(@turnout.square)
    and is_priced_at(plan, @turnout, @cents)
}

pub spec fn differs_only_in_turnouts(plan: Plan, other: Plan) -> Bool {
  identical(
    (plan.lane, plan.obstacles, plan.households, plan.ruled_out, plan.prices),
    (other.lane, other.obstacles, other.households, other.ruled_out, other.prices),
  )
}

// `after` has the additions, and the plan's turnouts on all other squares, and nothing else is
// different.
pub spec fn is_built(after: Plan, plan: Plan, additions: [Addition]) -> Bool {
  differs_only_in_turnouts(plan, after)
    and every addition in additions { after.turnouts.has(addition.turnout) }
    and every turnout in plan.turnouts {
      after.turnouts.has(turnout)
        or any addition in additions { addition.turnout.square == turnout.square }
    }
    and every turnout in after.turnouts {
      plan.turnouts.has(turnout) or any addition in additions { addition.turnout == turnout }
    }
}

// All of a plan's turnouts, as the bill prices them.
pub spec fn turnouts_cost(plan: Plan) -> Int { turnouts_in(plan).sum(work => work.cents) }

pub spec fn Scheme.is_for(self, plan: Plan) -> Bool {
  is_built(@plan, plan, @additions)
    and every addition in @additions { addition.is_allowed(plan) }
    and turnouts_cost(@plan) == turnouts_cost(plan) + @cents
}

spec fn is_within_budget(cents: Int, budget: Int?) -> Bool {
  if budget is some(most) { cents <= most } else { true }
}

// A choice that costs `cents` and leaves `longest` is as good as the other one. It meets the goal
// if that does, or else comes as close, and it only costs more if it's closer.
spec fn is_as_good(
  cents: Int,
  longest: Int,
  other_cents: Int,
  other_longest: Int,
  goal: Int,
) -> Bool {
  longest <= max(other_longest, goal)
    and (cents <= other_cents or other_longest > max(longest, goal))
}

// Any turnouts that `after` has added or changed are at these places.
spec fn builds_only_at(after: Plan, plan: Plan, places: [Size]) -> Bool {
  differs_only_in_turnouts(plan, after) and every turnout in after.turnouts {
    plan.turnouts.has(turnout) or any at in places { plan.lane.get(at) == turnout.square }
  }
}

// Take any other places that have a candidate and are within the budget, and survey the plan with
// turnouts there. If that's any better than `now`, there's a scheme, and it's as good.
spec fn beats_all(found: Scheme?, plan: Plan, now: Int, prices: [Size?], request: Request) -> Bool {
  every places: [Size] {
    every other: Plan {
      every later: Survey {
        if are_sites(places, prices)
            and is_within_budget(cost_of(places, prices), request.budget?.units)
            and builds_only_at(other, plan, places)
            and later.is_of(other)
            and later.longest_reverse() < now {
          found is some(scheme)
            and is_as_good(
              scheme.cents,
              scheme.longest_reverse,
              cost_of(places, prices),
              later.longest_reverse(),
              request.allowed_reverse(),
            )
        }
      }
    }
  }
}

// Returns none if the goal is already met, or if nothing within the budget would shorten the
// longest reverse.
pub fn propose(plan: Plan, survey: Survey, request: Request) -> Scheme? {
  proved require survey.is_of(plan)
  claim if result is some(scheme) { scheme.is_for(plan) and scheme.request == request }
  claim if survey.longest_reverse() <= request.allowed_reverse() {
    result is none
  } else {
    beats_all(
      result,
      plan,
      survey.longest_reverse(),
      candidates_on(plan, survey).map(candidate => candidate?.cents),
      request,
    )
  }

  candidates = candidates_on(plan, survey)
  prove every places: [Size] {
    every other: Plan {
      every later: Survey {
        if later.is_of(other) and builds_only_at(other, plan, places) {
          serves(places, survey.meetings, later.longest_reverse())
        }
      }
    }
  } by {
    leaves_no_less(plan, survey, other, later, places)
  }

  (cover, longest_reverse) =
    try choose(survey, candidates.map(candidate => candidate?.cents), request)
  additions = cover.places.map(at => candidates[at] else panic("only a candidate has a price"))

  prove additions.sum(addition => addition.cents) == cover.cents

  after = with_additions(plan, additions)
  prove every later: Survey {
    if later.is_of(after) { later.longest_reverse() == longest_reverse }
  } by {
    leaves_no_more(plan, survey, after, later, additions, cover.places, longest_reverse)
    leaves_no_less(plan, survey, after, later, cover.places)
  }

  Scheme {
    request,
    additions,
    cents: cover.cents,
    longest_reverse,
    bill: Bill.new(after),
    plan: after,
  }
}

fn with_additions(plan: Plan, additions: [Addition]) -> Plan {
  proved require additions.all_distinct(addition => addition.turnout.square)
  proved require every addition in additions { addition.is_allowed(plan) }
  claim is_built(result, plan, additions)
  claim turnouts_cost(result) == turnouts_cost(plan) + additions.sum(addition => addition.cents)

  var after = copy plan
  for done, addition in additions {
    invariant is_built(after, plan, additions[..done])

    // Each addition so far has raised the cost by just its own price.
    invariant turnouts_cost(after)
      == turnouts_cost(plan) + additions[..done].sum(each => each.cents)

    spec before = after
    after.put_turnout(addition.turnout) catch _ { panic("a candidate is on the lane") }
    proof keeps_its_price(plan, before, additions[..done], addition)
    proof adds_its_price(before, after, addition)
  }

  after
}

fn candidates_on(plan: Plan, survey: Survey) -> List<Addition?> {
  List.filled_by(plan.lane.size, at => candidate_at(plan, survey, at))
}

// Returns what a scheme may build on this square, which is long enough for everyone who passes it.
fn candidate_at(plan: Plan, survey: Survey, at: Size) -> Addition? {
  claim if result is some(candidate) {
    candidate.at == at and candidate.is_allowed(plan) and candidate.fits_passers(survey.drivers)
  }

  square = plan.lane[at]
  if square.is_on_road() or not may_build_on(plan, square) { return none }
  passers = survey.drivers.filter(driver => driver.home >= at)
  (turnout, cents) = try priced_turnout(plan, square, try passers.map(each => each.length).max())
  Addition { at, turnout, cents }
}

// Returns the places for the best scheme, and the longest reverse that they leave.
fn choose(survey: Survey, prices: [Size?], request: Request) -> (Cover, Size)? {
  claim if result is some((cover, longest)) {
    are_sites(cover.places, prices)
      and cover.cents == cost_of(cover.places, prices)
      and is_within_budget(cover.cents, request.budget?.units)
      and longest < survey.longest_reverse()
      and serves(cover.places, survey.meetings, longest)
      and every limit in 0..longest { not serves(cover.places, survey.meetings, limit) }
  }

  claim every other: [Size] {
    every limit in 0..survey.longest_reverse() {
      if are_sites(other, prices)
          and serves(other, survey.meetings, limit)
          and is_within_budget(cost_of(other, prices), request.budget?.units)
          and request.allowed_reverse() < survey.longest_reverse() {
        result is some((cover, longest))
          and is_as_good(
            cover.cents,
            longest,
            cost_of(other, prices),
            limit,
            request.allowed_reverse(),
          )
      }
    }
  }

  (now, goal) = (survey.longest_reverse(), request.allowed_reverse())
  if now <= goal { return none }

  // It spends no more than meeting the goal takes, and gets the shortest reverse for that money.
  budget = request.budget?.units
  to_spend =
    cheapest_for(goal, survey.meetings, prices, budget).map(cover => cover.cents) else budget

  // A shorter reverse never costs less, so the range can be halved.
  var shortest: Size = 0, longest = now, best = Cover {}
  while shortest < longest {
    invariant longest == now or is_cheapest_for(best, longest, survey.meetings, prices, to_spend)
    invariant shortest == 0
      or is_cheapest_for(none, shortest - 1, survey.meetings, prices, to_spend)

    limit = (shortest + longest) / 2
    if cheapest_for(limit, survey.meetings, prices, to_spend) is some(cover) {
      (longest, best) = (limit, cover)
    } else {
      shortest = limit + 1
    }
  }

  // What serves one limit serves any looser one.
  prove every places: [Size] {
    every limit: Int {
      every looser: Int {
        if limit <= looser and serves(places, survey.meetings, limit) {
          serves(places, survey.meetings, looser)
        }
      }
    }
  }

  if longest == now { none } else { (best, longest) }
}

// Returns the cheapest way to get every reverse down to `limit`, unless that's over the budget.
fn cheapest_for(limit: Size, meetings: [Meeting], prices: [Size?], budget: Int?) -> Cover? {
  claim is_cheapest_for(result, limit, meetings, prices, budget)

  // A scheme's turnout fits whoever passes it, so any that either driver can back up to will do.
  stretches = meetings.filter(meeting => meeting.outcome.reverse > limit).map(meeting => Stretch {
    first: meeting.seen.inbound - limit,
    last: meeting.seen.outbound + limit,
  })

  // So serving the meetings and covering the stretches are the same thing.
  prove every places: [Size] {
    if are_sites(places, prices) {
      serves(places, meetings, limit) == is_cover(places, stretches, prices, 0)
    }
  }

  cover = try cheapest_cover(stretches, prices)
  if budget is some(most) and cover.cents > most { none } else { cover }
}
