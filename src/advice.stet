// Suggests the most helpful next piece of work.
import ./grid { Direction, Point }
import ./passing { Bay, give_way }
import ./plan { Length, Money, Plan, Price, Turnout }
import ./score { Score }
import ./survey { Meeting, Survey }
import ./trims { most_helpful_trims }

pub type Change = turnout(Turnout) | trim(List<Point>)

// `score` is the lane's after the change, and `cents` is what it adds to the cost.
pub data Advice { change: Change, score: Score, cents: Int }

// Of two changes that help equally, the cheaper is better.
pub fn Advice.rank(self) -> (Score, Int) { (@score, @cents) }

pub fn Advice.squares(self) -> List<Point> {
  match @change {
    :turnout(turnout) => [turnout.square]
    :trim(squares) => squares
  }
}

// Whether any turnout that it suggests is on this lane.
pub spec fn Advice.fits(self, lane: [Point]) -> Bool {
  if @change is :turnout(turnout) { lane.has(turnout.square) } else { true }
}

// It builds or lengthens no turnout on any of these squares.
pub spec fn Advice.avoids(self, ruled_out: Set<Point>) -> Bool {
  if @change is :turnout(turnout) { not ruled_out.has(turnout.square) } else { true }
}

// Each square that it trims or meter that it adds costs the going price, and a turnout's quote goes
// up by just that much.
pub spec fn Advice.is_at_going_price(self, plan: Plan) -> Bool {
  match @change {
    :trim(squares) => @cents == plan.prices.trim_per_square.units * squares.size
    :turnout(turnout) => is_priced_at(plan, turnout, @cents)
  }
}

pub spec fn is_priced_at(plan: Plan, turnout: Turnout, cents: Int) -> Bool {
  existing = plan.turnouts.first_where(other => other.square == turnout.square)
  added = turnout.length - (existing?.length else 0)
  is_quote_raised = if existing?.quote is some(quoted) {
    turnout.quote is some(quote) and quote.units == quoted.units + cents
  } else {
    turnout.quote is none
  }

  added > 0 and cents == plan.prices.turnout_per_meter.units * added and is_quote_raised
}

pub fn Advice.apply(self, edit plan: Plan) {
  // It never just puts the hedges in another order, which `==` wouldn't notice.
  claim identical(plan, old plan) or plan != old plan

  match @change {
    :turnout(turnout) => plan.put_turnout(turnout)
    :trim(squares) => for square in squares {
      invariant identical(plan, old plan) or any point in squares {
        (old plan).obstacles.get(point) == :hedge and plan.obstacles.get(point) == :trimmed
      }

      plan.trim(square)
    }
  }
}

// The plan as it'll be if this is taken.
pub fn Advice.plan_after(self, plan: Plan) -> Plan {
  claim identical(result, plan) or result != plan

  var after = copy plan
  @apply(edit after) catch _ { panic("a suggested turnout is on the lane") }
  after
}

// Returns the best work of each kind that helps at all, the most helpful first.
pub fn suggest(plan: Plan, survey: Survey) -> List<Advice> {
  claim every advice in result { advice.fits(plan.lane) and advice.is_at_going_price(plan) }
  claim every advice in result { advice.avoids(plan.ruled_out) }

  // No work makes a meeting worse, so those in which nobody backs up can be left out.
  troubles = survey.meetings.filter(meeting => meeting.outcome.reverse > 0)
  now = Score.of_survey(survey)
  [best_turnout(plan, survey, troubles), best_trim(plan, survey, troubles)]
    .filter_map(advice => advice)
    .filter(advice => advice.score < now)
    .sorted_by(advice => advice.rank())
}

fn best_trim(plan: Plan, survey: Survey, troubles: [Meeting]) -> Advice? {
  claim if result is some(advice) { advice.change is :trim(_) and advice.is_at_going_price(plan) }

  options = most_helpful_trims(plan, survey, troubles).map(trim => Advice {
    change: :trim(trim.squares),
    score: trim.score,
    cents: plan.prices.trim_cents(trim.squares.size),
  })

  options.min_by(advice => advice.rank())
}

// Tries each square with the length of each vehicle that passes it. No other length would do better
// than the next shorter of those.
fn best_turnout(plan: Plan, survey: Survey, troubles: [Meeting]) -> Advice? {
  claim if result is some(advice) { advice.fits(plan.lane) and advice.is_at_going_price(plan) }
  claim if result is some(advice) { advice.avoids(plan.ruled_out) }

  worst_first = troubles.sorted_by(meeting => -meeting.outcome.reverse)
  var best: Advice? = none
  for at in 1..survey.worst_by_spot.size {
    square = plan.lane[at]
    if not may_build_on(plan, square) { continue }
    passers = survey.drivers.filter(driver => driver.home >= at)
    for length in Set.of(passers.map(driver => driver.length)) {
      (turnout, cents) = priced_turnout(plan, square, length) else continue
      to_beat = best?.score.longest else survey.longest_reverse()
      score = score_with(Bay { at, length }, survey, worst_first, to_beat) else continue
      advice = Advice { change: :turnout(turnout), score, cents }
      if best is some(leader) and leader.rank() <= advice.rank() { continue }
      best = advice
    }
  }

  best
}

// A turnout needs a square that isn't ruled out, and some land beside it, though that may have a
// hedge on it.
pub fn may_build_on(plan: Plan, square: Point) -> Bool {
  claim if result { not plan.ruled_out.has(square) }

  if plan.ruled_out.has(square) { return false }
  Direction.all.any(
    direction => square.step(direction) is some(side) and plan.conflict(side) is none
  )
}

// Returns a turnout of this length and what it adds to the cost. A shorter one is lengthened, and
// the extra meters are added to its quote. Returns none if that would take the quote over the
// limit, or if one as long is there.
pub fn priced_turnout(plan: Plan, square: Point, length: Length) -> (Turnout, Size)? {
  claim if result is some((turnout, cents)) {
    turnout.square == square and turnout.length == length and is_priced_at(plan, turnout, cents)
  }

  existing = plan.turnout_at(square)
    else return (Turnout { square, length }, plan.prices.turnout_cents(length))

  if existing.length >= length { return none }
  extra = plan.prices.turnout_cents(length - existing.length)
  quoted = existing.quote else return (Turnout { square, length }, extra)
  quote = try Price.of(quoted + Money.units(extra))
  (Turnout { square, length, quote }, extra)
}

// Gives up as soon as a reverse is longer than `to_beat`.
fn score_with(bay: Bay, survey: Survey, troubles: [Meeting], to_beat: Size) -> Score? {
  var score = Score {}
  for meeting in troubles {
    (inbound, outbound) = (survey.drivers[meeting.inbound], survey.drivers[meeting.outbound])
    reverse = min(meeting.outcome.reverse, give_way(inbound, outbound, meeting.seen, [bay]).reverse)
    if reverse > to_beat { return none }
    score.add(reverse)
  }

  score
}
