import ./bill { Bill }
import ./model
import ./samples { at, blind_bend, lane, random_plan, settle }

fn advice_for(plan: Plan) -> List<Advice> { suggest(plan, Survey.new(plan)) }
fn score_of(plan: Plan) -> Score { Score.of_survey(Survey.new(plan)) }

fn turnout_advice(plan: Plan) -> Advice? {
  advice_for(plan).first_where(advice => advice.change is :turnout(_))
}

// Driving every pair again for each option would be too slow, so this takes the survey's meetings,
// which survey.tests compares with the model's. Weighing them is left to the model.
fn badness_of(plan: Plan) -> model.Badness {
  model.badness(Survey.new(plan).meetings.map(meeting => Int(meeting.outcome.reverse)))
}

// How bad the lane is and what its work costs, once any advice is taken. Lower is better.
fn standing(plan: Plan, advice: Advice? = none) -> (model.Badness, Int) {
  var after = copy plan
  if advice is some(taken) { taken.apply(edit after) }
  (badness_of(after), model.passed_cost(after))
}

test "a suggestion does what it says, at the cost that it says, and somebody passes it" (
  seed: u32,
) {
  plan = random_plan(seed)
  for advice in advice_for(plan) {
    var after = copy plan
    advice.apply(edit after)
    expect advice.score == score_of(after) and advice.score < score_of(plan)
    expect advice.cents == Bill.new(after).passed_cost() - Bill.new(plan).passed_cost()

    driven = model.badness(model.reverses(after).values())
    expect (advice.score.longest, advice.score.count_of_longest, advice.score.total) == driven
    expect driven < badness_of(plan)
    expect advice.cents == model.passed_cost(after) - model.passed_cost(plan)
  }
}

test "the more helpful suggestion is first, or else the cheaper" (seed: u32) {
  plan = random_plan(seed)
  expect advice_for(plan).map(advice => standing(plan, advice)).is_sorted()
}

// Returns the plan with a turnout of this length. One that's there keeps its quote, which goes up
// for any extra meters. Returns none if that would take it over $1,000,000.
fn with_turnout(plan: Plan, square: Point, length: Length) -> Plan? {
  var turnout = Turnout { square, length }
  for existing in plan.turnouts {
    if existing.square == square and existing.quote is some(quote) {
      extra = plan.prices.turnout_per_meter * max(length - existing.length, 0)
      if quote + extra > 1_000_000 { return none }
      turnout.quote = quote + extra
    }
  }

  var other = copy plan
  other.put_turnout(turnout)
  other
}

test "no turnout anywhere, of any length, beats the suggested one or matches it for less" (
  seed: u32,
) {
  plan = random_plan(seed)
  advice = turnout_advice(plan)
  (best, cost) = standing(plan, advice)
  if advice is some(given) { expect model.may_suggest_turnout(plan, given.squares()[0]) }
  for square in plan.lane[1..] {
    if not model.may_suggest_turnout(plan, square) { continue }
    for length in 4..=9 {
      other = with_turnout(plan, square, length) else continue
      badness = badness_of(other)
      expect badness >= best
      if advice is not none and badness == best { expect model.passed_cost(other) >= cost }
    }
  }
}

// Two blind bends that mirror each other, with a turnout between them.
fn two_bends() -> Plan {
  var plan = lane([(:right, 10), (:down, 20), (:right, 10)])
  settle(edit plan, "Ames", at(21, 20))
  plan.hedge_both_sides()
  plan.put_turnout(Turnout { square: at(10, 10), length: 5 })
  plan
}

test "of two turnouts that help equally, the cheaper wins, whichever is nearer the road" {
  (cheap, dear) = each((at(10, 0), at(10, 20)), (at(10, 20), at(10, 0)))
  var plan = two_bends()
  plan.put_turnout(Turnout { square: cheap, length: 4 })
  plan.put_turnout(Turnout { square: dear, length: 3 })
  advice = turnout_advice(plan) else panic("a turnout helps")
  expect advice.squares() == [cheap] and advice.cents == 300_00
  [one, other] = [cheap, dear].filter_map(square => with_turnout(plan, square, 5))
    else panic("neither has a quote")
  expect badness_of(one) == badness_of(other)
}

test "a blind bend gets a turnout at the bend, no longer than it has to be" {
  var plan = blind_bend()
  settle(edit plan, "Ames", at(20, 21), 12)
  expect turnout_advice(plan)?.change == :turnout(Turnout { square: at(20, 0), length: 5 })
}

test "a turnout that's too short is lengthened, and its quote goes up" {
  var plan = blind_bend()
  plan.put_turnout(Turnout { square: at(20, 0), length: 3, quote: 0 })
  expect turnout_advice(plan)?.change
    == :turnout(Turnout { square: at(20, 0), length: 5, quote: 600 })
}

test "a turnout isn't lengthened if its quote can't go up by the full price" {
  var plan = blind_bend()
  plan.put_turnout(Turnout { square: at(20, 0), length: 3, quote: 999_900 })
  advice = turnout_advice(plan) else panic("a turnout helps")
  expect advice.squares()[0].is_beside(at(20, 0)) and advice.cents == 1500_00
}

test "a turnout isn't suggested between buildings" {
  var plan = blind_bend()
  for point in [at(20, -1), at(21, 0)] { plan.put_obstacle(point, :building) }
  expect turnout_advice(plan) is some(advice) and advice.squares() != [at(20, 0)]
}

test "a turnout isn't suggested between a driveway and a building" {
  var plan = blind_bend()
  settle(edit plan, "Bell", at(20, -1))
  plan.put_obstacle(at(21, 0), :building)
  expect turnout_advice(plan) is some(advice) and advice.squares() != [at(20, 0)]
}

test "a turnout isn't added or lengthened on a square that's ruled out" {
  var plan = blind_bend()
  if each(false, true) { plan.put_turnout(Turnout { square: at(20, 0), length: 3 }) }
  plan.rule_out(at(20, 0))
  expect turnout_advice(plan) is some(advice) and advice.squares()[0].is_beside(at(20, 0))
}

test "of two equally bad stretches, one is mended" {
  advice = turnout_advice(two_bends()) else panic("a turnout helps")
  expect advice.score.longest == 10 and advice.squares() == [at(10, 0)]
}

test "nothing is suggested if nobody backs up" { expect advice_for(Plan.new()).is_empty() }

fn trim_advice(plan: Plan) -> Advice? {
  advice_for(plan).first_where(advice => advice.change is :trim(_))
}

fn is_in_patch(hedge: Point, center: Point) -> Bool {
  max((hedge.x - center.x).abs(), (hedge.y - center.y).abs()) <= 4
}

fn passed_hedges(plan: Plan) -> List<Point> {
  last_home = model.homes(plan).max() else return []
  plan.obstacles.keys()
    .filter(point => plan.obstacles[point] == :hedge and model.place_of(plan, point) <= last_home)
}

test "no patch of hedge that anyone passes beats the suggested trim" (seed: u32) {
  plan = random_plan(seed)
  (best, _) = standing(plan, trim_advice(plan))
  hedges = passed_hedges(plan)
  for center in hedges {
    var other = copy plan
    for hedge in hedges {
      if is_in_patch(hedge, center) { other.trim(hedge) }
    }

    expect badness_of(other) >= best
  }
}

test "a suggested trim is in one patch of hedge that somebody passes" (seed: u32) {
  plan = random_plan(seed)
  squares = trim_advice(plan)?.squares() else return
  hedges = passed_hedges(plan)
  expect squares.all(square => hedges.has(square))
  expect hedges.any(center => squares.all(square => is_in_patch(square, center)))
}

test "each square of a suggested trim is in the way of a view that spares somebody" (seed: u32) {
  plan = random_plan(seed)
  advice = trim_advice(plan) else return
  var after = copy plan
  advice.apply(edit after)
  before = Survey.new(plan).meetings
  var views = List<(Point, Point)>()
  for index, meeting in Survey.new(after).meetings {
    if meeting.outcome.reverse < before[index].outcome.reverse {
      views.push((plan.lane[meeting.seen.inbound], plan.lane[meeting.seen.outbound]))
    }
  }

  for square in advice.squares() {
    expect views.any(((from, to)) => model.crosses(from, to, square))
  }
}

test "a suggested trim would help less if any one of its squares were left standing" (seed: u32) {
  plan = random_plan(seed)
  advice = trim_advice(plan) else return
  (best, _) = standing(plan, advice)
  for spared in advice.squares() {
    var other = copy plan
    for square in advice.squares() {
      if square != spared { other.trim(square) }
    }

    expect badness_of(other) > best
  }
}

test "of two trims that help equally, the cheaper wins, whichever is nearer the road" {
  var plan = two_bends()
  whole = trim_advice(plan) else panic("a trim helps")

  // One square opens no view by itself, but it leaves less to cut at its bend.
  started = each(at(8, 1), at(12, 19))
  plan.trim(started)
  advice = trim_advice(plan) else panic("a trim helps")
  expect advice.score == whole.score and advice.cents == whole.cents - 60_00
  expect advice.squares().all(square => square.is_within(8, started))
}

test "with a turnout on each side of a bend, only the corner between them is trimmed" {
  var plan = blind_bend()
  for square in [at(18, 0), at(20, 2)] { plan.put_turnout(Turnout { square, length: 5 }) }
  advice = trim_advice(plan) else panic("a trim helps")
  expect advice.score.longest == 0 and advice.cents == 180_00
  expect Set.of(advice.squares()) == Set.of([at(18, 1), at(19, 1), at(19, 2)])
}

test "only the inside of a bend is trimmed" {
  advice = trim_advice(blind_bend()) else panic("a trim helps")
  expect advice.squares().all(square => square.x < 20 and square.y > 0)
  expect advice.score.longest < 20
}

test "a trim comes first if it's as good as a turnout, and cheaper" {
  var plan = lane([(:right, 20), (:down, 20)])
  settle(edit plan, "Ames", at(20, 21))
  for step in 1..=20 { plan.put_obstacle(at(max(20 - step, 1), step), :hedge) }
  plan.put_turnout(Turnout { square: at(17, 0), length: 5 })
  plan.put_turnout(Turnout { square: at(20, 3), length: 5 })
  suggestions = advice_for(plan)
  expect suggestions.size == 2 and suggestions[0].change is :trim(_)
  expect suggestions.all(advice => advice.score.longest == 0)
}

test "a building is never suggested for trimming" {
  var plan = blind_bend()
  for point in copy plan.obstacles.keys() { plan.put_obstacle(point, :building) }
  expect advice_for(plan).is_empty()
}
