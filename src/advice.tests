import ./bill { Bill }
import ./model
import ./samples { at, blind_bend, lane, random_plan, settle }

fn advice_for(plan: Plan) -> List<Advice> { suggest(plan, Survey.new(plan)) }
fn score_of(plan: Plan) -> Score { Score.of_survey(Survey.new(plan)) }

fn turnout_advice(plan: Plan) -> Advice? {
  advice_for(plan).first_where(advice => advice.change is :turnout(_))
}

test "a suggestion does what it says, at the cost that it says, and somebody pays" (seed: u32) {
  plan = random_plan(seed)
  for advice in advice_for(plan) {
    var after = copy plan
    advice.apply(edit after)
    expect advice.score == score_of(after) and advice.score < score_of(plan)
    expect advice.score.longest == model.reverses_by_spot(after).max()
    expect advice.cents == Bill.new(after).division.total - Bill.new(plan).division.total
  }
}

test "no turnout anywhere, of any length, beats the suggested one" (seed: u32) {
  plan = random_plan(seed)
  best = turnout_advice(plan)?.score else score_of(plan)
  for square in plan.lane[1..] {
    if not has_room(plan, square) { continue }
    for length in 4..=9 {
      var other = copy plan
      other.put_turnout(Turnout { square, length })
      expect score_of(other) >= best
    }
  }
}

test "a blind bend gets a turnout at the bend, no longer than it has to be" {
  var plan = blind_bend()
  settle(edit plan, "Ames", at(20, 21), 12)
  expect turnout_advice(plan)?.change == :turnout(Turnout { square: at(20, 0), length: 5 })
}

test "a turnout that's too short is lengthened, and its quote goes up" {
  var plan = blind_bend()
  plan.put_turnout(Turnout { square: at(20, 0), length: 3, quote: 0 })
  expect turnout_advice(plan)?.change
    == :turnout(Turnout { square: at(20, 0), length: 5, quote: 600 })
}

test "a turnout is lengthened even if its quote can't go up by the full price" {
  var plan = blind_bend()
  plan.put_turnout(Turnout { square: at(20, 0), length: 3, quote: 999_900 })
  advice = turnout_advice(plan) else panic("a turnout helps")
  expect advice.change == :turnout(Turnout { square: at(20, 0), length: 5, quote: 1_000_000 })
  expect advice.cents == 100_00
}

test "a turnout isn't suggested between buildings" {
  var plan = blind_bend()
  for point in [at(20, -1), at(21, 0)] { plan.put_obstacle(point, :building) }
  expect turnout_advice(plan) is some(advice) and advice.squares() != [at(20, 0)]
}

test "of two equally bad stretches, one is mended" {
  var plan = lane([(:right, 10), (:down, 20), (:right, 10)])
  settle(edit plan, "Ames", at(21, 20))
  plan.hedge_both_sides()
  plan.put_turnout(Turnout { square: at(10, 10), length: 5 })
  advice = turnout_advice(plan) else panic("a turnout helps")
  expect advice.score.longest == 10 and advice.squares() == [at(10, 0)]
}

test "nothing is suggested if nobody backs up" { expect advice_for(Plan.new()).is_empty() }

fn trim_advice(plan: Plan) -> Advice? {
  advice_for(plan).first_where(advice => advice.change is :trim(_))
}

test "no patch of hedge that anyone would pay for beats the suggested trim" (seed: u32) {
  plan = random_plan(seed)
  best = trim_advice(plan)?.score else score_of(plan)
  last_home = plan.households.map(household => plan.home(household)).max() else 0
  hedges = plan.obstacles.keys()
    .filter(point => plan.obstacles[point] == :hedge and plan.nearest_on_lane(point) <= last_home)
  for center in hedges {
    var other = copy plan
    for hedge in hedges {
      if max((hedge.x - center.x).abs(), (hedge.y - center.y).abs()) <= 4 { other.trim(hedge) }
    }

    expect score_of(other) >= best
  }
}

test "only the inside of a bend is trimmed" {
  advice = trim_advice(blind_bend()) else panic("a trim helps")
  expect advice.squares().all(square => square.x < 20 and square.y > 0)
  expect advice.score.longest < 20
}

test "a trim comes first if it's as good as a turnout, and cheaper" {
  var plan = lane([(:right, 20), (:down, 20)])
  settle(edit plan, "Ames", at(20, 21))
  for step in 1..=20 { plan.put_obstacle(at(max(20 - step, 1), step), :hedge) }
  plan.put_turnout(Turnout { square: at(17, 0), length: 5 })
  plan.put_turnout(Turnout { square: at(20, 3), length: 5 })
  suggestions = advice_for(plan)
  expect suggestions.size == 2 and suggestions[0].change is :trim(_)
  expect suggestions.all(advice => advice.score.longest == 0)
}

test "a building is never suggested for trimming" {
  var plan = blind_bend()
  for point in copy plan.obstacles.keys() { plan.put_obstacle(point, :building) }
  expect advice_for(plan).is_empty()
}
