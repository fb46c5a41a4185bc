import random
import ./model
import ./plan { Money, Prices }
import ./samples { at, bent_lane, blind_bend, mill_lane, random_plan, settle }

fn scheme_for(plan: Plan, goal: Goal? = none, budget: Price? = none) -> Scheme? {
  propose(plan, Survey.new(plan), Request { goal, budget })
}

// Where its turnouts are and the longest reverse that they leave, in meters, and their cents.
fn outline(scheme: Scheme?) -> (List<Int>, Int, Int)? {
  found = try scheme
  (found.additions.map(each => 5 * each.at), 5 * found.longest_reverse, found.cents)
}

test "it's the cheapest that meets the goal, or else comes closest within the budget" {
  plan = mill_lane()
  expect outline(scheme_for(plan, 50)) == ([105, 200], 40, 7200_00)
  expect outline(scheme_for(plan, 30)) == ([65, 135, 225], 25, 10_800_00)
  expect outline(scheme_for(plan, 30, 10_000)) == ([105, 200], 40, 7200_00)
  expect outline(scheme_for(plan, budget: 7200)) == ([105, 200], 40, 7200_00)
  expect outline(scheme_for(plan, budget: 7199.99)) == ([175], 65, 3600_00)
  expect outline(scheme_for(plan)) == ([40, 65, 110, 160, 200, 240, 285], 0, 25_200_00)
}

test "there's none if the goal is met, or the budget buys nothing that helps" {
  plan = mill_lane()
  expect scheme_for(plan, each(150, 154, 10_000)) is none and scheme_for(plan, 149) is not none
  expect scheme_for(plan, budget: each(0, 3599.99)) is none
  expect scheme_for(Plan.new()) is none
}

test "a turnout beyond the longest vehicle's driveway is shorter, and cheaper" {
  var plan = bent_lane()
  settle(edit plan, "Ames", at(7, 2), 12)
  expect outline(scheme_for(plan, each(15, 20))) == ([45], 15, 1500_00)
  expect outline(scheme_for(plan, 10)) == ([40], 10, 3600_00)
  expect scheme_for(plan, 0)?.plan.turnouts
    == [Turnout { square: at(6, 0), length: 12 }, Turnout { square: at(6, 4), length: 5 }]
}

test "a turnout is long enough for the visitor, even if every household's vehicle is shorter" {
  var plan = blind_bend()
  settle(edit plan, "Ames", at(20, 21), 3)
  expect scheme_for(plan)?.plan.turnouts == [Turnout { square: at(20, 0), length: 5 }]
}

test "if turnouts are free, it goes past the goal, with no more of them than that takes" {
  var plan = mill_lane()
  plan.set_prices(Prices { turnout_per_meter: 0 })
  expect outline(scheme_for(plan, 50, 0)) == ([40, 65, 110, 160, 200, 240, 285], 0, 0)
}

// One set of turnouts that a scheme might build, and what comes of it.
data Option { places: List<Int>, plan: Plan, cents: Int, meters: Int }

// Tries every set of them. As in advice.tests, driving every pair for each would be too slow.
fn options_on(plan: Plan) -> List<Option> {
  var built: List<(List<Int>, Plan)> = [([], plan)]
  for place in 1..plan.lane.size {
    turnout = model.scheme_turnout(plan, place) else continue
    for (places, before) in copy built {
      var after = copy before
      after.put_turnout(turnout)
      built.push((places + [place], after))
    }
  }

  built.map(((places, after)) => Option {
    places,
    plan: after,
    cents: model.passed_cost(after) - model.passed_cost(plan),
    meters: 5 * Survey.new(after).longest_reverse(),
  })
}

// The rule as NOTES.md gives it. The first option builds nothing.
fn best_of(options: [Option], goal: Int, budget: Price?) -> Option? {
  if options[0].meters <= goal { return none }
  within = options.filter(option => budget.map(most => option.cents <= most.units) else true)
  shortest = try within.map(option => option.meters).min()
  if shortest == options[0].meters { return none }
  within
    .filter(option => option.meters <= goal or (shortest > goal and option.meters == shortest))
    .min_by(each => (each.cents, each.meters, each.places.size, each.places.map(place => -place)))
}

// A random plan with all but a few squares ruled out. They're mostly where somebody backs up.
fn plan_with_few_sites(seed: u32) -> Plan {
  var plan = random_plan(seed), rng = random.new(seed)
  var sites = Survey.new(plan).worst_by_spot
    .filter(meeting => meeting.outcome.reverse > 0)
    .map(meeting => plan.lane[meeting.spot()])
  rng.shuffle(edit sites)
  sites.truncate(5)
  sites += plan.turnouts.map(turnout => turnout.square).first_items(2)
  for square in copy plan.lane[1..] {
    if not sites.has(square) { plan.rule_out(square) }
  }

  plan
}

test "it's the best of every set of turnouts, for any goal and budget" (seed: u32) {
  plan = plan_with_few_sites(seed)
  options = options_on(plan)
  var rng = random.new(seed)
  for _ in 0..12 {
    // The budget is some option's price, or a cent short of it, or blank if that's out of range.
    cents = options[rng.below(options.size)].cents - rng.below(2)
    budget = if rng.below(4) == 0 { none } else { Price.of(Money.units(cents)) }
    goal = Goal.of(rng.below(options[0].meters + 5) / (1 + rng.below(3)))
    (scheme, best) = (scheme_for(plan, goal, budget), best_of(options, goal else 0, budget))
    expect outline(scheme)
      == best.map(each => (each.places.map(place => 5 * place), each.meters, each.cents))
    expect scheme?.plan == best?.plan
  }
}

test "a scheme costs what it says, and leaves what driving every pair finds" (seed: u32) {
  plan = random_plan(seed)
  scheme = scheme_for(plan, Goal.of(seed % 20)) else return
  expect scheme.longest_reverse == (model.reverses(scheme.plan).values().max() else 0)
  expect scheme.cents == model.passed_cost(scheme.plan) - model.passed_cost(plan)
  expect scheme.cents == scheme.bill.passed_cost() - Bill.new(plan).passed_cost()
  expect scheme.cents == scheme.additions.sum(addition => addition.cents)
  expect scheme.additions.all(each => model.scheme_turnout(plan, each.at) == each.turnout)
}

test "many of the plans with few sites need several turnouts" {
  schemes = List.filled_by(100, seed => scheme_for(plan_with_few_sites(u32(seed))))
  expect schemes.count(scheme => scheme is some(found) and found.additions.size > 1) > 15
}
