import ./grid { Direction, Point }
import ./model
import ./plan { Price, Prices, Turnout }
import ./samples { at, excusing, lane, random_plan, settle }

expect dollars(123_456_705) == "$1,234,567.05" and dollars(0) == "$0.00"

fn owed(plan: Plan) -> List<(Text, Int)> {
  bill = Bill.new(plan)
  List.filled_by(bill.households.size, i => ("{bill.households[i].name}", bill.division.shares[i]))
}

fn three_houses() -> Plan {
  var plan = lane([(:right, 40)])
  for (name, x) in [("Bell", 20), ("Cole", 30), ("Ames", 10)] { settle(edit plan, name, at(x, 1)) }
  plan
}

test "a turnout costs its quote, or else its length at the going price" {
  var plan = three_houses()
  plan.put_turnout(Turnout { square: at(10, 0), length: 5, quote: 100 })
  plan.put_turnout(Turnout { square: at(11, 0), length: 8 })
  expect owed(plan) == [("Cole", 3334 + 120_000), ("Bell", 3333 + 120_000), ("Ames", 3333)]
}

test "trims are billed by the stretch between driveways" {
  var plan = three_houses()
  plan.set_prices(Prices { turnout_per_meter: 0, trim_per_square: 0.01 })
  for x in 8..=12 { plan.put_obstacle(at(x, -1), :trimmed) }
  expect owed(plan) == [("Cole", 2), ("Bell", 2), ("Ames", 1)]
}

test "a trim between two arms of the lane belongs to the farther one" {
  var plan = lane([(:right, 5), (:down, 2), (:left, 4)])
  settle(edit plan, "Ames", at(4, -1))
  settle(edit plan, "Bell", at(1, 3))
  plan.put_obstacle(at(2, 1), :trimmed)
  expect owed(plan) == [("Bell", 6000), ("Ames", 0)]
}

test "a trim between two arms belongs to the nearer one, if nobody drives up the farther" {
  var plan = lane([(:right, 10), (:down, 2), (:left, 8)])
  settle(edit plan, "Ames", at(11, 0))
  plan.put_obstacle(at(4, 1), :trimmed)
  expect owed(plan) == [("Ames", 6000)] and Bill.new(plan).unpassed_cost() == 0
}

test "work beyond the last driveway is nobody's to pay" {
  var plan = three_houses()
  plan.put_turnout(Turnout { square: at(31, 0), length: 5 })
  expect Bill.new(plan).unpassed_cost() == 150_000 and owed(plan).all(((_, cents)) => cents == 0)
}

test "a trim that's past the end of the lane is beyond the last driveway" {
  var plan = lane([(:right, 10)])
  settle(edit plan, "Ames", at(10, 1))
  plan.put_obstacle(at(30, 0), :trimmed)
  expect owed(plan) == [("Ames", 0)] and Bill.new(plan).unpassed_cost() == 60_00
}

test "an excused household's share and odd cent go to its neighbors" {
  var plan = excusing(three_houses(), ["Cole"])
  plan.put_turnout(Turnout { square: at(10, 0), length: 5, quote: 100.01 })
  expect owed(plan) == [("Cole", 0), ("Bell", 5001), ("Ames", 5000)]
}

test "trims on both sides of an excused household's driveway are still two jobs" {
  var plan = excusing(three_houses(), ["Ames"])
  plan.set_prices(Prices { trim_per_square: 0.01 })
  for x in [10, 11] { plan.put_obstacle(at(x, -1), :trimmed) }
  expect owed(plan) == [("Cole", 2), ("Bell", 0), ("Ames", 0)]
}

test "work that only excused households pass isn't billed to their neighbors" {
  var plan = excusing(three_houses(), ["Cole"])
  for (x, cents) in [(20, 100), (21, 20), (31, 3)] {
    plan.put_turnout(Turnout { square: at(x, 0), length: 5, quote: Money.units(cents) })
  }

  bill = Bill.new(plan)
  expect owed(plan) == [("Cole", 0), ("Bell", 100), ("Ames", 0)]
  expect (bill.excused_only_cost(), bill.unpassed_cost(), bill.passed_cost()) == (20, 3, 120)
  expect bill.jobs.map(job => bill.payer_count(job)) == [1, 0, 0]
}

test "the jobs are the same whoever is excused, and each is divided to the cent" (seed: u32) {
  plan = random_plan(seed)
  jobs = Bill.new(excusing(plan, [])).jobs
  expect Bill.new(plan).jobs == jobs

  // The farthest from the road is first.
  homes = plan.households
    .map(each => (model.home_of(plan, each.driveway), each))
    .sorted_by(pair => -pair.0)
  var shares = Map.of(plan.households, each => ("{each.name}", 0))
  for job in jobs {
    payers = homes.filter(((home, each)) => home >= job.work.at and not each.is_excused)
    expect Bill.new(plan).payer_count(job) == payers.size
    for turn, (_, each) in payers {
      shares[each.name] += (job.work.cents + payers.size - 1 - turn) / payers.size
    }
  }

  expect Map.of_pairs(owed(plan)) == shares
}

test "each household pays its equal part of what it passes, give or take the odd cents" (
  seed: u32,
) {
  plan = random_plan(seed)
  (items, homes) = (model.work_items(plan), model.homes(plan))
  (shares, paying) = (Map.of_pairs(owed(plan)), model.paying_homes(plan))
  for index, household in plan.households {
    passed = items.filter(((at, _)) => at <= homes[index] and not household.is_excused)
    least = passed.sum(((at, cents)) => cents / paying.count(home => home >= at))
    expect least <= shares[household.name] <= least + passed.size
  }

  expect shares.values().sum()
    == items.filter(((at, _)) => paying.any(home => home >= at)).sum(item => item.1)
  expect Bill.new(plan).passed_cost() == model.passed_cost(plan)
  expect shares.values().sum() + Bill.new(plan).excused_only_cost() == model.passed_cost(plan)
  expect Bill.new(plan).unpassed_cost()
    == items.filter(((at, _)) => homes.all(home => home < at)).sum(item => item.1)
}

test "more work beyond my driveway doesn't move my share by a cent" (seed: u32, quote: Price) {
  plan = random_plan(seed)
  before = Map.of_pairs(owed(plan))
  for household in plan.households {
    home = model.home_of(plan, household.driveway)
    var busier = copy plan
    for square in plan.lane[home + 1..] { busier.put_turnout(Turnout { square, length: 5, quote }) }
    for point in plan.obstacles.keys() {
      if model.place_of(plan, point) > home { busier.trim(point) }
    }

    expect Map.of_pairs(owed(busier))[household.name] == before[household.name]
  }
}

// A random plan at the usual prices. Every other one has a house where the lane ends.
fn priced_plan(seed: u32) -> Plan {
  var plan = random_plan(seed)
  plan.set_prices(Prices {})
  for direction in Direction.all {
    driveway = plan.lane_end().step(direction) else continue
    if seed % 2 == 0 and plan.conflict(driveway) is none {
      settle(edit plan, "End House", driveway)
      break
    }
  }

  plan
}

// Returns the plan with one more trim, for each square near the lane that could have one.
fn with_each_trim(plan: Plan) -> List<(Point, Plan)> {
  var plans = List<(Point, Plan)>()
  for point in Set.of(plan.lane.flat_map(square => square.around(3))) {
    if plan.conflict(point) is not none or plan.obstacles.get(point) == :trimmed { continue }
    var after = copy plan
    after.put_obstacle(point, :trimmed)
    plans.push((point, after))
  }

  plans
}

fn drives_past(plan: Plan, household: Household, point: Point) -> Bool {
  for place in 0..=model.home_of(plan, household.driveway) {
    if model.is_passing(plan, place, point) { return true }
  }

  false
}

test "a trim anywhere costs nothing to a household that doesn't drive past it" (seed: u32) {
  plan = priced_plan(seed)
  before = Map.of_pairs(owed(plan))
  for (point, after) in with_each_trim(plan) {
    shares = Map.of_pairs(owed(after))
    for household in plan.households {
      expect shares[household.name] == before[household.name] or drives_past(plan, household, point)
    }
  }
}

test "a trim anywhere is paid for in full if it's passed, unless only by the excused" (seed: u32) {
  plan = priced_plan(seed)
  (before, cost) = (owed(plan).sum(line => line.1), Bill.new(plan).passed_cost())
  for (point, after) in with_each_trim(plan) {
    is_passed = plan.households.any(household => drives_past(plan, household, point))
    is_paid =
      is_passed and model.paying_homes(plan).any(home => home >= model.place_of(plan, point))
    expect Bill.new(after).passed_cost() == cost + if is_passed { 60_00 } else { 0 }
    expect owed(after).sum(line => line.1) == before + if is_paid { 60_00 } else { 0 }
  }
}
