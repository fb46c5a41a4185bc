// A slow, plain version of the rules, which drives every pair of vehicles at each other a square at
// a time. It reads a plan's fields, and calls none of the code that it checks.
import ./grid { Point }
import ./plan { Plan, Turnout }

data Vehicle { home: Int, length: Int }

// Doubles every coordinate, so that a square's corners are whole numbers.
pub fn crosses(from: Point, to: Point, square: Point) -> Bool {
  if square.x < min(from.x, to.x) or square.x > max(from.x, to.x) { return false }
  if square.y < min(from.y, to.y) or square.y > max(from.y, to.y) { return false }
  sides = [(-1, -1), (-1, 1), (1, -1), (1, 1)].map(((dx, dy)) => {
    (x, y) = (2 * (square.x - from.x) + dx, 2 * (square.y - from.y) + dy)
    (to.x - from.x) * y - (to.y - from.y) * x
  })

  not (sides.all(side => side > 0) or sides.all(side => side < 0))
}

fn sees(plan: Plan, a: Int, b: Int) -> Bool {
  not plan.obstacles.any(
    (square, obstacle) => obstacle != :trimmed and crosses(plan.lane[a], plan.lane[b], square)
  )
}

pub fn home_of(plan: Plan, driveway: Point) -> Int {
  plan.lane.find_where(square => (square.x - driveway.x).abs() + (square.y - driveway.y).abs() == 1)
    else panic("a driveway is beside the lane")
}

fn has_refuge(plan: Plan, vehicle: Vehicle, at: Int) -> Bool {
  at == 0
    or at == vehicle.home
    or plan.turnouts.any(
      turnout => turnout.square == plan.lane[at] and turnout.length >= vehicle.length
    )
}

fn reverse_after_sighting(plan: Plan, inbound: Vehicle, outbound: Vehicle, a: Int, b: Int) -> Int {
  for at in a..=b {
    if has_refuge(plan, inbound, at) or has_refuge(plan, outbound, at) { return 0 }
  }

  var squares = 1
  while not has_refuge(plan, inbound, a - squares) and not has_refuge(plan, outbound, b + squares) {
    squares += 1
  }

  squares
}

// Returns the longest reverse for each outbound vehicle and timing, whoever is driving in.
pub fn reverses(plan: Plan) -> Map<(Int, Int), Int> {
  var vehicles = plan.households.map(household => Vehicle {
    home: home_of(plan, household.driveway),
    length: household.vehicle,
  })

  last_home = vehicles.map(vehicle => vehicle.home).max() else return Map()
  vehicles.push(Vehicle { home: last_home, length: 5 })

  var longest = Map<(Int, Int), Int>()
  for i, inbound in vehicles {
    for j, outbound in vehicles {
      if i == j { continue }

      // They're both on the lane from the moment that the later one sets off.
      var starts = List.filled_by(outbound.home + 1, b => (0, Int(b)))
      for a in 1..=min(inbound.home, outbound.home) { starts.push((a, outbound.home)) }
      for start in starts {
        var (a, b) = start
        while a < inbound.home and not sees(plan, a, b) { (a, b) = (a + 1, b - 1) }
        if a == inbound.home { continue }
        edit worst = longest.get_or_insert((j, a + b), 0)
        worst = max(worst, reverse_after_sighting(plan, inbound, outbound, a, b))
      }
    }
  }

  longest
}

// Returns the longest reverse for a meeting at each square, as far as the last driveway.
pub fn reverses_by_spot(plan: Plan) -> List<Int> {
  last_home = homes(plan).max() else return []
  var longest = List.filled(last_home + 1, 0)
  for (_, timing), squares in reverses(plan) {
    longest[timing / 2] = max(longest[timing / 2], squares)
  }

  longest
}

// The longest of these reverses, how many are that long, and all of them together.
pub type Badness = (Int, Int, Int)

pub fn badness(lengths: [Int]) -> Badness {
  longest = lengths.max() else 0
  (longest, lengths.count(squares => squares == longest and squares > 0), lengths.sum())
}

// Whether there's open ground or a hedge beside this square of the lane.
fn has_verge(plan: Plan, square: Point) -> Bool {
  [(1, 0), (-1, 0), (0, 1), (0, -1)].any(((dx, dy)) => {
    if square.x + dx <= 0 { return false }
    side = Point { x: square.x + dx, y: square.y + dy }
    plan.lane.all(other => other != side)
      and plan.households.all(household => household.driveway != side)
      and plan.obstacles.get(side) != :building
  })
}

pub fn may_suggest_turnout(plan: Plan, square: Point) -> Bool {
  has_verge(plan, square) and not plan.ruled_out.has(square)
}

// Returns the turnout that a scheme would leave this far up the lane, if it may build there.
pub fn scheme_turnout(plan: Plan, at: Int) -> Turnout? {
  square = plan.lane[at]
  passers = plan.households.filter(household => home_of(plan, household.driveway) >= at)
  length = max(try passers.map(household => household.vehicle).max(), 5)
  if not may_suggest_turnout(plan, square) { return none }

  var turnout = Turnout { square, length }
  existing = plan.turnouts.first_where(other => other.square == square) else return turnout
  if existing.length >= length { return none }
  if existing.quote is some(quote) {
    raised = quote + plan.prices.turnout_per_meter * (length - existing.length)
    if raised > 1_000_000 { return none }
    turnout.quote = raised
  }

  turnout
}

pub fn homes(plan: Plan) -> List<Int> {
  plan.households.map(household => home_of(plan, household.driveway))
}

pub fn paying_homes(plan: Plan) -> List<Int> {
  plan.households.filter(each => not each.is_excused).map(each => home_of(plan, each.driveway))
}

// Whether a driver on this square of the lane is passing the point: no part of the lane is nearer
// to it, and they wouldn't get any nearer by driving on, even where the lane has ended.
pub fn is_passing(plan: Plan, at: Int, point: Point) -> Bool {
  here = plan.lane[at]
  (x, y) = if plan.lane.get(at + 1) is some(next) {
    (next.x, next.y)
  } else {
    (2 * here.x - plan.lane[at - 1].x, 2 * here.y - plan.lane[at - 1].y)
  }

  distance = squared_distance(here.x, here.y, point)
  distance <= squared_distance(x, y, point)
    and plan.lane.all(square => distance <= squared_distance(square.x, square.y, point))
}

fn squared_distance(x: Int, y: Int, point: Point) -> Int {
  (x - point.x).pow(2) + (y - point.y).pow(2)
}

// Returns where work on this square counts as being.
pub fn place_of(plan: Plan, point: Point) -> Int {
  passings = List.filled_by(plan.lane.size, at => Int(at)).filter(at => is_passing(plan, at, point))
  driven = passings.filter(at => homes(plan).any(home => home >= at))
  driven.max() else passings.min() else plan.lane.size
}

// Returns the place and the cents of each turnout, and of each square that's trimmed.
pub fn work_items(plan: Plan) -> List<(Int, Int)> {
  var items = List<(Int, Int)>()
  for turnout in plan.turnouts {
    price = turnout.quote else plan.prices.turnout_per_meter * turnout.length
    items.push((place_of(plan, turnout.square), price.units))
  }

  for point, obstacle in plan.obstacles {
    if obstacle == :trimmed {
      items.push((place_of(plan, point), plan.prices.trim_per_square.units))
    }
  }

  items
}

// The cents for all the work that some household passes.
pub fn passed_cost(plan: Plan) -> Int {
  last_home = homes(plan).max() else return 0
  work_items(plan).filter(((at, _)) => at <= last_home).sum(item => item.1)
}

// The cents for all the work that some household passes, but none that pays.
pub fn excused_only_cost(plan: Plan) -> Int {
  last_payer = paying_homes(plan).max() else return passed_cost(plan)
  passed_cost(plan) - work_items(plan).filter(((at, _)) => at <= last_payer).sum(item => item.1)
}
