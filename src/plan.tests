import ./samples { at, lane }

test "the lane is one unbroken line that never crosses itself or the road" {
  var plan = Plan.new()
  expect plan.extend_lane(at(0, 1)) fails :on_road
  expect plan.extend_lane(at(2, 0)) fails :gap_in_lane
  for point in [at(1, 0), at(2, 0), at(2, 1), at(1, 1)] { plan.extend_lane(point) }
  expect plan.extend_lane(at(1, 0)) fails :on_lane
  expect plan.lane.size == 5
}

test "the lane can be shortened as far as its mouth" {
  var plan = Plan.new()
  plan.extend_lane(at(1, 0))
  plan.shorten_lane()
  expect plan.shorten_lane() fails :on_road
  expect plan == Plan.new()
}

test "the lane cuts through a hedge, but not through a building" {
  var plan = Plan.new()
  plan.put_obstacle(at(1, 0), :hedge)
  plan.put_obstacle(at(2, 0), :building)
  plan.extend_lane(at(1, 0))
  expect plan.extend_lane(at(2, 0)) fails :on_building
  expect plan.obstacles.keys() == [at(2, 0)]
}

test "nothing stands on the lane or the road" {
  var plan = lane([(:right, 2)])
  expect plan.put_obstacle(at(1, 0), each(Obstacle.all)) fails :on_lane
  expect plan.put_obstacle(at(0, 5), :hedge) fails :on_road
}

test "hedging both sides leaves buildings and trims as they are" {
  var plan = lane([(:right, 2)])
  plan.put_obstacle(at(1, 1), :building)
  plan.put_obstacle(at(2, 1), :trimmed)
  plan.hedge_both_sides()
  expect plan.obstacles.count((_, obstacle) => obstacle == :hedge) == 5
  expect plan.obstacles.size == 7
}

test "only a hedge can be trimmed, and erasing the trim brings it back" {
  var plan = Plan.new()
  plan.put_obstacle(at(1, 1), :building)
  plan.put_obstacle(at(2, 1), :hedge)
  before = copy plan
  for x in 1..=3 { plan.trim(at(x, 1)) }
  expect plan.obstacles
    == Map.of_pairs([(at(1, 1), Obstacle.building), (at(2, 1), Obstacle.trimmed)])
  plan.erase(at(2, 1))
  expect plan == before
}

fn household(name: Name, driveway: Point) -> Household { Household { name, driveway, vehicle: 5 } }

test "a driveway is beside the lane, and the lane can't be taken from it" {
  var plan = lane([(:right, 3)])
  expect plan.put_household(household("Ames", at(3, 2))) fails :away_from_lane
  expect plan.put_household(household("Ames", at(3, 0))) fails :on_lane
  plan.put_household(household("Ames", at(3, 1)))
  expect plan.shorten_lane() fails :strands_driveway
  expect plan.extend_lane(at(3, 1)) fails :on_driveway
}

test "a driveway inside a bend joins the side nearer the road" {
  var plan = lane([(:right, 3)])
  plan.extend_lane(at(3, 1))
  expect plan.junction(at(2, 1)) == 2
}

test "two households can't share a name, however it's spelled" {
  var plan = lane([(:right, 3)])
  plan.put_household(household("Ames", at(1, 1)))
  expect plan.put_household(household("AMES", at(2, 1))) fails :name_taken
  plan.put_household(household("AMES", at(1, 1)))
  expect plan.households == [household("AMES", at(1, 1))]
}

expect not is_name(" ") and not is_name("a\nb") and not is_name("\x1b[2J") and is_name("Núñez")

test "a turnout is on the lane, and the lane can't be taken from it" {
  var plan = lane([(:right, 3)])
  expect plan.put_turnout(Turnout { square: mouth, length: 5 }) fails :on_road
  expect plan.put_turnout(Turnout { square: at(3, 1), length: 5 }) fails :stray_turnout
  plan.put_turnout(Turnout { square: at(3, 0), length: 5 })
  plan.put_turnout(Turnout { square: at(3, 0), length: 9 })
  expect plan.turnouts.size == 1 and plan.position(plan.turnouts[0]) == 3
  expect plan.shorten_lane() fails :strands_turnout
}

test "a part of the lane can be redrawn from either end, and what's beyond it moves along" {
  var plan = lane([(:right, 5)])
  plan.put_household(household("Ames", at(6, 0)))
  plan.put_obstacle(at(2, 1), :hedge)
  var path: List<Point> = [at(1, 0), at(1, 1), at(2, 1), at(3, 1), at(3, 0)]
  if each(true, false) { path.reverse() }
  plan.reroute(path)
  expect plan.lane == [mouth, at(1, 0), at(1, 1), at(2, 1), at(3, 1), at(3, 0), at(4, 0), at(5, 0)]
  expect plan.home(plan.households[0]) == 7 and plan.obstacles.is_empty()
}

test "a redrawn lane can't leave a driveway or a turnout behind" {
  path = [at(1, 0), at(1, 1), at(2, 1), at(3, 1), at(3, 0)]
  var plan = lane([(:right, 5)])
  plan.put_turnout(Turnout { square: at(2, 0), length: 5 })
  expect plan.reroute(path) fails :strands_turnout
  plan.put_household(household("Ames", at(2, -1)))
  expect plan.reroute(path) fails :strands_driveway
  expect plan.lane == lane([(:right, 5)]).lane
}

test "a redrawn lane keeps to the rules of a new one" {
  var plan = lane([(:right, 5)])
  plan.put_obstacle(at(2, -1), :building)
  plan.put_household(household("Ames", at(2, 1)))
  around = [at(1, 0), at(1, 1), at(2, 1), at(3, 1), at(3, 0)]
  expect plan.reroute(around) fails :on_driveway
  expect plan.reroute(around.map(point => at(point.x, -point.y))) fails :on_building
  expect plan.reroute([mouth, at(0, 1), at(1, 1), at(1, 0)]) fails :on_road
  expect plan.reroute([at(1, 0), at(3, 0)]) fails :gap_in_lane
  expect plan.reroute([at(3, 0), at(3, 1), at(3, 0)]) fails :on_lane
  expect plan.reroute([at(3, 0), at(3, 1), at(4, 1), at(5, 1), at(5, 0), at(4, 0)]) fails :on_lane
  expect plan.reroute(each([at(3, 0), at(3, 1)], [at(3, 1), at(3, 0)])) fails :off_lane
}

test "a square of the lane is ruled out until it's allowed, even if it's erased" {
  var plan = lane([(:right, 3)])
  expect plan.rule_out(mouth) fails :on_road
  expect plan.rule_out(at(2, 1)) fails :stray_mark
  plan.put_turnout(Turnout { square: at(2, 0), length: 5 })
  plan.rule_out(at(2, 0))
  plan.erase(at(2, 0))
  expect plan.ruled_out.keys() == [at(2, 0)] and plan.turnouts.is_empty()
  plan.allow(at(2, 0))
  expect plan == lane([(:right, 3)])
}

test "a square that leaves the lane is no longer ruled out, and the others still are" {
  var plan = lane([(:right, 5)])
  for x in 1..=5 { plan.rule_out(at(x, 0)) }
  plan.shorten_lane()
  plan.extend_lane(at(5, 0))
  plan.reroute([at(1, 0), at(1, 1), at(2, 1), at(3, 1), at(3, 0)])
  expect plan.ruled_out == Set.of([at(1, 0), at(3, 0), at(4, 0)])
}
