fn at(x: grid.Column, y: grid.Row) -> Point { Point { x, y } }

test "the lane is one unbroken line that never crosses itself or the road" {
  var plan = Plan.new()
  expect plan.extend_lane(at(0, 1)) fails :on_road
  expect plan.extend_lane(at(2, 0)) fails :gap_in_lane
  for point in [at(1, 0), at(2, 0), at(2, 1), at(1, 1)] { plan.extend_lane(point) }
  expect plan.extend_lane(at(1, 0)) fails :on_lane
  expect plan.lane.size == 5
}

test "the lane can be shortened as far as its mouth" {
  var plan = Plan.new()
  plan.extend_lane(at(1, 0))
  plan.shorten_lane()
  expect plan.shorten_lane() fails :on_road
  expect plan == Plan.new()
}
