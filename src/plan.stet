// The drawing, and the edits that keep it a map of one lane. An edit that's refused changes
// nothing.
import ./grid { Point }

pub table Refusal | message: Str {
  on_road         | "That's the public road."
  on_lane         | "The lane is already there."
  gap_in_lane     | "The lane can't skip a square."
  on_building     | "There's a building in the way."
}

// A hedge that's `trimmed` is one that the plan pays to cut down below eye level.
pub table Obstacle | blocks_view: Bool | title: Str {
  hedge            | true              | "A hedge"
  trimmed          | false             | "A hedge to be trimmed"
  building         | true              | "A building"
}

// `lane` runs from its mouth on the public road to its far end, so a square's index is also its
// distance from the road.
pub type Plan {
  pub readonly lane: List<Point>,
  pub readonly obstacles: Map<Point, Obstacle> = Map(),
} where lane.size > 0

pub const mouth = Point { x: 0, y: 0 }

pub fn Plan.new() -> Plan { Plan { lane: [mouth] } }

pub fn Plan.lane_end(self) -> Point { @lane[@lane.size - 1] }

// Says why nothing new can go on this square. A hedge is no reason, since it gives way.
pub fn Plan.conflict(self, point: Point) -> Refusal? {
  if point.is_on_road() { return :on_road }
  if @lane.has(point) { return :on_lane }
  if @obstacles.get(point) == :building { return :on_building }
  none
}

pub fn Plan.extend_lane(edit self, point: Point) {
  if @conflict(point) is some(refusal) { fail refusal }
  if not point.is_beside(@lane_end()) { fail Refusal.gap_in_lane }

  _ = @obstacles.swap_remove(point)
  @lane.push(point)
}

pub fn Plan.shorten_lane(edit self) {
  if @lane.size == 1 { fail Refusal.on_road }

  @lane.truncate(@lane.size - 1)
}

pub fn Plan.put_obstacle(edit self, point: Point, obstacle: Obstacle) {
  if @obstacles.get(point) == obstacle { return }
  if @conflict(point) is some(refusal) { fail refusal }

  @obstacles[point] = obstacle
}

// Marks a hedge to be trimmed. Anything else is left alone.
pub fn Plan.trim(edit self, point: Point) {
  if @obstacles.get(point) == :hedge { @obstacles[point] = :trimmed }
}

// Plants a hedge on all the open ground that touches the lane.
pub fn Plan.hedge_both_sides(edit self) {
  for square in copy @lane {
    for point in square.around(1) {
      if not @obstacles.has(point) and @conflict(point) is none { @obstacles[point] = :hedge }
    }
  }
}

// Erasing a trim leaves the hedge standing. The lane itself is only changed by drawing it.
pub fn Plan.erase(edit self, point: Point) {
  if @obstacles.get(point) == :trimmed {
    @obstacles[point] = :hedge
  } else {
    _ = @obstacles.swap_remove(point)
  }
}
