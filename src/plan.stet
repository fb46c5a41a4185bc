// The drawing, and the edits that keep it a map of one lane. An edit that's refused changes
// nothing.
import ./grid { Point }

pub table Refusal | message: Str {
  on_road         | "That's the public road."
  on_lane         | "The lane is already there."
  gap_in_lane     | "The lane can't skip a square."
}

// `lane` runs from its mouth on the public road to its far end, so a square's index is also its
// distance from the road.
pub type Plan { pub readonly lane: List<Point> } where lane.size > 0

pub const mouth = Point { x: 0, y: 0 }

pub fn Plan.new() -> Plan { Plan { lane: [mouth] } }

pub fn Plan.lane_end(self) -> Point { @lane[@lane.size - 1] }

pub fn Plan.extend_lane(edit self, point: Point) {
  if point.is_on_road() { fail Refusal.on_road }
  if @lane.has(point) { fail Refusal.on_lane }
  if not point.is_beside(@lane_end()) { fail Refusal.gap_in_lane }

  @lane.push(point)
}

pub fn Plan.shorten_lane(edit self) {
  if @lane.size == 1 { fail Refusal.on_road }

  @lane.truncate(@lane.size - 1)
}
