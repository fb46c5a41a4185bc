// The drawing, and the edits that keep it a map of one lane. An edit that's refused changes
// nothing.
import unicode
import ./grid { Point }

// Why an edit is refused.
pub table Refusal  | message: Str {
  on_road          | "That's the public road."
  on_lane          | "The lane is already there."
  gap_in_lane      | "The lane can't skip a square."
  on_building      | "There's a building in the way."
  on_driveway      | "There's a driveway in the way."
  away_from_lane   | "A driveway has to be on a square beside the lane."
  strands_driveway | "That would cut off a driveway. Erase it first."
  name_taken       | "Another household has that name."
  off_lane         | "Put the cursor on the lane first."
  stray_turnout    | "A turnout has to be on the lane."
  strands_turnout  | "That would cut off a turnout. Erase it first."
  stray_mark       | "Only a square of the lane can be ruled out."
  ruled_out        | "Turnouts are ruled out here. Press n to allow them."
}

// A hedge that's `trimmed` is one that the plan pays to cut down below eye level.
pub table Obstacle | blocks_view: Bool | title: Str {
  hedge            | true              | "A hedge"
  trimmed          | false             | "A hedge to be trimmed"
  building         | true              | "A building"
}

// The length of a vehicle or a turnout, in meters.
pub type Length = Int where 1 <= it <= 100

pub const car_length: Length = 5

pub type Name = Text where is_name(it), "has to be a name on one line"

fn is_name(text: Str) -> Bool {
  not unicode.trim(text).is_empty() and not text.chars.any(char => char.is_unsafe_to_print())
}

// `driveway` is a square beside the lane, and `vehicle` is the longest that comes to the house. One
// that's excused pays no share, but drives the lane like any other.
pub data Household { name: Name, driveway: Point, vehicle: Length, is_excused: Bool = false }

pub type Money = Decimal(2)
pub type Price = Money where 0 <= it <= 1_000_000

// The defaults are only guesses, for the user to replace.
pub data Prices { turnout_per_meter: Price = 300, trim_per_square: Price = 60 }

pub fn Prices.turnout_cents(self, length: Length) -> Size { @turnout_per_meter.units * length }
pub fn Prices.trim_cents(self, squares: Size) -> Size { @trim_per_square.units * squares }

// A turnout widens one square of the lane. A `quote` replaces the estimate of its cost.
pub data Turnout { square: Point, length: Length, quote: Price? = none }

// `lane` runs from its mouth on the public road to its far end, so a square's index is also its
// distance from the road.
pub type Plan {
  pub readonly lane: List<Point>,
  pub readonly obstacles: Map<Point, Obstacle> = Map(),
  pub readonly households: List<Household> = [],
  pub readonly turnouts: List<Turnout> = [],
  // The squares where no turnout is to be built, as for a ditch. One that's there already counts.
  pub readonly ruled_out: Set<Point> = Set(),
  pub readonly prices: Prices = Prices {},
} where lane.size > 0
  // The lane is one unbroken line from its mouth, which never crosses itself.
  claim @lane[0] == mouth
  claim every at in 1..@lane.size { @lane[at].is_beside(@lane[at - 1]) }
  claim @lane.all_distinct(square => square)
  // No hedge or building stands on it.
  claim every square in @lane { not @obstacles.has(square) }
  // Every driveway is beside it, and every turnout is on it.
  claim every household in @households { reaches(@lane, household.driveway) }
  claim every turnout in @turnouts { @lane.has(turnout.square) }
  claim @turnouts.all_distinct(turnout => turnout.square)
  // Only its squares are ruled out, so a saved plan can be drawn again.
  claim every square in @ruled_out { @lane.has(square) and not square.is_on_road() }
  // A name on the bill means one household.
  claim @households.all_distinct(household => household.name)
  claim @households.all_distinct(household => household.driveway)

pub spec fn reaches(lane: [Point], driveway: Point) -> Bool {
  any square in lane { square.is_beside(driveway) }
}

// Whether `at` is the first square of the lane that's beside this driveway.
pub spec fn joins_at(lane: [Point], driveway: Point, at: Int) -> Bool {
  0 <= at < lane.size
    and lane[at].is_beside(driveway)
    and every earlier in 0..at { not lane[earlier].is_beside(driveway) }
}

pub const mouth = Point { x: 0, y: 0 }

pub fn Plan.new() -> Plan { Plan { lane: [mouth] } }

pub fn Plan.lane_end(self) -> Point { @lane[@lane.size - 1] }

pub fn Plan.household_at(self, point: Point) -> Household? {
  @households.first_where(household => household.driveway == point)
}

// The longest vehicle that comes this far up the lane. A visitor's car may come to any house.
pub fn Plan.longest_vehicle(self, at: Size) -> Length {
  var longest = car_length
  for household in @households {
    if @home(household) >= at { longest = max(longest, household.vehicle) }
  }

  longest
}

// Returns where a driveway on this square would join the lane. On the inside of a bend, that's the
// side nearer the road.
pub fn Plan.junction(self, driveway: Point) -> Size? {
  @lane.find_where(square => square.is_beside(driveway))
}

pub fn Plan.home(self, household: Household) -> Size {
  proved require reaches(@lane, household.driveway)
  claim never panics
  claim joins_at(@lane, household.driveway, result)

  @junction(household.driveway) else never
}

pub fn Plan.turnout_at(self, point: Point) -> Turnout? {
  @turnouts.first_where(turnout => turnout.square == point)
}

pub fn Plan.position(self, turnout: Turnout) -> Size {
  proved require @lane.has(turnout.square)
  claim never panics
  claim result < @lane.size and @lane[result] == turnout.square

  @lane.find(turnout.square) else never
}

spec fn squared_gap(one: Point, other: Point) -> Int {
  (one.x - other.x) * (one.x - other.x) + (one.y - other.y) * (one.y - other.y)
}

// Of several squares that are equally near, it returns the one that's farthest from the road.
pub fn Plan.nearest_on_lane(self, point: Point) -> Size {
  claim never panics
  claim result < @lane.size
  claim every at, square in @lane {
    gap = squared_gap(square, point) - squared_gap(@lane[result], point)
    gap > 0 or (gap == 0 and at <= result)
  }

  var nearest: Size = 0
  for at, square in @lane {
    if square.distance_squared(point) <= @lane[nearest].distance_squared(point) { nearest = at }
  }

  nearest
}

// Whether a driver who has come to this square still has the point ahead, with no lane left to
// drive on.
fn Plan.stops_short(self, at: Size, point: Point) -> Bool {
  if at != @lane.size - 1 { return false }
  if at == 0 { return true }
  (before, end) = (@lane[at - 1], @lane[at])
  (point.x - end.x) * (end.x - before.x) + (point.y - end.y) * (end.y - before.y) > 0
}

// Whether some household comes this far up the lane.
fn Plan.is_driven(self, at: Size) -> Bool {
  claim result == any household in @households {
    every earlier in 0..min(at, @lane.size) { not @lane[earlier].is_beside(household.driveway) }
  }

  @households.any(household => @home(household) >= at)
}

// No part of the lane is nearer to the point than this square, and the lane doesn't end short of
// it.
spec fn Plan.passes(self, at: Size, point: Point) -> Bool {
  at < @lane.size
    and every square in @lane { squared_gap(@lane[at], point) <= squared_gap(square, point) }
    and not @stops_short(at, point)
}

// Returns how far up the lane a trim on this square counts as being. Where the lane passes it more
// than once, that's the last time that anybody drives by. One that's past the lane's end is beyond
// every square of it.
pub fn Plan.trim_place(self, point: Point) -> Size {
  claim result == @lane.size or @passes(result, point)
  claim every at in 0..@lane.size {
    if @passes(at, point) and @is_driven(at) { at <= result and @is_driven(result) }
  }

  least = @lane[@nearest_on_lane(point)].distance_squared(point)
  var place: Size? = none
  for at, square in @lane {
    invariant every earlier in 0..at {
      if @passes(earlier, point) and @is_driven(earlier) {
        place is some(found) and earlier <= found and @is_driven(found)
      }
    }

    if square.distance_squared(point) > least or @stops_short(at, point) { continue }
    if place is none or @is_driven(at) { place = at }
  }

  place else @lane.size
}

// Says why nothing new can go on this square. A hedge is no reason, since it gives way.
pub fn Plan.conflict(self, point: Point) -> Refusal? {
  if point.is_on_road() { return :on_road }
  if @lane.has(point) { return :on_lane }
  if @obstacles.get(point) == :building { return :on_building }
  if @households.any(household => household.driveway == point) { return :on_driveway }
  none
}

pub fn Plan.extend_lane(edit self, point: Point) {
  claim if fails { identical(self, old self) }

  if @conflict(point) is some(refusal) { fail refusal }
  if not point.is_beside(@lane_end()) { fail Refusal.gap_in_lane }

  _ = @obstacles.swap_remove(point)
  @lane.push(point)
}

pub fn Plan.shorten_lane(edit self) {
  claim if fails { identical(self, old self) }

  if @lane.size == 1 { fail Refusal.on_road }
  last = @lane.size - 1
  if @households.any(household => @home(household) == last) { fail Refusal.strands_driveway }
  if @turnout_at(@lane_end()) is not none { fail Refusal.strands_turnout }

  _ = @ruled_out.swap_remove(@lane_end())
  @lane.truncate(last)
}

// Replaces a part of the lane with `path`, which leaves the lane at one square and comes back to it
// at another, in either direction.
pub fn Plan.reroute(edit self, path: [Point]) {
  require path.size >= 2
  claim if fails {
    identical(self, old self)
  } else {
    every point in path { @lane.has(point) }
  }

  from = @lane.find(path[0]) else fail Refusal.off_lane
  to = @lane.find(path[path.size - 1]) else fail Refusal.off_lane
  if from == to { fail Refusal.on_lane }
  outward = if from < to { copy path } else { path.reversed() }

  var lane = copy @lane[..min(from, to) + 1]
  for point in outward[1..] + @lane[max(from, to) + 1..] {
    // The new lane may use any square of the old one, but only once.
    if @conflict(point) is some(refusal) and refusal != :on_lane { fail refusal }
    if lane.has(point) { fail Refusal.on_lane }
    if not point.is_beside(lane[lane.size - 1]) { fail Refusal.gap_in_lane }
    lane.push(point)
  }

  if @households.any(household => not lane.any(square => square.is_beside(household.driveway))) {
    fail Refusal.strands_driveway
  }

  if @turnouts.any(turnout => not lane.has(turnout.square)) { fail Refusal.strands_turnout }

  for point in lane { _ = @obstacles.swap_remove(point) }
  @ruled_out.retain(square => lane.has(square))
  @lane = lane
}

pub fn Plan.driveway_conflict(self, point: Point) -> Refusal? {
  if @conflict(point) is some(refusal) and refusal != :on_driveway { return refusal }
  if @junction(point) is none { :away_from_lane } else { none }
}

// Adds a household, or replaces the one that has the same driveway.
pub fn Plan.put_household(edit self, take household: Household) {
  claim if fails { identical(self, old self) }

  point = household.driveway
  if @driveway_conflict(point) is some(refusal) { fail refusal }
  key = unicode.name_key(household.name)
  if @households.any(other => other.driveway != point and unicode.name_key(other.name) == key) {
    fail Refusal.name_taken
  }

  _ = @obstacles.swap_remove(point)
  if @households.find_where(other => other.driveway == point) is some(index) {
    @households[index] = household
  } else {
    @households.push(household)
  }
}

// Adds a turnout, or replaces the one on the same square.
pub fn Plan.put_turnout(edit self, turnout: Turnout) {
  claim if fails { identical(self, old self) }
  claim identical(self, Plan { ..old self, turnouts: @turnouts })
  claim if succeeds {
    @turnouts
      == if (old @turnouts).find_where(other => other.square == turnout.square) is some(index) {
        (old @turnouts).with_item_at(index, turnout)
      } else {
        old @turnouts + [turnout]
      }
  }

  if turnout.square.is_on_road() { fail Refusal.on_road }
  if not @lane.has(turnout.square) { fail Refusal.stray_turnout }

  if @turnouts.find_where(other => other.square == turnout.square) is some(index) {
    @turnouts[index] = turnout
  } else {
    @turnouts.push(turnout)
  }
}

pub fn Plan.rule_out(edit self, square: Point) {
  claim if fails { identical(self, old self) }

  if square.is_on_road() { fail Refusal.on_road }
  if not @lane.has(square) { fail Refusal.stray_mark }

  @ruled_out.add(square)
}

pub fn Plan.allow(edit self, square: Point) { _ = @ruled_out.swap_remove(square) }

pub fn Plan.set_prices(edit self, prices: Prices) { @prices = prices }

pub fn Plan.put_obstacle(edit self, point: Point, obstacle: Obstacle) {
  claim if fails { identical(self, old self) }

  if @obstacles.get(point) == obstacle { return }
  if @conflict(point) is some(refusal) { fail refusal }

  @obstacles[point] = obstacle
}

// Marks a hedge to be trimmed. Anything else is left alone.
pub fn Plan.trim(edit self, point: Point) {
  if @obstacles.get(point) == :hedge { @obstacles[point] = :trimmed }
}

// Plants a hedge on all the open ground that touches the lane.
pub fn Plan.hedge_both_sides(edit self) {
  for square in copy @lane {
    for point in square.around(1) {
      if not @obstacles.has(point) and @conflict(point) is none { @obstacles[point] = :hedge }
    }
  }
}

// Erasing a trim leaves the hedge standing. The lane itself is only changed by drawing it, and a
// square of it stays ruled out.
pub fn Plan.erase(edit self, point: Point) {
  @households.retain(household => household.driveway != point)
  @turnouts.retain(turnout => turnout.square != point)
  if @obstacles.get(point) == :trimmed {
    @obstacles[point] = :hedge
  } else {
    _ = @obstacles.swap_remove(point)
  }
}
