// Keeps a plan in a JSON file.
import io
import json { Json }
import ./grid { Point }
import ./plan { Household, Obstacle, Plan, Prices, Refusal, Turnout, mouth }

data Saved {
  lane: List<Point>,
  hedges: List<Point> = [],
  trims: List<Point> = [],
  buildings: List<Point> = [],
  households: List<Household> = [],
  turnouts: List<Turnout> = [],
  ruled_out: List<Point> = [],
  prices: Prices = Prices {},
}

Saved is Json { is_saved = true }

pub data FileError { message: Text }

fn encode(plan: Plan) -> List<u8> {
  text = json.encode(Saved {
    lane: plan.lane,
    hedges: squares_of(plan, :hedge),
    trims: squares_of(plan, :trimmed),
    buildings: squares_of(plan, :building),
    households: plan.households,
    turnouts: plan.turnouts,
    ruled_out: plan.ruled_out.keys(),
    prices: plan.prices,
  })

  concat([text, "\n"])
}

fn squares_of(plan: Plan, kind: Obstacle) -> List<Point> {
  plan.obstacles.filter_map((point, obstacle) => if obstacle == kind { some(point) } else { none })
}

// A file may have been edited by hand, so its plan is drawn again by the same edits as a user's.
fn decode(bytes: [u8]) -> Plan {
  saved = json.decode_saved<Saved>(bytes) catch e { fail FileError { message: "{e}" } }
  if saved.lane.first() != mouth {
    fail FileError { message: "the lane has to start at x 0, y 0" }
  }

  var plan = Plan.new()
  for point in saved.lane[1..] { at_square(point, () => plan.extend_lane(point)) }
  for point in saved.hedges { at_square(point, () => plan.put_obstacle(point, :hedge)) }
  for point in saved.trims { at_square(point, () => plan.put_obstacle(point, :trimmed)) }
  for point in saved.buildings { at_square(point, () => plan.put_obstacle(point, :building)) }
  for household in saved.households {
    at_square(household.driveway, () => plan.put_household(household))
  }

  for turnout in saved.turnouts { at_square(turnout.square, () => plan.put_turnout(turnout)) }
  for point in saved.ruled_out { at_square(point, () => plan.rule_out(point)) }
  plan.set_prices(saved.prices)

  // If one thing replaced another, the next save would lose it.
  if plan.obstacles.size != saved.hedges.size + saved.trims.size + saved.buildings.size
      or plan.households.size != saved.households.size
      or plan.turnouts.size != saved.turnouts.size {
    fail FileError { message: "two things are on the same square" }
  }

  plan
}

fn at_square(point: Point, draw: fn() fails Refusal) {
  draw() catch refusal {
    fail FileError { message: "at x {point.x}, y {point.y}: {refusal.message}" }
  }
}

// `ours` is what the file may hold without anyone else having changed it. That's what was last read
// or saved, or any write since then that was begun and seemed to fail.
pub type PlanFile { path: Path, ours: List<List<u8>> }

// A file that's missing is a new plan.
pub fn open(take path: Path) -> (PlanFile, Plan) {
  bytes = io.read(path) catch e {
    if e.reason is :missing { return (PlanFile { path, ours: [] }, Plan.new()) }
    fail FileError { message: "{e}" }
  }

  plan = decode(bytes)
  (PlanFile { path, ours: [bytes] }, plan)
}

// It won't overwrite what another program, or another copy of this one, has put in the file.
pub fn PlanFile.save(edit self, plan: Plan) {
  bytes = encode(plan)
  io.update(@path, contents => {
    if contents is some(found) and found != bytes and not @ours.any(known => known == found) {
      fail FileError { message: "something else has changed the file" }
    }

    @ours.push_unique(bytes)
    copy bytes
  }) catch io.Error(e) {
    fail FileError { message: "{e}" }
  }

  @ours = [bytes]
}

// For when the file can't be written.
pub fn print(plan: Plan) { Console.print(encode(plan).utf8_lossy().trim()) }
