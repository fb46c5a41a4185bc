// Plans for tests.
import random
import system { FakeDisk }
import ./grid { Column, Direction, Point, Row }
import ./plan { Household, Length, Plan, Price, Prices, Turnout }
import ./plan_file

pub fn at(x: Column, y: Row) -> Point { Point { x, y } }

// Returns a plan whose lane runs this many squares in each direction in turn.
pub fn lane(legs: [(Direction, Int)]) -> Plan {
  var plan = Plan.new()
  for (direction, squares) in legs {
    for _ in 0..squares {
      next = plan.lane_end().step(direction) else panic("off the paper")
      plan.extend_lane(next) catch refusal { panic("{refusal.message}") }
    }
  }

  plan
}

pub fn settle(edit plan: Plan, name: Str, driveway: Point, vehicle: Length = 5) {
  plan.put_household(Household { name, driveway, vehicle })
}

// Returns the plan with just these households excused.
pub fn excusing(plan: Plan, names: [Str]) -> Plan {
  var after = copy plan
  for household in plan.households {
    is_excused = names.any(name => name == household.name)
    after.put_household(Household { ..household, is_excused })
  }

  after
}

// A hedged lane of 200 m with one bend halfway, and a house at its end.
pub fn blind_bend() -> Plan {
  var plan = lane([(:right, 20), (:down, 20)])
  settle(edit plan, "Ames", at(20, 21))
  plan.hedge_both_sides()
  plan
}

// A hedged lane of 80 m with two bends. Ames lives between them, and Bell at its end.
pub fn bent_lane() -> Plan {
  var plan = lane([(:right, 6), (:down, 4), (:right, 6)])
  settle(edit plan, "Bell", at(13, 4))
  settle(edit plan, "Ames", at(7, 2))
  plan.hedge_both_sides()
  plan
}

pub fn disk_with(bytes: [u8]) -> FakeDisk {
  var disk = FakeDisk.new()
  disk.files["lane.json"] = copy bytes
  disk
}

pub const mill_lane_file: [u8] = embed "../examples/mill-lane.json"

// The example, whose longest reverse is 150 m.
pub fn mill_lane() -> Plan {
  with Fs, Disk, FileInfo, FileControl = disk_with(mill_lane_file) { plan_file.open("lane.json").1 }
}

// These have odd cents, and both ends of the range.
const amounts: List<Price> = [0, 0.01, 33.31, 60, 100.01, 300, 2500.07, 1_000_000]

// A short, winding lane with some of everything.
pub fn random_plan(seed: u32) -> Plan {
  var rng = random.new(seed), plan = lane([(:right, 1)])
  for _ in 0..16 {
    direction = Direction.all[rng.below(4)]
    for _ in 0..=rng.below(5) {
      next = plan.lane_end().step(direction) else break
      if plan.conflict(next) is none { plan.extend_lane(next) }
    }
  }

  density = rng.below(30)
  for square in copy plan.lane {
    for point in square.around(1) {
      if plan.conflict(point) is not none or rng.below(40) >= density { continue }
      plan.put_obstacle(point, if rng.below(12) == 0 { :building } else { :hedge })
      if rng.below(20) == 0 { plan.trim(point) }
    }
  }

  for number in 0..rng.below(12) {
    driveway = plan.lane[rng.below(plan.lane.size)].step(Direction.all[rng.below(4)]) else continue
    if plan.conflict(driveway) is none {
      settle(edit plan, "House {number}", driveway, 4 + rng.below(5))
    }
  }

  for _ in 0..rng.below(4) {
    square = plan.lane[1 + rng.below(plan.lane.size - 1)]
    plan.put_turnout(Turnout { square, length: 4 + rng.below(5) })
  }

  for turnout in copy plan.turnouts {
    if rng.below(3) > 0 {
      plan.put_turnout(Turnout { ..turnout, quote: amounts[rng.below(amounts.size)] })
    }
  }

  plan.set_prices(Prices {
    turnout_per_meter: amounts[rng.below(amounts.size)],
    trim_per_square: amounts[rng.below(amounts.size)],
  })

  for _ in 0..rng.below(8) { plan.rule_out(plan.lane[1 + rng.below(plan.lane.size - 1)]) }

  // Half of the plans excuse some of their households.
  if rng.below(2) == 0 {
    for household in copy plan.households {
      plan.put_household(Household { ..household, is_excused: rng.below(3) == 0 })
    }
  }

  plan
}
