import ./model
import ./plan { Turnout }
import ./samples { at, blind_bend, lane, random_plan, settle }

test "every square's longest reverse is what driving each pair of vehicles finds" (seed: u32) {
  plan = random_plan(seed)
  survey = Survey.new(plan)
  expected = model.reverses_by_spot(plan)
  expect survey.worst_by_spot.map(meeting => Int(meeting.outcome.reverse)) == expected
  expect survey.longest_reverse() == (expected.max() else 0)
  expect survey.meetings.all(meeting => {
    meeting.inbound != meeting.outbound
      and survey.drivers[meeting.inbound].home >= meeting.seen.outbound
  })
}

test "each driver's reverse at each timing is what driving each pair of vehicles finds" (
  seed: u32,
) {
  plan = random_plan(seed)
  found = Survey.new(plan).meetings
    .map(
      each => (
        (Int(each.outbound), each.seen.inbound + each.seen.outbound),
        Int(each.outcome.reverse),
      )
    )
    .filter(((_, squares)) => squares > 0)
  expected =
    model.reverses(plan).map((key, squares) => (key, squares)).filter(((_, squares)) => squares > 0)
  expect found.sorted() == expected.sorted()
}

test "most of the random plans make somebody back up" {
  expect List
      .filled_by(100, seed => Survey.new(random_plan(u32(seed))))
      .count(survey => survey.longest_reverse() > 0)
    > 50
}

test "nobody meets on a lane with no driveways" {
  expect Survey.new(lane([(:right, 9)])).meetings.is_empty()
}

test "nobody backs up on a straight lane" {
  var plan = lane([(:right, 30)])
  settle(edit plan, "Ames", at(31, 0))
  plan.hedge_both_sides()
  expect Survey.new(plan).worst() is none
}

test "at a blind bend, somebody backs up half the lane" {
  expect Survey.new(blind_bend()).longest_reverse() == 20
}

test "a turnout at the bend is no help to two vehicles that are too long for it" {
  var plan = blind_bend()
  plan.put_turnout(Turnout { square: at(20, 0), length: 5 })
  settle(edit plan, "Ames", at(20, 21), 10)
  expect Survey.new(plan).longest_reverse() == 0
  settle(edit plan, "Bell", at(21, 20), 6)
  expect Survey.new(plan).longest_reverse() == 20
}

test "another turnout or trim never makes anyone back up farther" (seed: u32, pick: u8) {
  var plan = random_plan(seed)
  before = Survey.new(plan).meetings
  square = plan.lane[1 + pick % (plan.lane.size - 1)]
  if plan.turnout_at(square) is none { plan.put_turnout(Turnout { square, length: 6 }) }
  for point in square.around(2) { plan.trim(point) }
  for index, after in Survey.new(plan).meetings {
    expect after.outcome.reverse <= before[index].outcome.reverse
  }
}
