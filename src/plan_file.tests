import sim
import ./samples { disk_with, excusing, lane, mill_lane_file, random_plan }

test "a plan reads back as it was" (seed: u32, prices: Prices, name: plan.Name) {
  var drawn = random_plan(seed)
  drawn.set_prices(prices)
  if copy drawn.households.first() is some(first) {
    drawn.put_household(Household { ..first, name }) catch _ {}
  }

  if copy drawn.turnouts.first() is some(first) {
    drawn.put_turnout(Turnout { ..first, quote: prices.trim_per_square })
  }

  drawn.rule_out(drawn.lane_end())
  expect decode(encode(drawn)) == drawn
}

fn problem_with(fields: Str) -> Text {
  _ = decode(`{"lane":[{"x":0,"y":0},{"x":1,"y":0}],` + fields + "}") catch e { return e.message }
  "none"
}

test "a file that breaks a rule of the map is refused" {
  expect decode(`{"lane":[]}`) fails FileError { .. }
  expect decode(`{"lane":[{"x":0,"y":0},{"x":2,"y":0}]}`) fails FileError { .. }
  expect problem_with(`"hedges":[{"x":1,"y":1}]`) == "none"
  expect problem_with(`"hedges":[{"x":1,"y":0}]`) == "at x 1, y 0: The lane is already there."
  expect problem_with(`"hedges":[{"x":1,"y":1}],"buildings":[{"x":1,"y":1}]`)
    .contains("same square")
  expect problem_with(`"households":[{"name":"A","driveway":{"x":5,"y":5},"vehicle":5}]`)
    .contains("beside the lane")
  expect problem_with(`"turnouts":[{"square":{"x":1,"y":0},"length":0}]`).contains("length")
  expect problem_with(`"ruled_out":[{"x":1,"y":1}]`).contains("Only a square of the lane")
  expect problem_with(`"prices":{"trim_per_square":-1}`).contains("trim_per_square")
  expect problem_with(`"ponds":[]`).contains("isn't known")
}

test "whatever is out of place in a file, the refusal gives its square and never the cursor" {
  (x, y) = (each(0..4), each(-1..3))
  square = `{"x":` + "{x}" + `,"y":` + "{y}" + "}"
  problem = problem_with(
    each(
      `"hedges":[` + square + "]",
      `"trims":[` + square + "]",
      `"buildings":[` + square + "]",
      `"households":[{"name":"A","vehicle":5,"driveway":` + square + "}]",
      `"turnouts":[{"length":5,"square":` + square + "}]",
      `"ruled_out":[` + square + "]",
    )
  )

  expect problem == "none" or problem.starts_with("at x {x}, y {y}: ")
  expect not problem.contains("cursor")
}

test "the example opens" { expect decode(mill_lane_file).households.size == 4 }

test "a file from before squares could be ruled out has none" {
  expect not mill_lane_file.contains("ruled_out") and decode(mill_lane_file).ruled_out.is_empty()
}

test "a file from before households could be excused has everybody paying" {
  expect not mill_lane_file.contains("excused")
  expect decode(mill_lane_file).households.all(household => not household.is_excused)
}

test "the file keeps who's excused" {
  households = decode(encode(excusing(decode(mill_lane_file), ["Cole"]))).households
  expect households.filter(each => each.is_excused).map(each => "{each.name}") == ["Cole"]
}

test "whatever the disk does, the file is a whole plan, and a later save gets through"
    with Fs, Disk, FileInfo, FileControl = disk_with(encode(lane([(:right, 1)]))) {
  var (file, _) = open("lane.json")
  var last_saved = 1
  simulate(
    () => for squares in 2..=4 {
      file.save(lane([(:right, squares)])) catch _ { continue }
      last_saved = squares
    }
  )

  Disk.restart(Sim.below(9))
  found = decode(Fs.files["lane.json"])
  expect found == lane([(:right, found.lane.size - 1)]) and found.lane.size - 1 >= last_saved

  file.save(lane([(:right, 5)]))
  expect decode(Fs.files["lane.json"]) == lane([(:right, 5)])
}

test "whatever the disk does, a file that isn't a plan is never taken for a new one"
    with Fs, Disk, FileInfo, FileControl = disk_with("shopping list") {
  simulate(() => { expect open("lane.json") fails FileError { .. } })
}

test "whatever the disk does, somebody else's change is never overwritten"
    with Fs, Disk, FileInfo, FileControl = disk_with(encode(lane([(:right, 1)]))) {
  var (file, _) = open("lane.json")
  file.save(lane([(:right, 2)]))

  // Putting back the version that this program opened is a change too.
  theirs = encode(lane([(:right, each(1, 9))]))
  io.save("lane.json", theirs)
  simulate(() => { expect file.save(lane([(:right, 3)])) fails FileError { .. } })

  expect Fs.files["lane.json"] == theirs
}

test "a save that was refused doesn't make somebody else's later save ours"
    with Fs, Disk, FileInfo, FileControl = disk_with(encode(lane([(:right, 1)]))) {
  var (first, _) = open("lane.json")
  var (second, _) = open("lane.json")
  first.save(lane([(:right, 2)]))
  expect second.save(lane([(:right, 3)])) fails FileError { .. }

  first.save(lane([(:right, 3)]))
  expect second.save(lane([(:right, 2)])) fails FileError { .. }
  expect decode(Fs.files["lane.json"]) == lane([(:right, 3)])
}

test "of two copies that take turns, each only replaces what it last opened or saved" (
  turns: List<(Bool, u8)>,
) with Fs, Disk, FileInfo, FileControl = disk_with(encode(lane([(:right, 1)]))) {
  var files = [open("lane.json").0, open("lane.json").0], last_seen = [1, 1], on_disk = 1
  for (is_first, pick) in turns {
    (who, squares) = (if is_first { 0 } else { 1 }, 1 + Int(pick) % 3)
    if on_disk == last_seen[who] or on_disk == squares {
      files[who].save(lane([(:right, squares)]))
      (last_seen[who], on_disk) = (squares, squares)
    } else {
      expect files[who].save(lane([(:right, squares)])) fails FileError { .. }
    }

    expect decode(Fs.files["lane.json"]) == lane([(:right, on_disk)])
  }
}
