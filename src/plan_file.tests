import ./samples { random_plan }

test "a plan reads back as it was" (seed: u32, prices: Prices, name: plan.Name) {
  var drawn = random_plan(seed)
  drawn.set_prices(prices)
  if copy drawn.households.first() is some(first) {
    drawn.put_household(Household { ..first, name }) catch _ {}
  }

  if copy drawn.turnouts.first() is some(first) {
    drawn.put_turnout(Turnout { ..first, quote: prices.trim_per_square })
  }

  expect decode(encode(drawn)) == drawn
}

fn problem_with(fields: Str) -> Text {
  _ = decode(`{"lane":[{"x":0,"y":0},{"x":1,"y":0}],` + fields + "}") catch e { return e.message }
  "none"
}

test "a file that breaks a rule of the map is refused" {
  expect decode(`{"lane":[]}`) fails FileError { .. }
  expect decode(`{"lane":[{"x":0,"y":0},{"x":2,"y":0}]}`) fails FileError { .. }
  expect problem_with(`"hedges":[{"x":1,"y":1}]`) == "none"
  expect problem_with(`"hedges":[{"x":1,"y":0}]`) == "at x 1, y 0: The lane is already there."
  expect problem_with(`"hedges":[{"x":1,"y":1}],"buildings":[{"x":1,"y":1}]`)
    .contains("same square")
  expect problem_with(`"households":[{"name":"A","driveway":{"x":5,"y":5},"vehicle":5}]`)
    .contains("beside the lane")
  expect problem_with(`"turnouts":[{"square":{"x":1,"y":0},"length":0}]`).contains("length")
  expect problem_with(`"prices":{"trim_per_square":-1}`).contains("trim_per_square")
  expect problem_with(`"ponds":[]`).contains("isn't known")
}

const example: [u8] = embed "../examples/mill-lane.json"

test "the example opens" { expect decode(example).households.size == 4 }
