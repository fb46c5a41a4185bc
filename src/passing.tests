const car = Driver { home: 100, length: 5 }
const truck = Driver { home: 100, length: 10 }

fn seen(inbound: Size, outbound: Size) -> Sighting { Sighting { inbound, outbound } }

test "with no turnouts, the driver who's nearer the road or home backs up" {
  expect give_way(car, car, seen(20, 24), []) == Outcome { side: :inbound, place: 0, reverse: 20 }
  expect give_way(car, car, seen(80, 84), [])
    == Outcome { side: :outbound, place: 100, reverse: 16 }
}

test "nobody backs up if a turnout lies between them" {
  expect give_way(car, car, seen(20, 24), [Bay { at: each(20..=24), length: 5 }]).reverse == 0
}

test "a truck can't back into a car's turnout, so the car goes farther" {
  bays = [Bay { at: 48, length: 9 }, Bay { at: 60, length: 9 }]
  expect give_way(car, car, seen(50, 52), bays) == Outcome { side: :inbound, place: 48, reverse: 2 }
  expect give_way(truck, car, seen(50, 52), bays)
    == Outcome { side: :outbound, place: 60, reverse: 8 }
  expect give_way(truck, truck, seen(50, 52), bays).reverse == 48
}

test "a vehicle fits a turnout of exactly its length" {
  expect give_way(truck, truck, seen(50, 52), [Bay { at: 48, length: 10 }]).reverse == 2
}

test "a driveway is a place to pull aside only for its own household" {
  near = Driver { home: 55, length: 5 }
  expect give_way(near, car, seen(50, 52), []).reverse == 48
  expect give_way(car, near, seen(50, 52), []).reverse == 3
  expect give_way(near, car, seen(50, 56), []).reverse == 0
}
