fn paying(places: [Size]) -> List<Home> { places.map(at => Home { at }) }

test "each piece of work is split among those who pass it" {
  division =
    divide([Work { at: 5, cents: 100 }, Work { at: 20, cents: 1001 }], paying([30, 20, 19, 4]))
  expect division.shares == [34 + 501, 33 + 500, 33, 0] and division.total == 1101
}

test "an excused household gets no part, and no odd cent" {
  homes = [Home { at: 30, is_excused: true }] + paying([20, 19, 5])
  expect divide([Work { at: 5, cents: 101 }], homes).shares == [0, 34, 34, 33]
}

test "work that nobody passes isn't charged" {
  expect divide([Work { at: 9, cents: 500 }], paying([8])).shares == [0]
  expect divide([Work { at: 9, cents: 500 }], []).total == 0
}

test "dearer work beyond my driveway doesn't change my share by a cent" (
  works: List<(u8, u32)>,
  places: List<(u8, Bool)>,
  extra: u32,
) {
  homes = places.map(((at, is_excused)) => Home { at, is_excused })
  before = divide(works.map(((at, cents)) => Work { at, cents }), homes)
  for index, home in homes {
    changed =
      works.map(((at, cents)) => Work { at, cents: if at > home.at { extra } else { cents } })
    expect divide(changed, homes).shares[index] == before.shares[index]
  }
}
