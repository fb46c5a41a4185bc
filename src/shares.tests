test "each piece of work is split among those who pass it" {
  division = divide([Work { at: 5, cents: 100 }, Work { at: 20, cents: 1001 }], [30, 20, 19, 4])
  expect division.shares == [34 + 501, 33 + 500, 33, 0] and division.total == 1101
}

test "work that nobody passes isn't charged" {
  expect divide([Work { at: 9, cents: 500 }], [8]).shares == [0]
  expect divide([Work { at: 9, cents: 500 }], []).total == 0
}

test "dearer work beyond my driveway doesn't change my share by a cent" (
  works: List<(u8, u32)>,
  homes: List<u8>,
  extra: u32,
) {
  sizes: List<Size> = homes.map(home => Size(home))
  before = divide(works.map(((at, cents)) => Work { at, cents }), sizes)
  for index, home in sizes {
    changed = works.map(((at, cents)) => Work { at, cents: if at > home { extra } else { cents } })
    expect divide(changed, sizes).shares[index] == before.shares[index]
  }
}
