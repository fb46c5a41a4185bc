// Which of two drivers gives way, and where. Every position is a distance along the lane, in
// squares from the road.
import ./plan { Length }
import ./sight { Sighting }

// A driver goes back and forth between the road and the driveway at `home`.
pub data Driver { home: Size, length: Length }

// A turnout, as a driver meets it.
pub data Bay { at: Size, length: Length }

pub type Side = inbound | outbound

// The driver on `side` pulls aside at `place`, after backing up `reverse` squares.
pub data Outcome { side: Side, place: Size, reverse: Size }

// A driver can pull out onto the road, into their own driveway, or into a turnout that's long
// enough.
pub spec fn can_pull_aside(driver: Driver, bays: [Bay], place: Int) -> Bool {
  place == 0
    or place == driver.home
    or any bay in bays { bay.at == place and driver.length <= bay.length }
}

// Whether one of the two can get out of the way by backing up no more than `limit` squares.
pub spec fn can_pass_within(
  inbound: Driver,
  outbound: Driver,
  seen: Sighting,
  bays: [Bay],
  limit: Int,
) -> Bool {
  any place: Int {
    (can_pull_aside(inbound, bays, place) and seen.inbound - limit <= place <= seen.outbound)
      or (can_pull_aside(outbound, bays, place) and seen.inbound <= place <= seen.outbound + limit)
  }
}

// Whoever has less far to back up gives way. If either can pull aside somewhere between them,
// nobody backs up at all. Neither can reach a place that's behind the other.
pub spec fn is_right_outcome(
  inbound: Driver,
  outbound: Driver,
  seen: Sighting,
  bays: [Bay],
  outcome: Outcome,
) -> Bool {
  is_possible = match outcome.side {
    :inbound => can_pull_aside(inbound, bays, outcome.place)
      and outcome.place <= seen.outbound
      and outcome.reverse == max(seen.inbound - outcome.place, 0)
    :outbound => can_pull_aside(outbound, bays, outcome.place)
      and outcome.place >= seen.inbound
      and outcome.reverse == max(outcome.place - seen.outbound, 0)
  }

  is_possible
    and every place: Int {
      if can_pull_aside(inbound, bays, place) and place <= seen.outbound {
        outcome.reverse <= max(seen.inbound - place, 0)
      }
    }
    and every place: Int {
      if can_pull_aside(outbound, bays, place) and place >= seen.inbound {
        outcome.reverse <= max(place - seen.outbound, 0)
      }
    }
}

pub fn give_way(inbound: Driver, outbound: Driver, seen: Sighting, bays: [Bay]) -> Outcome {
  require seen.outbound <= outbound.home
  claim is_right_outcome(inbound, outbound, seen, bays, result)

  behind_inbound = last_place(inbound, bays, seen.outbound)
  behind_outbound = first_place(outbound, bays, seen.inbound)
  inbound_reverse = max(seen.inbound - behind_inbound, 0)
  outbound_reverse = max(behind_outbound - seen.outbound, 0)
  if inbound_reverse < outbound_reverse {
    Outcome { side: :inbound, place: behind_inbound, reverse: inbound_reverse }
  } else {
    Outcome { side: :outbound, place: behind_outbound, reverse: outbound_reverse }
  }
}

// A turnout that's too short for both vehicles might as well not be there.
pub proof fn short_turnout_is_no_help(
  inbound: Driver,
  outbound: Driver,
  seen: Sighting,
  bays: [Bay],
  with_short: [Bay],
  short: Bay,
) {
  require seen.outbound <= outbound.home, with_short == bays + [short]
  require short.length < inbound.length, short.length < outbound.length
  claim give_way(inbound, outbound, seen, with_short).reverse
    == give_way(inbound, outbound, seen, bays).reverse

  prove every place: Int {
    can_pull_aside(inbound, with_short, place) == can_pull_aside(inbound, bays, place)
  }

  prove every place: Int {
    can_pull_aside(outbound, with_short, place) == can_pull_aside(outbound, bays, place)
  }
}

// Returns the driver's last place to pull aside that's no farther from the road than `limit`.
fn last_place(driver: Driver, bays: [Bay], limit: Size) -> Size {
  claim can_pull_aside(driver, bays, result) and result <= limit
  claim every place in result + 1..limit + 1 { not can_pull_aside(driver, bays, place) }

  var best: Size = if driver.home <= limit { driver.home } else { 0 }
  for bay in bays {
    if best < bay.at <= limit and driver.length <= bay.length { best = bay.at }
  }

  best
}

// Returns the driver's first place to pull aside that's no nearer the road than `limit`.
fn first_place(driver: Driver, bays: [Bay], limit: Size) -> Size {
  require limit <= driver.home
  claim can_pull_aside(driver, bays, result) and result >= limit
  claim every place in limit..result { not can_pull_aside(driver, bays, place) }

  if limit == 0 { return 0 }
  var best = driver.home
  for bay in bays {
    if limit <= bay.at < best and driver.length <= bay.length { best = bay.at }
  }

  best
}
