// A scheme is chosen by the meetings on the lane as it is. This shows that they tell just what a
// new survey would find, once its turnouts were built.
part of scheme

// Wherever somebody backs up farther than `limit`, one of the two is that close to one of the
// places.
spec fn serves(places: [Size], meetings: [Meeting], limit: Int) -> Bool {
  every meeting in meetings {
    meeting.outcome.reverse <= limit
      or has_place_in(places, meeting.seen.inbound - limit, meeting.seen.outbound + limit)
  }
}

// It's the cheapest within the budget that serves the meetings, or none if there's no such.
spec fn is_cheapest_for(
  found: Cover?,
  limit: Int,
  meetings: [Meeting],
  prices: [Size?],
  budget: Int?,
) -> Bool {
  (if found is some(cover) {
    are_sites(cover.places, prices)
      and serves(cover.places, meetings, limit)
      and cover.cents == cost_of(cover.places, prices)
      and is_within_budget(cover.cents, budget)
  })
    and every other: [Size] {
      if are_sites(other, prices)
          and serves(other, meetings, limit)
          and is_within_budget(cost_of(other, prices), budget) {
        found is some(cover) and cover.cents <= cost_of(other, prices)
      }
    }
}

spec fn Addition.fits_passers(self, drivers: [Driver]) -> Bool {
  every driver in drivers { driver.home < @at or driver.length <= @turnout.length }
}

// Turnouts change nothing about who drives, or what they can see.
proof fn same_drivers_and_views(plan: Plan, survey: Survey, after: Plan, later: Survey) {
  require survey.is_of(plan), later.is_of(after), differs_only_in_turnouts(plan, after)
  claim survey.drivers == later.drivers
  claim every one: Point {
    every other: Point {
      is_clear(survey.blockers, one, other) == is_clear(later.blockers, one, other)
    }
  }

  prove every point: Point { survey.blockers.has(point) == later.blockers.has(point) }
  prove every index in 0..plan.households.size { survey.drivers[index] == later.drivers[index] }
  prove every index, driver in survey.drivers { driver == later.drivers[index] }
}

// Every meeting of one survey has its like in the other.
proof fn has_counterpart(plan: Plan, survey: Survey, after: Plan, later: Survey, meeting: Meeting) {
  require survey.is_of(plan), later.is_of(after), differs_only_in_turnouts(plan, after)
  require later.meetings.has(meeting)
  claim any each in survey.meetings {
    each.outbound == meeting.outbound and each.seen == meeting.seen
  }

  same_drivers_and_views(plan, survey, after, later)
  prove later.can_happen(after.lane, meeting)
  prove has_meeting(survey.meetings, meeting.outbound, meeting.seen.inbound + meeting.seen.outbound)
  if survey.meetings.first_where(
    each => each.outbound == meeting.outbound
      and each.seen.inbound + each.seen.outbound == meeting.seen.inbound + meeting.seen.outbound
  ) is some(like) {
    prove survey.can_happen(plan.lane, like)
    prove like.seen == meeting.seen
  }
}

proof fn gains_only_places(
  plan: Plan,
  survey: Survey,
  after: Plan,
  later: Survey,
  places: [Size],
  driver: Driver,
  place: Int,
) {
  require are_bays_of(plan, survey.bays),
    are_bays_of(after, later.bays),
    builds_only_at(after, plan, places)
  require can_pull_aside(driver, later.bays, place)
  claim can_pull_aside(driver, survey.bays, place) or any at in places { at == place }
}

// Turnouts only shorten a reverse by being close enough to back up to.
proof fn leaves_no_less(plan: Plan, survey: Survey, after: Plan, later: Survey, places: [Size]) {
  require survey.is_of(plan), later.is_of(after), builds_only_at(after, plan, places)
  claim serves(places, survey.meetings, later.longest_reverse())

  same_drivers_and_views(plan, survey, after, later)
  limit = later.longest_reverse()
  prove every meeting in survey.meetings {
    meeting.outcome.reverse <= limit
      or has_place_in(places, meeting.seen.inbound - limit, meeting.seen.outbound + limit)
  } by {
    prove survey.can_happen(plan.lane, meeting)
    none_is_longer(after, later, meeting.inbound, meeting.outbound, meeting.seen)
    prove every driver: Driver {
      every place: Int {
        if can_pull_aside(driver, later.bays, place) {
          can_pull_aside(driver, survey.bays, place) or any at in places { at == place }
        }
      }
    } by {
      gains_only_places(plan, survey, after, later, places, driver, place)
    }
  }
}

// A driver can pull aside wherever they could before, and at each addition that they pass.
proof fn keeps_and_gains_places(
  plan: Plan,
  survey: Survey,
  after: Plan,
  later: Survey,
  additions: [Addition],
  driver: Driver,
) {
  require are_bays_of(plan, survey.bays),
    are_bays_of(after, later.bays),
    is_built(after, plan, additions)
  require survey.drivers.has(driver)
  require every addition in additions {
    addition.is_allowed(plan) and addition.fits_passers(survey.drivers)
  }

  claim every place: Int {
    if can_pull_aside(driver, survey.bays, place) { can_pull_aside(driver, later.bays, place) }
  }

  claim every addition in additions {
    if addition.at <= driver.home { can_pull_aside(driver, later.bays, addition.at) }
  }

  prove every addition in additions {
    any bay in later.bays {
      bay.at == addition.at and bay.length == addition.turnout.length
    }
  } by {
    if after.turnouts.find(addition.turnout) is some(index) {
      prove later.bays[index].at == addition.at
    }
  }

  prove every index, before in survey.bays {
    any bay in later.bays { bay.at == before.at and bay.length >= before.length }
  } by {
    if after.turnouts.find(plan.turnouts[index]) is some(kept) {
      prove later.bays[kept].at == before.at
    } else if additions.first_where(each => each.turnout.square == plan.turnouts[index].square)
        is some(addition) {
      prove addition.at == before.at and addition.turnout.length >= before.length
    }
  }
}

// One of the two drivers can use any addition that's close enough, or else their own driveway.
proof fn leaves_no_more(
  plan: Plan,
  survey: Survey,
  after: Plan,
  later: Survey,
  additions: [Addition],
  places: [Size],
  limit: Size,
) {
  require survey.is_of(plan), later.is_of(after), is_built(after, plan, additions)
  require every addition in additions {
    addition.is_allowed(plan) and addition.fits_passers(survey.drivers)
  }

  require places == additions.map(addition => addition.at), serves(places, survey.meetings, limit)
  claim later.longest_reverse() <= limit

  same_drivers_and_views(plan, survey, after, later)
  prove every meeting in later.meetings { meeting.outcome.reverse <= limit } by {
    prove later.can_happen(after.lane, meeting)
    (inbound, outbound) = (survey.drivers[meeting.inbound], survey.drivers[meeting.outbound])
    keeps_and_gains_places(plan, survey, after, later, additions, inbound)
    keeps_and_gains_places(plan, survey, after, later, additions, outbound)
    has_counterpart(plan, survey, after, later, meeting)
    if survey.meetings.first_where(
      each => each.outbound == meeting.outbound and each.seen == meeting.seen
    ) is some(like) {
      if like.outcome.reverse <= limit {
        prove can_pass_within(inbound, outbound, meeting.seen, survey.bays, like.outcome.reverse)
      } else if places.find_where(
        at => meeting.seen.inbound - limit <= at <= meeting.seen.outbound + limit
      ) is some(index) {
        prove additions[index].at == places[index]
        prove can_pull_aside(outbound, later.bays, outbound.home)
      }
    }
  }
}

// Building on other squares doesn't change what an addition costs.
proof fn keeps_its_price(plan: Plan, before: Plan, done: [Addition], addition: Addition) {
  require is_built(before, plan, done), is_priced_at(plan, addition.turnout, addition.cents)
  require every each in done { each.turnout.square != addition.turnout.square }
  claim is_priced_at(before, addition.turnout, addition.cents)
}

proof fn adds_its_price(before: Plan, after: Plan, addition: Addition) {
  require is_priced_at(before, addition.turnout, addition.cents), after.prices == before.prices
  require after.turnouts
    == if before.turnouts.find_where(other => other.square == addition.turnout.square)
        is some(index) {
          before.turnouts.with_item_at(index, addition.turnout)
        } else {
          before.turnouts + [addition.turnout]
        }

  claim turnouts_cost(after) == turnouts_cost(before) + addition.cents
}

pub proof fn changes_the_plan(scheme: Scheme, plan: Plan) {
  require scheme.is_for(plan)
  claim scheme.plan.turnouts != plan.turnouts
}
