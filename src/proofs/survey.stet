// What a survey's claims mean for the people on the lane, in terms of the drawing.
part of survey

// Drivers never see through a hedge or a building. Where they first see each other, no point on the
// line between them, `part / whole` of the way along it, is in such a square or on its edge.
pub proof fn never_sees_through_the_drawing(
  plan: Plan,
  survey: Survey,
  meeting: Meeting,
  square: Point,
  part: Int,
  whole: Int,
) {
  require survey.is_of(plan), survey.meetings.has(meeting)
  require plan.obstacles.has(square), plan.obstacles[square] != :trimmed
  require 0 <= part <= whole, whole > 0

  spec one = plan.lane[meeting.seen.inbound]
  spec other = plan.lane[meeting.seen.outbound]
  claim not sight.is_inside(square, one, other, part, whole)

  if sight.is_inside(square, one, other, part, whole) {
    sight.inside_is_touched(square, one, other, part, whole)
  }
}

// A household never pulls into a turnout that's too short for its vehicle, or a neighbor's
// driveway.
pub proof fn gives_way_where_it_fits(
  plan: Plan,
  survey: Survey,
  meeting: Meeting,
  household: Size,
) {
  require survey.is_of(plan), survey.meetings.has(meeting), household < plan.households.size
  require household
    == if meeting.outcome.side == :inbound { meeting.inbound } else { meeting.outbound }

  spec place = meeting.outcome.place
  claim place == 0
    or joins_at(plan.lane, plan.households[household].driveway, place)
    or any turnout in plan.turnouts {
      plan.lane.get(place) == turnout.square
        and plan.households[household].vehicle <= turnout.length
    }
}

// Whoever is excused, the drivers, their meetings and their reverses are all the same.
pub proof fn excusing_changes_no_meeting(plan: Plan, other: Plan) {
  require identical(
    (plan.lane, plan.obstacles, plan.turnouts),
    (other.lane, other.obstacles, other.turnouts),
  )

  require plan.households.size == other.households.size
  require every index, household in plan.households {
    household == Household { ..other.households[index], is_excused: household.is_excused }
  }

  claim if Survey.new(plan) returns survey and Survey.new(other) returns same {
    identical(survey, same)
  }

  // Only the drivers come from the households.
  if drivers_of(plan) returns drivers and drivers_of(other) returns same {
    prove every index in 0..plan.households.size { drivers[index] == same[index] }
  }
}

// Nobody has to back up farther than the longest reverse that's shown, whichever two drivers meet,
// and whenever each of them set off.
pub proof fn none_is_longer(
  plan: Plan,
  survey: Survey,
  inbound: Size,
  outbound: Size,
  seen: Sighting,
) {
  require survey.is_of(plan)
  require inbound < survey.drivers.size, outbound < survey.drivers.size, inbound != outbound
  require survey.drivers[inbound].home >= seen.inbound
  require is_first_sighting(plan.lane, survey.blockers, survey.drivers[outbound].home, seen)
  claim can_pass_within(
    survey.drivers[inbound],
    survey.drivers[outbound],
    seen,
    survey.bays,
    survey.longest_reverse(),
  )

  prove has_meeting(survey.meetings, outbound, seen.inbound + seen.outbound)

  if survey.meetings.first_where(
    each => each.outbound == outbound
      and each.seen.inbound + each.seen.outbound == seen.inbound + seen.outbound
  ) is some(meeting) {
    prove survey.can_happen(plan.lane, meeting) and survey.is_worst_case(meeting)

    // A driver has only one first sighting for each timing.
    prove meeting.seen == seen
  }
}
