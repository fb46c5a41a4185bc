import random
import ./samples { random_plan, settle }

test "each driver is called by their household's name as it's written, or else a visitor" (
  seed: u32,
) {
  var plan = random_plan(seed), rng = random.new(seed)
  if copy plan.households.get(rng.below(3)) is some(household) {
    names = ["Visitor", "visitor", "A visitor", "a visitor", "The Visitors", "de Vries"]
    settle(edit plan, names[rng.below(names.size)], household.driveway, household.vehicle)
  }

  households = plan.households.map(household => "{household.name}")
  (at_start, within) = (households + ["A visitor"], households + ["a visitor"])
  survey = Survey.new(plan)
  for meeting in survey.meetings {
    told = sighting(plan, survey, meeting)
    expect told.starts_with("{at_start[meeting.inbound]} (in, ")
    expect told.contains(") and {within[meeting.outbound]} (out, ")

    yielder = if meeting.outcome.side == :inbound { meeting.inbound } else { meeting.outbound }
    action = if meeting.outcome.reverse > 0 { "backs up" } else { "pulls aside" }
    expect outcome(plan, survey, meeting).starts_with("{at_start[yielder]} {action}")
  }
}
