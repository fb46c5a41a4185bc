// Finds the hedges that are worth trimming. One square seldom opens a view, so a trim is a patch of
// them, of which only the squares that are in somebody's way are cut.
import ./grid { Point }
import ./plan { Plan }
import ./score { Score }
import ./sight { Sighting, all_touched, is_clear, touches }
import ./survey { Meeting, Survey }

// A patch is the hedge within this many squares of a hedge square, across and down.
pub const patch_reach = 4

// `score` is the lane's once these squares are trimmed.
pub data Trim { squares: List<Point>, score: Score }

// Two drivers would see each other from these squares if these hedges were cut.
data View { seen: Sighting, hedges: List<Point> }

// Returns a trim for each of the patches that help most, if any helps. `troubles` are the meetings
// in which somebody backs up.
pub fn most_helpful_trims(plan: Plan, survey: Survey, troubles: [Meeting]) -> List<Trim> {
  hedges = passed_hedges(plan, survey)
  var by_timing = Map<Size, List<Size>>()
  for index, meeting in troubles {
    by_timing.get_or_insert(meeting.seen.timing(), []).push(index)
  }

  // For each timing, the views are listed from the earliest to the latest.
  var views = List<View>(), by_center = Map<Point, List<Size>>()
  for sum, indexes in by_timing {
    latest = indexes.map(index => troubles[index].seen.outbound).min() else panic("it has one")
    for outbound in reverse latest + 1..min(sum + 1, survey.worst_by_spot.size) {
      seen = Sighting { inbound: sum - outbound, outbound }
      view = blocked_view(plan, survey, hedges, seen) else continue
      for center in centers(view, hedges) { by_center.get_or_insert(center, []).push(views.size) }
      views.push(view)
    }
  }

  patches = by_center.map(
    (_, opened) => (copy opened, score_with(survey, troubles, by_timing, views, opened))
  )

  best = patches.map(((_, score)) => score).min() else return []
  if best == Score.of_survey(survey) { return [] }
  patches.filter(((_, score)) => score == best).map(((opened, score)) => Trim {
    squares: needed_hedges(
      views,
      opened,
      fewer => score_with(survey, troubles, by_timing, views, fewer) == score,
    ),
    score,
  })
}

// Leaves each hedge of the opened views standing in turn, if the views that remain help as much.
fn needed_hedges(views: [View], opened: [Size], helps_as_much: fn([Size]) -> Bool) -> List<Point> {
  var needed = copy opened
  for hedge in hedges_in(views, opened) {
    fewer = needed.filter(index => not views[index].hedges.has(hedge))
    if helps_as_much(fewer) { needed = fewer }
  }

  hedges_in(views, needed)
}

fn hedges_in(views: [View], opened: [Size]) -> List<Point> {
  Set.of(opened.flat_map(index => views[index].hedges)).keys()
}

// The hedges that some household passes, whether or not it's excused.
fn passed_hedges(plan: Plan, survey: Survey) -> Set<Point> {
  var hedges = Set<Point>()
  for point, obstacle in plan.obstacles {
    if obstacle == :hedge and plan.trim_place(point) < survey.worst_by_spot.size {
      hedges.add(point)
    }
  }

  hedges
}

// Returns none if the view is clear already, or if no one patch could clear it.
fn blocked_view(plan: Plan, survey: Survey, hedges: Set<Point>, seen: Sighting) -> View? {
  require seen.outbound < plan.lane.size
  spec from = plan.lane[seen.inbound]
  spec to = plan.lane[seen.outbound]

  // A view lists just what's in the way, and all of that can be cut.
  claim if result is some(view) {
    view.seen == seen and view.hedges.all(hedge => hedges.has(hedge)) and every point: Point {
      view.hedges.has(point) == (survey.blockers.has(point) and touches(from, to, point.x, point.y))
    }
  }

  // No view is passed over that one patch could open.
  claim if result is none and not is_clear(survey.blockers, from, to) {
    every center: Point {
      any blocker in survey.blockers {
        touches(from, to, blocker.x, blocker.y)
          and not (hedges.has(blocker) and blocker.is_within(patch_reach, center))
      }
    }
  }

  in_the_way = try all_touched(
    plan.lane[seen.inbound],
    plan.lane[seen.outbound],
    point => survey.blockers.has(point),
    (point, first) => hedges.has(point) and point.is_within(2 * patch_reach, first),
  )

  if in_the_way.is_empty() { none } else { View { seen, hedges: in_the_way } }
}

// Returns the center of each patch that has all of the view's hedges in it.
fn centers(view: View, hedges: Set<Point>) -> List<Point> {
  view.hedges[0].around(patch_reach).filter(center => {
    view.hedges.all(hedge => hedge.is_within(patch_reach, center)) and hedges.has(center)
  })
}

// Replays each troubled meeting from the earliest of the opened views that its drivers would have.
fn score_with(
  survey: Survey,
  troubles: [Meeting],
  by_timing: Map<Size, List<Size>>,
  views: [View],
  opened: [Size],
) -> Score {
  var replayed: List<Size?> = List.filled(troubles.size, none)
  for view_index in opened {
    view = views[view_index]
    for index in by_timing[view.seen.timing()] {
      meeting = troubles[index]
      is_earlier =
        meeting.seen.outbound < view.seen.outbound <= survey.drivers[meeting.outbound].home
      if not is_earlier or replayed[index] is not none { continue }
      replayed[index] = survey.meet(meeting.outbound, view.seen).outcome.reverse
    }
  }

  var score = Score {}
  for index, meeting in troubles { score.add(replayed[index] else meeting.outcome.reverse) }
  score
}
