// The state of the interface, and what the user can do to it. It knows nothing about the screen.
import ./bill { Bill }
import ./form { Form, Mistake, Submission }
import ./grid { Direction, Point, meters }
import ./offer { Offer, Suggestion, any_change_is_noticed, most_helpful }
import ./plan { Plan, Refusal, Turnout, mouth }
import ./scheme { Request, Scheme, propose }
import ./survey { Meeting, Survey }

// While a pen is down, it draws wherever the cursor goes.
pub table Pen | activity: Str {
  lane        | "Drawing the lane"
  hedge       | "Planting a hedge"
  building    | "Drawing a building"
  trim        | "Trimming hedges"
  eraser      | "Erasing"
}

// What's open over the map.
pub type Page = map | costs | help

pub type App {
  // The state is copied at every key, so its large parts are shared.
  pub readonly plan: Frozen<Plan>,
  // Goes up whenever the plan changes.
  pub readonly revision: Size = 0,
  pub readonly survey: Frozen<Survey>,
  pub readonly bill: Frozen<Bill>,
  // The longest reverse before the last edit, to compare with.
  pub readonly earlier_reverse: Size? = none,
  pub readonly cursor: Point = mouth,
  pub readonly pen: Pen? = none,
  // A new route for part of the lane, which is only added to the plan when it rejoins the lane. Its
  // first square is the one on the lane where L was pressed, and the rest have been drawn since.
  // It's empty if there's no route.
  pub readonly route: List<Point> = [],
  // The plans that undo and redo go back to, the nearest last.
  past: List<Frozen<Plan>> = [],
  future: List<Frozen<Plan>> = [],
  // Whether the pen has changed the plan since it went down. A whole stroke is undone at once.
  is_mid_stroke: Bool = false,
  // The suggestion or the scheme that's on the map.
  pub readonly offer: Frozen<Offer>? = none,
  pub page: Page = :map,
  pub form: Form? = none,
  // Why the last key did nothing.
  pub notice: Text = "",
  pub save_problem: Text? = none,
  // The square at the top left of the map.
  pub corner: (Int, Int)? = none,
}
  // What's on the screen is never left over from an earlier plan.
  claim @survey.is_of(@plan) and @bill.value == Bill.new(@plan)
  claim if @offer is some(offer) { offer.is_for(@plan) and @route.is_empty() }
  // A plan is saved when its revision has changed, so no edit may go uncounted.
  claim every method {
    @revision > old @revision or (@revision == old @revision and identical(@plan, old @plan))
  }
  // Only the arrows and Esc touch a half-drawn route, or the plan and the history under it. No form
  // is open then, to be submitted.
  claim every pub method except [move, put_tools_away, submit_form] {
    if is_half_drawn(old @route) {
      @route == old @route
        and @cursor == old @cursor
        and identical((@plan, @past, @future), old (@plan, @past, @future))
    }
  }

// It has a square of its own, besides the one that it starts from.
spec fn is_half_drawn(route: [Point]) -> Bool { route.size > 1 }

pub fn App.new(take plan: Plan) -> App {
  App {
    survey: Frozen.of(Survey.new(plan)),
    bill: Frozen.of(Bill.new(plan)),
    plan: Frozen.of(plan),
  }
}

// Every edit of the plan goes through here. It fails if the edit is refused.
fn App.edit_plan(edit self, apply: fn(edit Plan) fails Refusal) {
  // The plan as it was before this edit, or before the stroke that it's part of, is kept for undo.
  claim if @revision == old @revision {
    identical(@plan, old @plan) and identical(@past, old @past)
  } else {
    identical(@past, if old @is_mid_stroke { old @past } else { old @past + [old @plan] })
  }

  var draft: Plan = copy @plan
  apply(edit draft)
  if draft == @plan.value { return }
  if not @is_mid_stroke { @past.push(@plan) }
  @future.clear()
  @set_plan(Frozen.of(draft))
  @is_mid_stroke = @pen is not none
}

// Edits the plan for a key on the map. Returns false, and says why, if that's refused.
fn App.try_edit(edit self, apply: fn(edit Plan) fails Refusal) -> Bool {
  @edit_plan(apply) catch refusal {
    @notice = refusal.message
    return false
  }

  true
}

fn App.set_plan(edit self, take plan: Frozen<Plan>) {
  if not @is_mid_stroke { @earlier_reverse = @survey.longest_reverse() }
  @survey = Frozen.of(Survey.new(plan))
  @bill = Frozen.of(Bill.new(plan))
  @offer = none
  @plan = plan
  @revision += 1
}

pub fn App.undo(edit self) {
  claim if not is_half_drawn(old @route) and (old @past).last() is some(earlier) {
    identical(@plan, earlier)
      and identical(@past + [earlier], old @past)
      and identical(@future, old @future + [old @plan])
  } else {
    identical(@plan, old @plan) and identical(@past, old @past) and identical(@future, old @future)
  }

  if not @begin_command() { return }
  earlier = @past.pop() else return @notice.add("There's nothing to undo.")
  @future.push(@plan)
  @set_plan(earlier)
}

pub fn App.redo(edit self) {
  claim if not is_half_drawn(old @route) and (old @future).last() is some(later) {
    identical(@plan, later)
      and identical(@future + [later], old @future)
      and identical(@past, old @past + [old @plan])
  } else {
    identical(@plan, old @plan) and identical(@past, old @past) and identical(@future, old @future)
  }

  if not @begin_command() { return }
  later = @future.pop() else return @notice.add("There's nothing to redo.")
  @past.push(@plan)
  @set_plan(later)
}

// Whether a route is half drawn. One that's just its starting square has nothing to lose yet.
fn App.is_mid_route(self) -> Bool { @route.size > 1 }

// Every command starts with the tools put away. Returns false, and says why, if that would lose a
// half-drawn route.
fn App.begin_command(edit self) -> Bool {
  if @is_mid_route() {
    @notice = "Finish the route by rejoining the lane, or press Esc to cancel."
    return false
  }

  @put_tools_away()
  true
}

// This is what Esc does, so it cancels a route too.
pub fn App.put_tools_away(edit self) {
  @pen = none
  @is_mid_stroke = false
  @offer = none
  @route.clear()
}

pub fn App.toggle_pen(edit self, pen: Pen) {
  was_down = @pen == pen
  if not @begin_command() { return }
  if was_down { return }

  @pen = pen
  if pen == :lane { @cursor = @plan.lane_end() } else { @draw_at(@cursor) }
}

pub fn App.move(edit self, direction: Direction) {
  // A route is kept or drawn further, loses just its last square as the cursor goes back to the one
  // before, or is made part of the lane.
  claim (old @route).is_prefix_of(@route)
    or (@route.is_prefix_of(old @route)
      and @route.size == (old @route).size - 1
      and @route.last() == @cursor)
    or (@route.is_empty() and every square in old @route { @plan.lane.has(square) })

  point = @cursor.step(direction) else return
  if @route.is_empty() { @draw_at(point) } else { @draw_route(point) }
}

pub fn App.start_route(edit self) {
  if not @begin_command() { return }
  if not @plan.lane.has(@cursor) { return @notice.add(Refusal.off_lane.message) }
  @route.push(@cursor)
}

fn App.draw_route(edit self, point: Point) {
  proved require not @route.is_empty()

  if @route.get(@route.size - 2) == point {
    _ = @route.pop()
  } else if @route.has(point) {
    return @notice.add("The route is already there.")
  } else if @plan.lane.has(point) {
    path = @route + [point]
    if not @try_edit((edit plan) => plan.reroute(path)) { return }
    @route.clear()
  } else if @plan.conflict(point) is some(refusal) {
    return @notice.add(refusal.message)
  } else {
    @route.push(point)
  }

  @cursor = point
}

// Moves the cursor this many squares away from the road, along the lane. From off the lane, it goes
// to the nearest square of it.
fn App.follow_lane(edit self, squares: Int) {
  if not @begin_command() { return }
  at = @plan.nearest_on_lane(@cursor)
  @cursor = if @plan.lane[at] != @cursor {
    @plan.lane[at]
  } else {
    @plan.lane.get(at + squares) else return
  }
}

// Goes to the scheme's next or previous turnout, or with no scheme, one square along the lane.
pub fn App.step_along(edit self, is_forward: Bool) {
  scheme = @scheme() else return @follow_lane(if is_forward { 1 } else { -1 })
  at = @plan.nearest_on_lane(@cursor)
  others = scheme.additions.filter(addition => addition.turnout.square != @cursor)
  next = if is_forward {
    others.first_where(addition => addition.at >= at)
  } else {
    others.last_where(addition => addition.at <= at)
  }

  if next is some(addition) { @cursor = addition.turnout.square }
}

pub fn App.go_to_worst(edit self) {
  if not @begin_command() { return }
  worst = @survey.worst() else return @notice.add("Nobody has to back up.")
  @cursor = @plan.lane[worst.spot()]
}

// The worst meeting under the cursor, if drivers can meet there.
pub fn App.meeting_here(self) -> Meeting? {
  if @pen is not none or not @route.is_empty() or @cursor.is_on_road() { return none }
  @survey.worst_by_spot.get(try @plan.lane.find(@cursor))
}

pub fn App.shown_meeting(self) -> Meeting? {
  if @offer is not none { return none }
  @meeting_here() else @survey.worst()
}

// The offer on the map, if it's a scheme, which more keys keep than a suggestion.
pub fn App.scheme(self) -> read Scheme? {
  if @offer is some(:scheme(scheme)) { scheme } else { none }
}

// The bill as it would be with the offer on the map, or else as it is.
pub fn App.shown_bill(self) -> read Bill {
  if @offer is some(offer) { offer.bill() } else { @bill.value }
}

// How much of the offer on the map nobody would pay for, since only the excused pass it.
pub fn App.excused_only_cost_of_offer(self) -> Int {
  @shown_bill().excused_only_cost() - @bill.excused_only_cost()
}

// Moves the cursor, and draws there if a pen is down. Every pen but the lane's skips over a square
// that it can't draw on.
fn App.draw_at(edit self, point: Point) {
  if @pen is some(pen) {
    is_drawn = @try_edit((edit plan) => match pen {
      :lane => draw_lane(edit plan, point)
      :hedge => plan.put_obstacle(point, :hedge)
      :building => plan.put_obstacle(point, :building)
      :trim => plan.trim(point)
      :eraser => plan.erase(point)
    })

    if pen == :lane and not is_drawn { return }
  }

  @cursor = point
}

// Going back along the lane rubs it out.
fn draw_lane(edit plan: Plan, point: Point) {
  if plan.lane.get(plan.lane.size - 2) == point {
    plan.shorten_lane()
  } else {
    plan.extend_lane(point)
  }
}

pub fn App.hedge_both_sides(edit self) {
  if not @begin_command() { return }
  _ = @try_edit((edit plan) => plan.hedge_both_sides())
}

pub fn App.erase(edit self) {
  if not @begin_command() { return }
  point = @cursor
  _ = @try_edit((edit plan) => plan.erase(point))
}

pub fn App.edit_driveway(edit self) {
  if not @begin_command() { return }
  if @plan.driveway_conflict(@cursor) is some(refusal) { return @notice.add(refusal.message) }
  @form = form.for_driveway(@plan, @cursor)
}

// A new turnout is long enough for everyone who passes it. One that's there already is opened for
// editing.
pub fn App.place_turnout(edit self) {
  if not @begin_command() { return }
  square = @cursor
  if @plan.turnout_at(square) is some(turnout) {
    @form = form.for_turnout(turnout)
    return
  }

  _ = @try_edit((edit plan) => {
    at = plan.lane.find(square) else fail Refusal.off_lane
    if plan.ruled_out.has(square) { fail Refusal.ruled_out }
    plan.put_turnout(Turnout { square, length: plan.longest_vehicle(at) })
  })
}

// A scheme that's on the map is worked out again.
pub fn App.toggle_ruled_out(edit self) {
  request = @scheme()?.request
  if not @begin_command() { return }
  square = @cursor
  _ = @try_edit((edit plan) => {
    if not plan.lane.has(square) { fail Refusal.off_lane }
    if plan.ruled_out.has(square) { plan.allow(square) } else { plan.rule_out(square) }
  })

  if request is some(same) { @show_scheme(same) }
}

// Shows the most helpful work. Asking again shows the best of the other kind.
pub fn App.suggest(edit self) {
  if @offer is some(:suggestion(shown)) { return @show_suggestion(shown.another_way(@plan)) }
  if not @begin_command() { return }
  if most_helpful(@plan, @survey) is some(best) { return @show_suggestion(best) }
  @notice = if @survey.worst() is none {
    "Nobody has to back up."
  } else {
    "No one turnout or trim would help."
  }
}

fn App.show_suggestion(edit self, take suggestion: Suggestion) {
  proved require suggestion.is_for(@plan), @route.is_empty()

  @cursor = suggestion.advice.squares()[0]
  @offer = Frozen.of(Offer.suggestion(suggestion))
}

pub fn App.ask_for_scheme(edit self) {
  if not @begin_command() { return }
  @form = form.for_scheme()
}

// Puts the best scheme on the map, or says why there's none.
fn App.show_scheme(edit self, request: Request) {
  require @route.is_empty()

  @offer = propose(@plan, @survey, request).map(scheme => Frozen.of(Offer.scheme(scheme)))
  if @offer is not none { return }
  longest = @survey.longest_reverse()
  @notice = if longest <= request.allowed_reverse() {
    "The longest reverse is already {meters(longest)}."
  } else {
    "No scheme would shorten the longest reverse."
  }
}

// Takes the offer on the map, if there is one.
pub fn App.confirm(edit self) {
  claim if old @offer is some(offer) { @plan.value == offer.plan() and @bill.value == offer.bill() }
  claim if old @offer is some(:scheme(scheme)) {
    @survey.longest_reverse() == scheme.longest_reverse
  }

  // What nobody pays for goes up by just what the offer said.
  claim @bill.excused_only_cost()
    == (old @bill).excused_only_cost() + (old self).excused_only_cost_of_offer()

  shown = copy @offer
  if not @begin_command() { return }
  offer = shown else return
  proof any_change_is_noticed(offer, @plan)
  _ = @try_edit((edit plan) => plan = offer.plan())
}

// Either page can be read over a scheme, and the help in the middle of a route.
pub fn App.open(edit self, page: Page) {
  keeps_tools = @scheme() is not none or (page == :help and @is_mid_route())
  if keeps_tools or @begin_command() { @page = page }
}

pub fn App.edit_prices(edit self) {
  if not @begin_command() { return }
  @form = form.for_prices(@plan.prices)
}

// A form that's refused stays open, to be corrected.
pub fn App.submit_form(edit self) {
  claim @route == old @route

  var filled = @form.take() else return
  @carry_out(filled.read()) catch e {
    filled.problem = match e {
      Mistake(mistake) => mistake.message
      Refusal(refusal) => refusal.message
    }

    @form = filled
  }
}

fn App.carry_out(edit self, submission: Submission) {
  match submission {
    :household(household) => @edit_plan((edit plan) => plan.put_household(household))
    :turnout(turnout) => @edit_plan((edit plan) => plan.put_turnout(turnout))
    :prices(prices) => @edit_plan((edit plan) => plan.set_prices(prices))
    :scheme(request) => {
      @show_scheme(request)
      if @offer is some(offer) { @cursor = offer.squares()[0] }
    }
  }
}
