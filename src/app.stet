// The state of the interface, and what the user can do to it. It knows nothing about the screen.
import ./grid { Direction, Point }
import ./plan { Plan, Refusal, mouth }

// While a pen is down, it draws wherever the cursor goes.
pub table Pen | activity: Str {
  lane        | "Drawing the lane"
}

pub type App {
  // The state is copied at every key, so its large parts are shared.
  pub readonly plan: Frozen<Plan>,
  pub readonly cursor: Point = mouth,
  pub readonly pen: Pen? = none,
  // Why the last key did nothing.
  pub notice: Text = "",
  // The square at the top left of the map.
  pub corner: (Int, Int)? = none,
}

pub fn App.new(take plan: Plan) -> App { App { plan: Frozen.of(plan) } }

// Every change to the plan goes through here. Returns false if it was refused.
fn App.change(edit self, apply: fn(edit Plan) fails Refusal) -> Bool {
  var draft: Plan = copy @plan
  apply(edit draft) catch refusal {
    @notice = refusal.message
    return false
  }

  @plan = Frozen.of(draft)
  true
}

pub fn App.lift_pen(edit self) { @pen = none }

pub fn App.toggle_pen(edit self, pen: Pen) {
  if @pen == pen { return @lift_pen() }
  @pen = pen
  @cursor = @plan.lane_end()
}

pub fn App.move(edit self, direction: Direction) {
  target = @cursor.step(direction) else return
  if @pen == :lane and not @draw_lane_to(target) { return }
  @cursor = target
}

// Going back along the lane rubs it out.
fn App.draw_lane_to(edit self, target: Point) -> Bool {
  is_going_back = @plan.lane.get(@plan.lane.size - 2) == target
  @change((edit plan) => if is_going_back { plan.shorten_lane() } else { plan.extend_lane(target) })
}
