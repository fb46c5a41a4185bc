// What the screen shows, and what each key does.
import extra/term_ui as ui
import extra/tui { Style }
import ./app { App, Pen }
import ./grid { Direction, meters }
import ./map_view

table arrow_key(direction: Direction) -> tui.Key {
  :up    => :up
  :down  => :down
  :left  => :left
  :right => :right
}

table pen_key(pen: Pen) -> Char {
  :lane     => 'l'
  :hedge    => 'h'
  :building => 'b'
  :trim     => 'c'
  :eraser   => 'e'
}

// This runs again after every key, so the plan only changes inside a handler.
pub fn show(edit app: App) {
  // A notice lasts until the next key.
  ui.intercept_keys(_ => {
    app.notice.clear()
    false
  })

  ui.label("Passing Places", style: Style { bold: true })
  ui.canvas((edit frame) => map_view.paint(edit frame, edit app))
  ui.separator()
  status_line(app)
  ui.label(
    "l lane  h hedge  b building  d driveway  t turnout  c trim  x erase  u undo  q quit",
    style: Style { dim: true },
  )

  map_keys(edit app)
  form_dialog(edit app)
}

fn status_line(app: App) {
  if not app.notice.is_empty() {
    ui.label(app.notice, style: Style { color: :red, bold: true })
  } else if app.pen is some(pen) {
    ui.label("{pen.activity} with the arrows. Enter stops. {under_cursor(app)}", style: Style {
      color: :cyan,
    })
  } else {
    ui.label(under_cursor(app))
  }
}

fn under_cursor(app: App) -> Text {
  if app.cursor.is_on_road() { return "The public road." }
  if app.plan.turnout_at(app.cursor) is some(turnout) {
    return "A turnout for vehicles up to {turnout.length} m, {meters(app.plan.position(turnout))} from the road. t edits it."
  }

  if app.plan.lane.find(app.cursor) is some(at) { return "The lane, {meters(at)} from the road." }
  if app.plan.obstacles.get(app.cursor) is some(obstacle) { return "{obstacle.title}." }
  if app.plan.household_at(app.cursor) is some(household) {
    return "{household.name}'s driveway, {meters(app.plan.home(household))} from the road. "
      + "Longest vehicle {household.vehicle} m."
  }

  "Open ground."
}

fn map_keys(edit app: App) {
  for direction in Direction.all {
    if ui.is_pressed(arrow_key(direction)) { app.move(direction) }
  }

  for pen in Pen.all {
    if ui.is_pressed(:char(pen_key(pen))) { app.toggle_pen(pen) }
  }

  if ui.is_pressed(:char('H')) { app.hedge_both_sides() }
  if ui.is_pressed(:char('x')) or ui.is_pressed(:delete) { app.erase() }
  if ui.is_pressed(:char('d')) { app.edit_driveway() }
  if ui.is_pressed(:char('t')) { app.place_turnout() }
  if ui.is_pressed(:char('u')) { app.undo() }
  if ui.is_pressed(:char('r')) { app.redo() }
  if ui.is_pressed(:enter) or ui.is_pressed(:escape) { app.lift_pen() }
  if ui.is_pressed(:char('q')) { ui.quit() }
}

fn form_dialog(edit app: App) {
  edit form = app.form else return
  var is_submitted = false, is_canceled = false
  ui.dialog("form", form.title, width: :fixed(60), gap: 1, () => {
    for edit field in form.fields {
      ui.column(() => {
        ui.label(field.label, style: Style { bold: true })
        if ui.text_input(field.label, edit field.value, placeholder: field.hint) {
          is_submitted = true
        }
      })
    }

    if not form.problem.is_empty() { ui.text(form.problem, style: Style { color: :red }) }
    ui.label("Tab next field  Enter done  Esc cancel", style: Style { dim: true })
    if ui.is_pressed(:escape) { is_canceled = true }
  })

  if is_submitted { app.submit_form() }
  if is_canceled { app.form = none }
}
