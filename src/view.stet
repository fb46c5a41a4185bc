// What the screen shows, and what each key does.
import extra/term_ui as ui
import extra/tui { Style }
import ./app { App }
import ./grid { Direction, meters }
import ./map_view

table arrow_key(direction: Direction) -> tui.Key {
  :up    => :up
  :down  => :down
  :left  => :left
  :right => :right
}

// This runs again after every key, so the plan only changes inside a handler.
pub fn show(edit app: App) {
  // A notice lasts until the next key.
  ui.intercept_keys(_ => {
    app.notice.clear()
    false
  })

  ui.label("Passing Places", style: Style { bold: true })
  ui.canvas((edit frame) => map_view.paint(edit frame, edit app))
  ui.separator()
  status_line(app)
  ui.label("arrows move  l lane  q quit", style: Style { dim: true })
  map_keys(edit app)
}

fn status_line(app: App) {
  if not app.notice.is_empty() {
    ui.label(app.notice, style: Style { color: :red, bold: true })
  } else if app.pen is some(pen) {
    ui.label("{pen.activity} with the arrows. Enter stops. {under_cursor(app)}", style: Style {
      color: :cyan,
    })
  } else {
    ui.label(under_cursor(app))
  }
}

fn under_cursor(app: App) -> Text {
  if app.cursor.is_on_road() { return "The public road." }
  if app.plan.lane.find(app.cursor) is some(at) { return "The lane, {meters(at)} from the road." }
  "Open ground."
}

fn map_keys(edit app: App) {
  for direction in Direction.all {
    if ui.is_pressed(arrow_key(direction)) { app.move(direction) }
  }

  if ui.is_pressed(:char('l')) { app.toggle_pen(:lane) }
  if ui.is_pressed(:enter) or ui.is_pressed(:escape) { app.lift_pen() }
  if ui.is_pressed(:char('q')) { ui.quit() }
}
