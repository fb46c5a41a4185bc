// What the screen shows, and what each key does.
import extra/term_ui as ui
import extra/tui { Style }
import ./app { App, Pen }
import ./bill { dollars }
import ./command { perform }
import ./dialogs
import ./grid { Direction, meters }
import ./map_view
import ./offer { Offer }
import ./wording

const alarm = Style { color: :red, bold: true }

const key_lines = [
  "l lane  h hedge  b building  d driveway  t turnout  c trim  x erase  u undo",
  "[ ] follow the lane  w worst spot  s suggest  g scheme  m money  ? help  q quit",
]

table arrow_key(direction: Direction) -> tui.Key {
  :up    => :up
  :down  => :down
  :left  => :left
  :right => :right
}

table pen_key(pen: Pen) -> Char {
  :lane     => 'l'
  :hedge    => 'h'
  :building => 'b'
  :trim     => 'c'
  :eraser   => 'e'
}

// This runs again after every key, so the plan only changes inside a handler.
pub fn show(edit app: App) {
  // A notice lasts until the next key, unless that's with Alt, which changes nothing on the map.
  ui.intercept_keys(event => {
    if event is :key(_, mods) and mods.has_alt { return false }
    app.notice.clear()
    false
  })

  headline(app)
  if app.save_problem is some(problem) { ui.text("Not saved: {problem}", style: alarm) }
  ui.canvas((edit frame) => map_view.paint(edit frame, edit app))
  ui.canvas(height: :fixed(1), (edit frame) => map_view.paint_profile(edit frame, app))
  story(app)
  status_line(app)
  for line in key_lines { ui.label(line, style: Style { dim: true }) }
  map_keys(edit app)
  dialogs.show(edit app)
}

fn headline(app: App) {
  ui.row(gap: 3, () => {
    ui.label("Passing Places", style: Style { bold: true })
    if app.plan.households.is_empty() { return }
    longest = app.survey.longest_reverse()
    change: Text = if app.earlier_reverse is some(earlier) and earlier != longest {
      " (was {meters(earlier)})"
    } else {
      ""
    }

    ui.label("Longest reverse {meters(longest)}{change}", style: Style {
      ..map_view.heat(longest),
      bold: true,
    })

    if not app.bill.jobs.is_empty() { ui.label("Cost {dollars(app.bill.passed_cost())}") }
  })
}

// Tells the offer or the meeting that's on the map, or else what to do next.
fn story(app: App) {
  if app.offer is some(offer) {
    offer_story(app, offer)
  } else if app.shown_meeting() is some(meeting) {
    ui.text(wording.sighting(app.plan, app.survey, meeting))
    title = if app.meeting_here() is none { "Worst of all" } else { "Worst here" }
    ui.text("{title}: {wording.outcome(app.plan, app.survey, meeting)}", style: Style {
      bold: true,
    })
  } else if app.plan.lane.size == 1 {
    hint("Press l, and draw the lane with the arrow keys. Each square is 5 m.")
  } else if app.plan.households.is_empty() {
    hint("Move beside the lane, and press d for each household's driveway.")
  } else {
    hint(
      "Nobody has to back up. Draw whatever blocks the view: h for a hedge, H for hedges along the whole lane, and b for a building."
    )
  }
}

fn offer_story(app: App, offer: Offer) {
  proved require offer.is_for(app.plan)

  match offer {
    :suggestion(suggestion) => {
      title = if suggestion.is_most_helpful() { "Most helpful" } else { "Another way" }
      ui.text("{title}: {wording.advice(app.plan, suggestion.advice)}", style: Style { bold: true })
      ui.text(wording.benefit(app.survey, suggestion.advice))
      excused_only_line(app)
    }
    :scheme(scheme) => {
      ui.text(wording.scheme(scheme), style: Style { bold: true })
      if wording.missed_goal(scheme) is some(miss) { ui.text(miss, style: alarm) }
      excused_only_line(app)
      ui.text(wording.scheme_square(app.plan, scheme, app.cursor))
    }
  }
}

fn offer_keys(offer: Offer) -> Text {
  match offer {
    :suggestion(suggestion) => {
      another = if suggestion.other is none { "" } else { "s shows another way. " }
      "Enter adds it to the plan. {another}Esc leaves it."
    }
    :scheme(_) => "Enter adds it all. [ ] visit its turnouts. n rules out a square. Esc drops it."
  }
}

fn excused_only_line(app: App) {
  if wording.excused_only_cost(app.excused_only_cost_of_offer()) is some(warning) {
    ui.text(warning, style: alarm)
  }
}

// It takes two rows, as a meeting does, so that the map keeps its size.
fn hint(words: Str) { ui.column(height: :fixed(2), () => ui.text(words)) }

fn status_line(app: App) {
  if not app.notice.is_empty() {
    ui.text(app.notice, style: alarm)
  } else if app.offer is some(offer) {
    ui.text(offer_keys(offer), style: Style { color: :cyan })
  } else if not app.route.is_empty() {
    ui.text(
      "Draw the new route with the arrows, until it rejoins the lane. Esc cancels.",
      style: Style { color: :cyan },
    )
  } else if app.pen is some(pen) {
    ui.text(
      "{pen.activity} with the arrows. Enter stops. {wording.square(app.plan, app.cursor)}",
      style: Style { color: :cyan },
    )
  } else {
    ui.text(wording.square(app.plan, app.cursor))
  }
}

fn map_keys(edit app: App) {
  if ui.is_pressed(:char('q')) { ui.quit() }
  ui.on_event(event => {
    :key(key, :plain) = event else return false
    perform(edit app, (edit draft) => map_key(edit draft, key))
    true
  })
}

fn map_key(edit app: App, key: tui.Key) {
  for direction in Direction.all {
    if key == arrow_key(direction) { app.move(direction) }
  }

  for pen in Pen.all {
    if key == :char(pen_key(pen)) { app.toggle_pen(pen) }
  }

  match key {
    :char('L') => app.start_route()
    :char('H') => app.hedge_both_sides()
    :char('x') | :delete => app.erase()
    :char('d') => app.edit_driveway()
    :char('t') => app.place_turnout()
    :char('n') => app.toggle_ruled_out()
    :char('[') => app.step_along(is_forward: false)
    :char(']') => app.step_along(is_forward: true)
    :char('w') => app.go_to_worst()
    :char('s') => app.suggest()
    :char('g') => app.ask_for_scheme()
    :char('m') => app.open(:costs)
    :char('?') => app.open(:help)
    :char('p') => app.edit_prices()
    :char('u') => app.undo()
    :char('r') => app.redo()
    :enter => app.confirm()
    :escape => app.put_tools_away()
    else => {}
  }
}
