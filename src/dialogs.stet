// The boxes that open over the map.
import extra/term_ui as ui
import extra/tui { Style }
import ./app { App }
import ./bill { Bill, dollars }
import ./command { perform }
import ./grid { meters }

const keys_help: List<(Text, Text)> = [
  ("arrows", "Move, and draw if a pen is down. Enter lifts the pen."),
  ("l  L", "Draw the lane from its end. L redraws it from the cursor."),
  ("h  H  b", "Draw a hedge, hedges along the whole lane, or a building."),
  ("d", "Add or edit a driveway, on a square beside the lane."),
  ("t  n", "Add or edit a turnout on the lane, or rule one out there."),
  ("c", "Trim hedges below eye level."),
  ("x  e", "Erase what's here, or whatever the cursor crosses."),
  ("u  r", "Undo and redo."),
  ("[  ]  w", "Follow the lane, or go to its worst spot."),
  ("s", "Suggest the most helpful turnout or trim."),
  ("g", "Plan all the turnouts at once, for a goal or a budget."),
  ("m  p", "Show who pays what, or set the prices."),
  ("q", "Quit. The plan is saved as you go."),
]

const legend = """
  ▒▒ hedge   ,, trimmed   ▓▓ building   Am driveway   T7 turnout for 7 m
  >> << ^^ vv drivers at first sight   >< nose to nose   ·· line of sight
  T> T< T^ Tv a driver on a turnout   TX both drivers on it   • backing up
  ** suggested work   ++ an unfinished route   // ruled out for turnouts
  A square is 5 m. The bar under the map is the longest reverse at each
  place, and the lane is red where that's 50 m or more.
  """

pub fn show(edit app: App) {
  match app.page {
    :map => {}
    :costs => costs(edit app)
    :help => help(edit app)
  }

  form(edit app)
}

fn help(edit app: App) {
  ui.dialog("help", "Help", width: :fixed(76), () => {
    for (keys, effect) in keys_help {
      ui.row(() => {
        ui.label(keys, style: Style { bold: true }, width: :fixed(10))
        ui.label(effect)
      })
    }

    ui.label("")
    ui.text(legend)
    ui.label("")
    ui.label("Esc back", style: Style { dim: true })
    close_on('?', edit app)
  })
}

// The key that opened a page closes it too.
fn close_on(key: Char, edit app: App) {
  if ui.is_pressed(:escape) or ui.is_pressed(:enter) or ui.is_pressed(:char(key)) {
    app.page = :map
  }

  if ui.is_pressed(:char('q')) { ui.quit() }
}

fn costs(edit app: App) {
  title = if app.offer is none { "Who pays what" } else { "Who would pay what" }
  ui.dialog("costs", title, width: :fixed(70), () => {
    shares(app.shown_bill())
    ui.label("")
    jobs(app.shown_bill())
    ui.label("")
    ui.label("p prices  PgDn more  Esc back", style: Style { dim: true })
    if ui.is_pressed(:char('p')) { app.edit_prices() }
    close_on('m', edit app)
  })
}

fn shares(bill: Bill) {
  bill_row("Household", "Driveway at", "Share", Style { underline: true })
  for index, line in reverse bill.households {
    share: Text = if line.home.is_excused {
      "Excused"
    } else {
      dollars(bill.division.shares[index])
    }

    bill_row(line.name, meters(line.home.at), share)
  }

  bill_row("Total", "", dollars(bill.division.total), Style { bold: true })
  unshared_row("Unshared: only the excused pass it", bill.excused_only_cost())
  unshared_row("Unshared, since nobody passes it", bill.unpassed_cost())
}

fn unshared_row(title: Str, cents: Int) {
  if cents > 0 { bill_row(title, "", dollars(cents), Style { color: :red }) }
}

fn jobs(bill: Bill) {
  if bill.jobs.is_empty() { return ui.label("No turnouts or trims are planned yet.") }
  bill_row("Work", "Shared by", "Cost", Style { underline: true })
  for job in bill.jobs {
    title = match job.kind {
      :turnout(length) => "{length} m turnout at {meters(job.work.at)}"
      :trimming(squares) => "Trim {meters(squares)} of hedge, up to {meters(job.work.at)}"
    }

    bill_row(title, "{bill.payer_count(job)}", dollars(job.work.cents))
  }
}

fn bill_row(title: Str, detail: Str, amount: Str, style: Style = Style {}) {
  ui.row(gap: 1, () => {
    ui.text(title, style: style, width: :fill)
    ui.label(detail, style: style, align: :right, width: :fixed(11))
    ui.label(amount, style: style, align: :right, width: :fixed(18))
  })
}

fn form(edit app: App) {
  edit form = app.form else return
  var is_submitted = false, is_canceled = false
  ui.dialog("form", form.title, width: :fixed(60), gap: 1, () => {
    for edit field in form.fields {
      ui.column(() => {
        ui.label(field.label, style: Style { bold: true })
        if ui.text_input(field.label, edit field.value, placeholder: field.hint) {
          is_submitted = true
        }
      })
    }

    if not form.note.is_empty() { ui.text(form.note) }
    if not form.problem.is_empty() { ui.text(form.problem, style: Style { color: :red }) }
    ui.label("Tab next field  Enter done  Esc cancel", style: Style { dim: true })
    if ui.is_pressed(:escape) { is_canceled = true }
  })

  if is_submitted { perform(edit app, (edit draft) => draft.submit_form()) }
  if is_canceled { app.form = none }
}
