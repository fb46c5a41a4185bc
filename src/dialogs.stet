// The boxes that open over the map.
import extra/term_ui as ui
import extra/tui { Style }
import ./app { App }
import ./bill { Bill, dollars }
import ./grid { meters }

pub fn show(edit app: App) {
  match app.page {
    :map => {}
    :costs => costs(edit app)
  }

  form(edit app)
}

fn costs(edit app: App) {
  ui.dialog("costs", "Who pays what", width: :fixed(70), () => {
    shares(app.bill)
    ui.label("")
    jobs(app.bill)
    ui.label("")
    ui.label("p prices  PgDn more  Esc back", style: Style { dim: true })
    if ui.is_pressed(:char('p')) { app.edit_prices() }
    if ui.is_pressed(:escape) or ui.is_pressed(:enter) or ui.is_pressed(:char('m')) {
      app.page = :map
    }
  })
}

fn shares(bill: Bill) {
  bill_row("Household", "Driveway at", "Share", Style { underline: true })
  for index, payer in reverse bill.payers {
    bill_row(payer.name, meters(payer.home), dollars(bill.division.shares[index]))
  }

  bill_row("Total", "", dollars(bill.division.total), Style { bold: true })
  if bill.unshared() > 0 {
    bill_row("Unshared, since nobody passes it", "", dollars(bill.unshared()), Style {
      color: :red,
    })
  }
}

fn jobs(bill: Bill) {
  if bill.jobs.is_empty() { return ui.label("No turnouts or trims are planned yet.") }
  bill_row("Work", "Shared by", "Cost", Style { underline: true })
  for job in bill.jobs {
    title = match job.kind {
      :turnout(length) => "{length} m turnout at {meters(job.work.at)}"
      :trimming(squares) => "Trim {meters(squares)} of hedge, up to {meters(job.work.at)}"
    }

    bill_row(title, "{bill.payer_count(job)}", dollars(job.work.cents))
  }
}

fn bill_row(title: Str, detail: Str, amount: Str, style: Style = Style {}) {
  ui.row(gap: 1, () => {
    ui.label(title, style: style, width: :fill)
    ui.label(detail, style: style, align: :right, width: :fixed(11))
    ui.label(amount, style: style, align: :right, width: :fixed(18))
  })
}

fn form(edit app: App) {
  edit form = app.form else return
  var is_submitted = false, is_canceled = false
  ui.dialog("form", form.title, width: :fixed(60), gap: 1, () => {
    for edit field in form.fields {
      ui.column(() => {
        ui.label(field.label, style: Style { bold: true })
        if ui.text_input(field.label, edit field.value, placeholder: field.hint) {
          is_submitted = true
        }
      })
    }

    if not form.problem.is_empty() { ui.text(form.problem, style: Style { color: :red }) }
    ui.label("Tab next field  Enter done  Esc cancel", style: Style { dim: true })
    if ui.is_pressed(:escape) { is_canceled = true }
  })

  if is_submitted { app.submit_form() }
  if is_canceled { app.form = none }
}
