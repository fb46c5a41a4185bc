// passing-places FILE
//
// Maps a one-track lane on the terminal, to find where its turnouts should go. The plan is saved in
// FILE as it changes.
import cli
import io
import screen_io { ScreenIo }
import system
import terminal
import extra/term_ui as ui
import ./app { App }
import ./keyboard { Keyboard }
import ./plan_file { PlanFile }
import ./view

// Maps a one-track lane, to find where its turnouts should go. The plan is kept in FILE, which is
// made if it isn't there.
data Options { file: cli.File }

Options is cli.Cli { file as "FILE" }

// Only these touch a file, so nothing can write the plan without the checks in `save`.
claim never uses files except [io.read, PlanFile.save]

// How long the program has to finish after a signal such as SIGTERM.
const time_to_stop = 5s
const save_interval = 500ms

type State { app: App, file: PlanFile, saved_revision: Size = 0 }

fn State.has_changes(self) -> Bool { @app.revision != @saved_revision }

// A save that fails leaves its reason in the app, and is tried again.
fn State.save(edit self) {
  @file.save(@app.plan) catch e {
    @app.save_problem = e.message
    return
  }

  @saved_revision = @app.revision
  @app.save_problem = none
}

// Takes over the terminal, runs the view until it ends, and then puts the terminal back.
fn run_on_screen(edit state: State) -> ui.Ending {
  (ending, received) = terminal.full_screen(time_to_stop, screen => {
    // The second ScreenIo wraps the first. term_ui talks to Keyboard, which filters the keys, and
    // Keyboard's own calls go to the real terminal.
    with ScreenIo = screen.io(), ScreenIo = Keyboard {} {
      ui.run(
        edit state,
        ui.Options { uses_mouse: false },
        (edit draft, edit provider) => with ui.View = edit provider {
          view.show(edit draft.app)
          if draft.has_changes() and ui.every("save", save_interval) { draft.save() }
        },
      )
    }
  })

  // If a signal stopped the program, it exits by that signal once main has returned.
  if received is some(signal) { Signals.exit_with_signal(signal) }
  ending
}

fn report(what: Str, why: Str) -> u8 {
  io.report(1, "passing-places: {system.unquoted_line("{what}: {why}")}")
}

fn main() -> u8 {
  options = cli.read<Options>("passing-places") catch e { return cli.report(e) }
  (file, plan) = plan_file.open(options.file.path()) catch e {
    return report("can't read the plan", e.message)
  }

  var state = State { app: App.new(plan), file }
  exit_code: u8 = match run_on_screen(edit state) {
    :quit => 0
    :interrupted => 130  // as a shell reports Ctrl-C
  } catch e {
    report("can't use the terminal", "{e}")
  }

  if state.has_changes() { state.save() }
  if state.app.save_problem is some(problem) {
    plan_file.print(state.app.plan)
    return report("can't save the plan, so it's printed above", problem)
  }

  exit_code
}
