// Carries out what a key asks for, which can take seconds on a long lane.
import cores
import extra/term_ui as ui
import ./app { App }

// The work is done on another thread, because a signal is only noticed while this one waits. At a
// signal the command is dropped, with the keys behind it, which leaves time for the last save.
pub fn perform(edit app: App, command: pure fn(edit App)) {
  app = cores.compute(() => {
    var draft = copy app
    command(edit draft)
    draft
  }) else return ui.quit()
}
