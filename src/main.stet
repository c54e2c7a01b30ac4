// stacking-faults
//
// A crystal puzzle that fills the terminal.
import cli
import io
import screen_io { ScreenIo }
import terminal
import extra/term_ui as ui
import ./app { App }
import ./keys
import ./save_place
import ./saver { Saver }
import ./view

// Slide, flip and reinsert atomic layers until a faulty stack matches its target crystal.
data Options {
  save: cli.File?,  // keep your progress in this file instead of the usual one
}

Options is cli.Cli { save as "--save FILE" }

// How long the program has to finish after a signal such as SIGTERM.
const time_to_stop = 5s

// The view runs in a task of its own, on a copy of the App. A Saver can't be copied, and a shared
// value can't wait for the disk, so the view borrows it from here.
shared port Lender = SaverSlot { borrow, give_back }

type SaverSlot { saver: Saver? }

fn SaverSlot.borrow(edit self) -> Saver { @saver.take() else panic("the saver was given back") }

fn SaverSlot.give_back(edit self, take saver: Saver) { @saver = saver }

// Saving comes first, so that the screen never shows what a kill could lose without saying so.
fn save_and_show(edit app: App) {
  var saver = Lender.borrow()
  saver.keep(app.progress())
  is_saved = saver.failure is none
  Lender.give_back(saver)
  view.show_and_handle_keys(edit app, is_saved)
}

// Takes over the terminal, runs the view until it ends, and then puts the terminal back.
fn run_on_screen(edit app: App) -> ui.Ending {
  (ending, received) = terminal.full_screen(time_to_stop, screen => with ScreenIo = screen.io() {
    ui.run(edit app, keys.options, (edit draft, edit provider) => with ui.View = edit provider {
      save_and_show(edit draft)
    })
  })

  // If a signal stopped the program, it exits by that signal once main has returned.
  if received is some(signal) { Signals.exit_with_signal(signal) }
  ending
}

fn main() -> u8 {
  options = cli.read<Options>("stacking-faults") catch e { return cli.report(e) }
  path = save_place.find(options.save?.path())
  (opened, progress) = Saver.open(path) catch e { return io.report(1, "stacking-faults: {e.line}") }

  var app = App.resume(progress)
  with Lender = SaverSlot { saver: opened } {
    ending = run_on_screen(edit app) catch e {
      return io.report(1, "stacking-faults: can't use the terminal: {e}")
    }

    var saver = Lender.borrow()
    saver.finish(app.progress())
    if saver.failure is some(e) { Log.line("stacking-faults: your progress wasn't saved: {e}") }
    match ending {
      :quit => 0
      :interrupted => 130  // as a shell reports Ctrl-C
    }
  }
}
