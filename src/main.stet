// amend REGULATION
//
// Edits a regulation on the terminal until the user quits.
import cli
import io
import screen_io { ScreenIo }
import terminal
import extra/term_ui as ui
import ./app { App }
import ./lines
import ./view

// Turns your edits to a regulation into amending instructions.
data Options { regulation: cli.File }

Options is cli.Cli { regulation as "REGULATION" }

// How long the program has to finish after a signal such as SIGTERM.
const time_to_stop = 5s

// Takes over the terminal, runs the view until it ends, and then puts the terminal back.
fn run_on_screen(edit state: App) -> ui.Ending {
  (ending, received) = terminal.full_screen(time_to_stop, screen => with ScreenIo = screen.io() {
    ui.run(edit state, (edit next, edit provider) => with ui.View = edit provider {
      view.show(edit next)
    })
  })

  // If a signal stopped the program, it exits by that signal once main has returned.
  if received is some(signal) { Signals.exit_with_signal(signal) }
  ending
}

fn main() -> u8 {
  options = cli.read<Options>("amend") catch e { return cli.report(e) }
  original = lines.of_file(io.read_text(options.regulation.path())) catch e {
    return io.report(1, "amend: {e}")
  }

  var state = App.new(original, original)
  ending = run_on_screen(edit state) catch e {
    return io.report(1, "amend: can't use the terminal: {e}")
  }

  match ending {
    :quit => 0
    :interrupted => 130  // as a shell reports Ctrl-C
  }
}
