// grinders-round [--seed N]
//
// Plays a year of The Grinder's Round on the terminal.
import cli
import io
import screen_io { ScreenIo }
import terminal
import extra/term_ui as ui
import ./app { App }
import ./view
import ./words

// Walk a countryside as a knife grinder for one year.
data Options {
  seed: u32?,  // play this countryside again, in place of a new one
}

Options is cli.Cli { seed as "--seed N" }

// How long the program has to finish after a signal such as SIGTERM.
const time_to_stop = 5s

// Takes over the terminal, runs the view until it ends, and then puts the terminal back.
fn run_on_screen(edit app: App) -> ui.Ending {
  options = ui.Options { uses_mouse: false, uses_alt: false }
  (ending, received) = terminal.full_screen(time_to_stop, screen => with ScreenIo = screen.io() {
    ui.run(edit app, options, (edit draft, edit provider) => with ui.View = edit provider {
      // This asks the terminal, since a key can arrive before term_ui has heard of a resize.
      (columns, rows) = ScreenIo.size()
      view.show(edit draft, columns, rows)
    })
  })

  // If a signal stopped the program, it exits by that signal once main has returned.
  if received is some(signal) { Signals.exit_with_signal(signal) }
  ending
}

fn main() -> u8 {
  options = cli.read<Options>("grinders-round") catch e { return cli.report(e) }
  var app = App.new(options.seed else u32(Random.below(100_000)))
  ending = run_on_screen(edit app) catch e {
    return io.report(1, "grinders-round: can't use the terminal: {e}")
  }

  // The screen is gone by now, so this is all that's left of the year.
  if app.state.now > 0 { Console.print(words.summary(app.state)) }

  match ending {
    :quit => 0
    :interrupted => 130  // as a shell reports Ctrl-C
  }
}
