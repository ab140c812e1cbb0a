// grinders-round [--seed N] [--new] [--saves DIR]
// grinders-round [--seed N] --no-save
// grinders-round --years [--saves DIR]
//
// Plays a year of The Grinder's Round on the terminal.
import cli
import io
import screen_io { ScreenIo }
import settings
import terminal
import unix
import extra/term_ui as ui
import ./app { App }
import ./folder { Folder, Refusal }
import ./game { Game }
import ./records
import ./sitting { Sitting }
import ./tenancy { Tenancy, occupy }
import ./view
import ./words

// Only `Tenancy.ensure_saved` changes a save. `make` and `occupy` make the folder and its lock
// file.
claim never uses files except [files.read, Folder.make, occupy, Tenancy.ensure_saved]

// Walk a countryside as a knife grinder for one year, which is saved as you play. With no options,
// carry on with the unfinished year that changed last, or start a new countryside.
data Options {
  seed: u32?,        // open this countryside's year, or start one
  new: Bool,         // start a new countryside, or with --seed, start that one afresh
  saves: cli.File?,  // keep the saves in this folder, in place of ~/.grinders-round
  no_save: Bool,     // play without reading or writing any save
  years: Bool,       // list each saved countryside's year and record, and don't play
}
  where not (years and (seed is not none or new or no_save)), "--years takes no option but --saves",
    not (no_save and (new or saves is not none)), "--no-save takes no option but --seed"

Options is cli.Cli { seed as "--seed N", saves as "--saves DIR" }

fn Options.folder(self) -> Folder {
  if @saves is some(named) { return Folder { path: named.path() } }
  path = settings.path("HOME/.grinders-round") catch e { fail Refusal.unusable_folder("{e}") }
  Folder { path: path else fail Refusal.unusable_folder("HOME isn't set") }
}

// How long the program has to finish after a signal such as SIGTERM.
const time_to_stop = 5s

// Takes over the terminal, runs the view until it ends, and then puts the terminal back. Also
// returns the signal that ended it, if one did.
fn run_on_screen(edit current: Sitting, tenancy: Tenancy?) -> (ui.Ending, unix.SignalKind?) {
  options = ui.Options { uses_mouse: false, uses_alt: false }
  terminal.full_screen(time_to_stop, screen => with ScreenIo = screen.io() {
    ui.run(edit current, options, (edit draft, edit provider) => with ui.View = edit provider {
      // This asks the terminal, since a key can arrive before term_ui has heard of a resize.
      (columns, rows) = ScreenIo.size()
      view.show(edit draft, columns, rows, (edit changed) => {
        if tenancy is some(held) { changed.save_changes(held) }
      })
    })
  })
}

// Returns false, and says why, if the last save fails.
fn close_sitting(current: Sitting, tenancy: Tenancy?) -> Bool {
  held = tenancy else return true
  current.close(held) catch e {
    Log.line("Not saved: {e}. Your latest changes are lost.")
    return false
  }

  true
}

// Returns the exit code. With no tenancy, nothing is saved.
fn play(take current: Sitting, tenancy: Tenancy?) -> u8 {
  (ending, received) = run_on_screen(edit current, tenancy) catch e {
    _ = close_sitting(current, tenancy)
    return io.report(1, "grinders-round: can't use the terminal: {e}")
  }

  // This comes before printing, which ends the program if the window has been closed.
  has_closed = close_sitting(current, tenancy)
  if current.app.has_time_passed() { Console.print(words.summary(current.app.state)) }
  if not has_closed { return 1 }

  // If a signal stopped the program, it exits by that signal once main has returned.
  if received is some(signal) { Signals.exit_with_signal(signal) }

  match ending {
    :quit => 0
    :interrupted => 130  // as a shell reports Ctrl-C
  }
}

// Returns the exit code.
fn list_years(saves: Folder) -> u8 {
  claim never uses files except [files.read]

  seeds = saves.seeds()
  if seeds.is_empty() { Console.print("No years yet.") }

  var exit_code: u8 = 0
  for seed in seeds {
    found = saves.read(seed)?.replay() catch refusal {
      exit_code = io.report(1, "{refusal}")
      continue
    }

    year = found else continue  // It was removed just now.
    var line = words.summary(year.state)
    if records.counting(year.earlier, year.state) is some(record) { line += " {record.describe()}" }
    Console.print(line)
  }

  exit_code
}

fn run(options: Options) -> u8 {
  if options.years { return list_years(options.folder()) }
  if options.no_save {
    state = Game.new(options.seed else sitting.random_seed())
    return play(Sitting.new(App.unsaved(state)), none)
  }

  (current, tenancy) = sitting.open(options.folder(), options.seed, options.new)
  play(current, take tenancy)
}

fn main() -> u8 {
  options = cli.read<Options>("grinders-round") catch e { return cli.report(e) }
  run(options) catch refusal { io.report(1, "{refusal}") }
}
