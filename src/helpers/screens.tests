// A player at the screen, for tests that type at the game with no terminal and no saves.
import extra/term_ui as ui
import extra/tui { Frame, InputParser, Style }
import ../app { App }
import ../game { Game }
import ../sitting { Sitting }
import ../view
import ./keys { escape }
import ./setups

// `screen` is the text that he saw when he last looked.
pub type Player { sitting: Sitting, session: ui.Session, pub readonly screen: Text = "" }

pub fn Player.at(take sitting: Sitting) -> Player {
  var player = Player { sitting, session: ui.Session.new((80, 24)) }
  player.look()
  player
}

pub fn at_the_welcome() -> Player { Player.at(Sitting.new(App.unsaved(Game.new(1)))) }

// He has left the welcome.
pub fn Player.new(take state: Game) -> Player { Player.at(Sitting.new(setups.resuming(state))) }

pub fn player_after(typing: Str, seed: u32 = 1) -> Player {
  var player = Player.new(Game.new(seed))
  player.type_keys(typing)
  player
}

pub fn screen_after(typing: Str, seed: u32 = 1) -> Text { player_after(typing, seed).screen }

fn Player.look(edit self) {
  frame = @session.render((edit provider) => with ui.View = edit provider {
    ui.with_size((columns, rows) => view.show(edit @sitting, columns, rows, (edit _) => {}))
  })

  @screen = frame.text()
}

// Types one key at a time, and leaves each walk to end.
pub fn Player.type_keys(edit self, typing: Str) {
  var parser = InputParser.new(typing.size)
  parser.push(typing)
  parser.flush()
  while parser.next_without_alt() is some(event) {
    @session.send_event(event)
    @look()
    @watch_walk()
  }
}

// Types the keys all at once, and doesn't wait for a walk.
pub fn Player.type_ahead(edit self, typing: Str) {
  @session.send_keys(typing, uses_alt: false)
  @look()
}

// Lets a walk go on to its end, or for this many steps. Only the last of them is drawn.
pub fn Player.watch_walk(edit self, steps: Size = Size.largest()) {
  if @sitting.app.walk is none { return }
  for _ in 0..steps {
    @sitting.app.take_step()
    if @sitting.app.walk is none { break }
  }

  @look()
}

// Types a key. If that begins a walk of more steps than he has `patience` for, he stops it.
pub fn Player.type_impatiently(edit self, key: Str, patience: Size) {
  @type_ahead(key)
  @watch_walk(patience)
  if @sitting.app.walk is not none { @type_ahead(escape) }
}

pub fn Player.wait(edit self, time: Duration) {
  @session.advance(time)
  @look()
}

pub fn Player.resize(edit self, size: (Int, Int)) {
  @session.resize(size)
  @look()
}

// What lies behind the screen.
pub fn Player.app(self) -> read App { @sitting.app }

pub fn Player.has_quit(self) -> Bool { @session.has_quit() }

pub fn Player.shows(self, text: Str) -> Bool { @screen.contains(text) }

// The household whose door he's at.
pub fn Player.host(self) -> Text {
  @screen.lines()[2].words().first() else panic("the door has a name")
}

pub fn lines_of(frame: Frame) -> List<Text> { frame.text().lines().map(line => "{line}") }

pub data Cell { char: Char, style: Style }

pub fn cells_of(frame: Frame) -> List<List<Cell>> {
  frame.runs().map(row => {
    row.flat_map(run => run.text.char_list().map(char => Cell { char, style: run.style }))
  })
}
