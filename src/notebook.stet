// The open notebook, and what each key does in it.
import extra/tui { Key }
import ./game { Game }
import ./round { Stop }

pub type Page = round | households | promises

// `cursor` is the chosen stop of the round, or the promise that's at the top of its page.
pub data Notebook { page: Page = :round, cursor: Size = 0 }

// Returns why the key did nothing, if that needs saying.
pub fn Notebook.press(edit self, key: Key, edit state: Game) -> Text? {
  match key {
    :up => @move_cursor(-1, state)
    :down => @move_cursor(1, state)
    :page_up => @move_cursor(-15, state)
    :page_down => @move_cursor(15, state)
    else => if @page is :round { return @edit_round(key, edit state) }
  }

  none
}

fn Notebook.move_cursor(edit self, rows: Int, state: Game) {
  count = match @page {
    :round => state.circuit.stops.size
    :households => 0  // They all fit.
    :promises => state.promises().size
  }

  @cursor = max(min(@cursor + rows, count - 1), 0)
}

fn Notebook.edit_round(edit self, key: Key, edit state: Game) -> Text? {
  count = state.circuit.stops.size
  if key is :char(letter) and game.household_with(letter) is some(id) {
    if state.route_to(id) is none { return "You don't know the way there yet." }
    @cursor = min(@cursor + 1, count)
    state.circuit.insert(@cursor, Stop { id, job: :lasting })
    return none
  }

  if count == 0 { return none }
  match key {
    :left if @cursor > 0 => @carry_stop(@cursor - 1, edit state)
    :right if @cursor < count - 1 => @carry_stop(@cursor + 1, edit state)
    :char('1') => state.circuit.set_job(@cursor, :quick)
    :char('2') => state.circuit.set_job(@cursor, :lasting)
    :char('x') | :backspace | :delete => {
      state.circuit.remove(@cursor)
      @move_cursor(0, state)
    }
    :enter => {
      state.circuit.start_at(@cursor)
      @cursor = 0
    }
    else => {}
  }

  none
}

fn Notebook.carry_stop(edit self, to: Size, edit state: Game) {
  state.circuit.swap(@cursor, to)
  @cursor = to
}
