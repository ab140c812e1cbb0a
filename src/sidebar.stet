// The list beside the map, of every household that he knows of, with the soonest promise first.
import extra/tui { Frame, Style }
import ./calendar
import ./game { Game, HouseholdId }
import ./map_view
import ./paint
import ./round { Arrival }
import ./ways

pub const left = map_view.width + 1
pub const width = paint.columns - left

pub fn draw(state: Game) -> Frame {
  var frame = paint.blank(width, ways.height)
  frame.put(0, 0, "Promised", paint.heading)
  paint.right(edit frame, width - 1, 0, "days left", paint.faint)
  timetable = state.timetable()
  for row, id in state.known_households().sorted_by(id => urgency(state, id)) {
    (note, style) = status(state, id)
    frame.put(0, row + 1, "{map_view.letter(id)}", map_view.door_style(state, id))
    frame.put(2, row + 1, "{state.households[id].name.pad_end(9)}{note}", style)
    if state.households[id].trade.rush.has(state.today()) {
      frame.put(9, row + 1, "▲", paint.warning)
    }

    if is_at_risk(state, timetable, id) { frame.put(width - 1, row + 1, "!", paint.bad) }
  }

  if timetable.first() is some(next) {
    name = state.households[next.stop.id].name
    date = calendar.short_date(calendar.day_at(next.hour))
    frame.put(0, ways.height - 1, "Next: {name}, {date}", paint.heading)
  }

  frame
}

// Whether following the round might break the promise to this household.
fn is_at_risk(state: Game, timetable: [Arrival], id: HouseholdId) -> Bool {
  :waiting(due) = state.households[id].standing(state.today()) else return false
  not timetable.any(arrival => arrival.stop.id == id and calendar.day_at(arrival.hour) <= due)
}

fn urgency(state: Game, id: HouseholdId) -> (Int, Int) {
  match state.households[id].standing(state.today()) {
    :waiting(due) | :disappointed(due) => (0, due)
    :stranger => (1, 0)
    :with_rival => (2, 0)
  }
}

fn status(state: Game, id: HouseholdId) -> (Text, Style) {
  home = state.households[id]
  match home.standing(state.today()) {
    :stranger => ("a {home.trade.name}", paint.faint)
    :with_rival => ("with Rook", paint.faint)
    :disappointed(due) => (dated(due, "late!"), paint.bad)
    :waiting(due) => (
      dated(due, if due == state.today() { "today" } else { "{due - state.today()}" }),
      if home.timing(state.today()) is :on_time { paint.warning } else { paint.plain },
    )
  }
}

fn dated(day: calendar.Day, note: Str) -> Text {
  calendar.short_date(day).pad_start(6) + note.pad_start(7)
}
