// The notebook's page for the round, which is shown beside the map.
import extra/tui { Frame, Style }
import ./calendar
import ./game { Game }
import ./household
import ./map_view
import ./paint
import ./round { Arrival }
import ./sidebar
import ./ways

const stops_shown = 16

pub fn draw(edit frame: Frame, state: Game, cursor: Size) {
  timetable = state.timetable()
  highlighted = timetable.get(cursor).map(arrival => arrival.steps.map(step => step.to)) else []
  frame.put_frame(0, 1, map_view.draw(state, highlighted))
  frame.put_frame(sidebar.left, 1, draw_stops(state, timetable, cursor))

  help = "Type a door's letter to add it below the chosen stop. It can be on the round twice. "
    + "“Spare” is how many days you'd be ahead of your promise."
  paint.paragraph(edit frame, 1, 20, help, paint.faint)
}

fn draw_stops(state: Game, timetable: [Arrival], cursor: Size) -> Frame {
  var frame = paint.blank(sidebar.width, ways.height)
  frame.put(0, 0, "Round    job arrive spare", paint.heading)

  first = max(cursor + 1 - stops_shown, 0)
  for row, arrival in timetable[first..].first_items(stops_shown) {
    id = arrival.stop.id
    is_repeat = timetable[..first + row].any(earlier => earlier.stop.id == id)
    (spare, style) = if is_repeat { ("", paint.plain) } else { days_to_spare(state, arrival) }
    line = state.households[id].name.pad_end(8)
      + arrival.stop.job.name.first_bytes(1).upper_ascii().pad_end(3)
      + calendar.short_date(calendar.day_at(arrival.hour)).pad_start(6)
      + spare.pad_start(6)
    frame.put(0, row + 1, "{map_view.letter(id)}", map_view.door_style(state, id))
    frame.put(2, row + 1, line, Style { ..style, reverse: first + row == cursor })
  }

  hours = state.circuit.lap_hours(state.map.network, state.land.doors)
  days = hours.ceil_div(calendar.hours_in_day)
  frame.put(0, ways.height - 1, "Once around: {days.with_noun("day", "days")}", paint.heading)
  frame
}

fn days_to_spare(state: Game, arrival: Arrival) -> (Text, Style) {
  match state.households[arrival.stop.id].standing(state.today()) {
    :stranger => ("new", paint.plain)
    :with_rival => ("Rook", paint.faint)
    :waiting(due) | :disappointed(due) => {
      spare = due - calendar.day_at(arrival.hour)
      if spare < 0 { return ("{spare}", paint.bad) }
      ("{spare}", if spare <= household.days_of_grace { paint.good } else { paint.plain })
    }
  }
}
