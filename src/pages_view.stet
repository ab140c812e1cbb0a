// The notebook's pages for the households and for the promises.
import extra/tui { Frame }
import ./calendar
import ./game { Entry, Game, HouseholdId }
import ./map_view
import ./paint
import ./promises { Outcome }
import ./words

const top = 4
const rows_shown = 17

fn put_cells(edit frame: Frame, row: Int, columns: [Int], cells: [Text], style: tui.Style) {
  for i, cell in cells { frame.put(columns[i], row, cell, style) }
}

const household_columns = [3, 11, 20, 27, 37, 53, 62, 72]

pub fn draw_households(edit frame: Frame, state: Game) {
  frame.put(1, 2, "Households", paint.heading)
  put_cells(edit frame, 2, [27, 53, 62], ["an edge", "and in", "blunt"], paint.faint)
  titles: List<Text> = ["", "", "", "lasts", "their rush", "the rush", "by", "promise"]
  put_cells(edit frame, 3, household_columns, titles, paint.faint)

  for row, id in state.known_households() {
    frame.put(1, top + row, "{map_view.letter(id)}", map_view.door_style(state, id))
    put_cells(edit frame, top + row, household_columns, household_cells(state, id), paint.plain)
  }

  help = "An edge is in days, after a lasting job. A figure with a ? is only hearsay, until you "
    + "have called twice, with a week of that season in between."
  paint.paragraph(edit frame, 1, 21, help, paint.faint)
}

fn household_cells(state: Game, id: HouseholdId) -> List<Text> {
  home = state.households[id]
  note = state.observed.get(id) else return [home.name, home.trade.name, "not met"]
  blunt_by = words.blunt_date(note.forecast(note.edge_seen, note.seen_on))
  (outlook, promise) = match home.standing(state.today()) {
    :stranger => (blunt_by, "none")
    :waiting(due) | :disappointed(due) => (blunt_by, calendar.short_date(due))
    :with_rival => ("", "Rook's")  // The note can't know what Rook has done since.
  }

  [
    home.name,
    home.trade.name,
    words.hearts(home.goodwill),
    words.lifetime(note.pace(false), unit: ""),
    words.dates(home.trade.rush).replace(" to ", "-"),
    words.lifetime(note.pace(true), unit: ""),
    outlook,
    promise,
  ]
}

const promise_columns = [1, 6, 14, 24, 43]

// `skipped` is how many of the newest promises have been scrolled past.
pub fn draw_promises(edit frame: Frame, state: Game, skipped: Size) {
  entries = state.promises()
  frame.put(1, 2, "Promises", paint.heading)
  paint.right(edit frame, paint.columns - 1, 2, words.promise_tally(state), paint.plain)
  put_cells(
    edit frame,
    3,
    promise_columns,
    ["", "made", "to", "to be back by", "and then"],
    paint.faint,
  )

  for row, entry in entries.reversed()[skipped..].first_items(rows_shown) {
    outcome = entry.promise.outcome(state.today())
    cells: List<Text> = [
      "{entries.size - skipped - row}".pad_start(3),
      calendar.short_date(entry.promise.made).pad_start(6),
      state.households[entry.id].name,
      calendar.full_date(entry.promise.due),
      what_happened(entry, outcome),
    ]

    put_cells(edit frame, top + row, promise_columns, cells, style_of(outcome))
  }

  below = entries.size - skipped - rows_shown
  if below > 0 {
    frame.put(6, top + rows_shown, "↓ {below} more", paint.faint)
  }
}

fn what_happened(entry: Entry, outcome: Outcome) -> Text {
  if entry.promise.lost_to_rival is some(day) {
    return "lost to Rook on {calendar.short_date(day)}"
  }

  match entry.promise.came_back {
    some(day) =>
      "{if outcome is :kept { "kept" } else { "came late" }} on {calendar.short_date(day)}"
    none => if outcome is :open { "still waiting" } else { "overdue" }
  }
}

table style_of(outcome: Outcome) -> tui.Style {
  :open             => paint.plain
  :kept             => paint.good
  :came_late        => paint.warning
  :overdue or :lost => paint.bad
}
