// Draws a visit: first the door and the choice of job, and then the calendar for the promise.
import extra/tui { Frame, Run, Style }
import ./app { Visit }
import ./blades { Job }
import ./calendar { Day }
import ./game { Game, HouseholdId }
import ./household
import ./map_view
import ./notes { Forecast }
import ./paint
import ./round { Stop }
import ./trades { Trade }
import ./ways
import ./words

table picture(trade: Trade) -> [Str; 3] {
  :butcher  => [" ┌────────┐____ ", " │o       │____)", " ╰────────╯     "]
  :cook     => ["   ________ ____", " <'_______|____)", "                "]
  :tailor   => [`   (_)\  /      `, `       ><       `, `   (_)/  \      `]
  :cobbler  => ["      (__)      ", "       ||       ", `    \______/    `]
  :reaper   => ["  .-------.__   ", " '~~~~~~~~~/    ", "         -/     "]
  :shepherd => ["  .---._____    ", " (     >====    ", "  '---'         "]
  :woodman  => ["   _            ", "  | |========== ", ` /___\          `]
}

pub fn draw(state: Game, visit: Visit) -> Frame {
  var frame = paint.blank(map_view.width, ways.height)
  home = state.households[visit.id]
  frame.put(1, 1, "{words.title(home)}, {words.address(state, visit.id)}", paint.heading)
  paint.right(edit frame, frame.columns - 1, 1, words.hearts(home.goodwill), paint.bad)

  match visit.due {
    none => {
      draw_door(edit frame, state, visit)
      draw_secret(edit frame, state, visit.id)
    }
    some(due) => draw_promise(edit frame, state, visit, due)
  }

  frame
}

fn draw_door(edit frame: Frame, state: Game, visit: Visit) {
  home = state.households[visit.id]
  today = state.today()
  paint.paragraph(edit frame, 1, 3, "“{words.greeting(home, today)}”", Style {
    ..paint.plain,
    italic: true,
  })

  for row, line in picture(home.trade) { frame.put(1, 6 + row, line, paint.faint) }
  edge = blades.percent(home.blades.edge_on(today))
  frame.put(19, 6, "Edge on their {home.trade.tools}", paint.plain)
  frame.put(19, 7, "{words.meter(edge)} {edge}%", paint.for_edge(edge))
  if home.standing(today) is not :stranger {
    since = home.blades.ground_on
    tasks = home.blades.work.tasks_between(since, today)
    frame.put(19, 8, "{tasks} {home.trade.tasks} since {calendar.short_date(since)}", paint.faint)
  }

  note = state.note_at_door(visit.id)
  rush = home.trade.rush
  frame.put(1, 10, "How long a full edge lasts here", paint.faint)
  for row, season in ["Most of the year", "{words.dates(rush)}, {rush.title}"] {
    frame.put(1, 11 + row, season, paint.plain)
    paint.right(
      edit frame,
      frame.columns - 1,
      11 + row,
      words.lifetime(note.pace(row == 1)),
      paint.plain,
    )
  }

  frame.put(1, 14, "    job      takes  edge  until    pay     goodwill", paint.faint)
  for job in Job.all {
    style = if job == visit.job { paint.chosen } else { paint.plain }
    mark = if job == visit.job { "▶" } else { " " }
    line =
      "{mark} {Int(job) + 1} {job.name.pad_end(9)}{job.hours} hrs  {offer(state, visit.id, job)}"
    frame.put(1, 15 + Int(job), paint.padded(line, frame.columns - 2), style)
  }
}

fn draw_secret(edit frame: Frame, state: Game, id: HouseholdId) {
  if state.secret_of(id) is none { return }
  hearts = "♥".repeat(game.goodwill_for_a_shortcut)
  frame.put(1, 18, "They know a footpath, and would show you at {hearts}.", paint.good)
}

fn offer(state: Game, id: HouseholdId, job: Job) -> Text {
  home = state.households[id]
  if not home.would_accept(job, state.today()) { return "not wanted" }
  quote = home.quote(job, state.today())
  "{blades.percent(quote.edge)}%".pad_end(6)
    + words.blunt_date(forecast_after(state, id, job)).pad_end(9)
    + household.money(quote.pay).pad_end(8)
    + words.hearts(quote.goodwill)
}

fn forecast_after(state: Game, id: HouseholdId, job: Job) -> Forecast {
  edge = state.households[id].blades.edge_after(job, state.today())
  state.note_at_door(id).forecast(edge, state.today())
}

const weeks_shown = 8

fn draw_promise(edit frame: Frame, state: Game, visit: Visit, due: Day) {
  days_off = due - state.today()
  frame.put(1, 3, "“I'll be back by {calendar.full_date(due)}.”", paint.good)
  paint.right(
    edit frame,
    frame.columns - 1,
    3,
    "in {days_off.with_noun("day", "days")}",
    paint.plain,
  )

  for weekday, name in calendar.weekday_names { frame.put(8 + 6 * weekday, 5, name, paint.faint) }
  forecast = forecast_after(state, visit.id, visit.job)
  first_week = max(state.today() / 7, due / 7 - weeks_shown + 2)
  for row in 0..weeks_shown {
    monday = 7 * (first_week + row)
    if row == 0 or calendar.date_of(monday + 6).day <= 7 {
      frame.put(1, 6 + row, calendar.month_name(monday + 6).first_bytes(3), paint.heading)
    }

    for weekday in 0..7 {
      frame.put_row(
        7 + 6 * weekday,
        6 + row,
        calendar_cell(state, visit, forecast, monday + weekday),
      )
    }
  }

  draw_lapse_warning(edit frame, state, visit, due)
  (outlook, style) = outlook_for(forecast, due)
  frame.put(1, 15, outlook, style)
  rush = state.households[visit.id].trade.rush
  if 7 * first_week <= rush.last and rush.first < 7 * (first_week + weeks_shown) {
    frame.put(1, 17, "Underlined: {rush.title}, {words.dates(rush)}.", paint.plain)
  }

  match state.day_of_return(Stop { id: visit.id, job: visit.job }) {
    none if state.circuit.begins_twice_with(visit.id) =>
      frame.put(1, 16, "This door is the next stop on your round too.", paint.plain)
    none => frame.put(1, 16, "Your round doesn't bring you back here yet.", paint.faint)
    some(day) => {
      text = "Your round as it stands is back here on {calendar.short_date(day)}."
      frame.put(1, 16, text, if day > due { paint.bad } else { paint.plain })
    }
  }

  others = promised_for(state, visit, due)
  if not others.is_empty() {
    frame.put(1, 18, "* Also promised that day: {words.short_list(others)}", paint.plain)
  }
}

// Warns if the job would leave them a regular, but not until this day or the year's end.
fn draw_lapse_warning(edit frame: Frame, state: Game, visit: Visit, due: Day) {
  goodwill = state.households[visit.id].quote(visit.job, state.today()).goodwill
  last_day = household.last_day_as_regular(state.today())
  if goodwill >= household.regulars_goodwill and last_day < min(due, calendar.days_in_year) {
    text = "They'll be a regular only until {calendar.short_date(last_day)}."
    frame.put(1, 14, text, paint.warning)
  }
}

fn outlook_for(forecast: Forecast, due: Day) -> (Text, Style) {
  blunt_on = forecast.blunt_on else {
    if forecast.is_guess {
      return ("At a guess, the edge will see the year out.", paint.good)
    }

    return ("The edge should see the year out.", paint.good)
  }

  date = calendar.short_date(blunt_on)
  match (due <= blunt_on, forecast.is_guess) {
    (true, false) => ("The edge should hold until {date}.", paint.good)
    (true, true) => ("At a guess, the edge will hold until {date}.", paint.good)
    (false, true) => ("They might be blunt as soon as {date}.", paint.warning)
    (false, false) => ("They'll be blunt by about {date}!", paint.bad)
  }
}

fn calendar_cell(state: Game, visit: Visit, forecast: Forecast, day: Day) -> List<Run> {
  style = if day == visit.due {
    paint.chosen
  } else if day < state.first_day_to_promise(visit.job) {
    paint.past
  } else if forecast.blunt_on is some(blunt_on) and day > blunt_on {
    if forecast.is_guess { paint.warning } else { paint.bad }
  } else {
    paint.plain
  }

  number = "{calendar.date_of(day).day}".pad_start(2)
  (left, right) = if day == visit.due { ("[", "]") } else { (" ", " ") }
  mark = if promised_for(state, visit, day).is_empty() { " " } else { "*" }
  is_rush = state.households[visit.id].trade.rush.has(day)
  [
    Run { text: left, style },
    Run { text: number, style: Style { ..style, underline: is_rush } },
    Run { text: "{mark}{right}", style },
  ]
}

// The other households that expect him on this day.
fn promised_for(state: Game, visit: Visit, day: Day) -> List<Text> {
  var names = List<Text>()
  for id, home in state.households {
    if id != visit.id and home.standing(state.today()) == :waiting(day) { names.push(home.name) }
  }

  names
}
