// Draws a visit: first the door and the choice of job, and then the calendar for the promise.
import extra/tui { Frame, Run, Style }
import ./app { Visit }
import ./blades { Job }
import ./calendar { Day }
import ./game { Game, HouseholdId }
import ./household
import ./map_view
import ./notes { Forecast, Note, Pace }
import ./paint
import ./round { Stop }
import ./trades { Rush, Trade }
import ./ways
import ./words

table picture(trade: Trade) -> [Str; 3] {
  :butcher  => [" ┌────────┐____ ", " │o       │____)", " ╰────────╯     "]
  :cook     => ["   ________ ____", " <'_______|____)", "                "]
  :tailor   => [`   (_)\  /      `, `       ><       `, `   (_)/  \      `]
  :cobbler  => ["      (__)      ", "       ||       ", `    \______/    `]
  :reaper   => ["  .-------.__   ", " '~~~~~~~~~/    ", "         -/     "]
  :shepherd => ["  .---._____    ", " (     >====    ", "  '---'         "]
  :woodman  => ["   _            ", "  | |========== ", ` /___\          `]
}

pub fn draw(state: Game, visit: Visit) -> Frame {
  var frame = paint.blank(map_view.width, ways.height)
  home = state.households[visit.id]
  frame.put(1, 1, "{words.title(home)}, {words.address(state, visit.id)}", paint.heading)
  paint.right(edit frame, frame.columns - 1, 1, words.hearts(home.goodwill), paint.bad)

  match visit.due {
    none => {
      draw_door(edit frame, state, visit)
      draw_secret(edit frame, state, visit.id)
    }
    some(due) => draw_promise(edit frame, state, visit, due)
  }

  frame
}

fn draw_door(edit frame: Frame, state: Game, visit: Visit) {
  home = state.households[visit.id]
  today = state.today()
  paint.paragraph(edit frame, 1, 3, "“{words.greeting(home, today)}”", Style {
    ..paint.plain,
    italic: true,
  })

  for row, line in picture(home.trade) { frame.put(1, 6 + row, line, paint.faint) }
  edge = blades.percent(home.blades.edge_on(today))
  frame.put(19, 6, "Edge on their {home.trade.tools}", paint.plain)
  frame.put(19, 7, "{words.meter(edge)} {edge}%", paint.for_edge(edge))
  if home.standing(today) is not :stranger {
    since = home.blades.ground_on
    tasks = home.blades.work.tasks_between(since, today)
    frame.put(19, 8, "{tasks} {home.trade.tasks} since {calendar.short_date(since)}", paint.faint)
  }

  draw_paces(edit frame, state.note_at_door(visit.id), home.trade.rush)
  draw_jobs(edit frame, state, visit)
}

fn draw_paces(edit frame: Frame, note: Note, rush: Rush) {
  frame.put(1, 10, "How long a full edge lasts here", paint.faint)
  seasons: List<(Text, Pace)> = [
    ("Most of the year", note.pace(is_rush: false)),
    ("{words.dates(rush)}, {rush.title}", note.pace(is_rush: true)),
  ]

  for row, (season, pace) in seasons {
    frame.put(1, 11 + row, season, paint.plain)
    paint.right(edit frame, frame.columns - 1, 11 + row, words.lifetime(pace), paint.plain)
  }
}

fn draw_jobs(edit frame: Frame, state: Game, visit: Visit) {
  frame.put(1, 14, "    job      takes  edge  until    pay     goodwill", paint.faint)
  for job in Job.all {
    style = if job == visit.job { paint.chosen } else { paint.plain }
    mark = if job == visit.job { "▶" } else { " " }
    line =
      "{mark} {Int(job) + 1} {job.name.pad_end(9)}{job.hours} hrs  {offer(state, visit.id, job)}"
    frame.put(1, 15 + Int(job), paint.padded(line, frame.columns - 2), style)
  }
}

fn draw_secret(edit frame: Frame, state: Game, id: HouseholdId) {
  if state.secret_of(id) is none { return }
  hearts = "♥".repeat(game.goodwill_for_a_shortcut)
  frame.put(1, 18, "They know a footpath, and would show you at {hearts}.", paint.good)
}

fn offer(state: Game, id: HouseholdId, job: Job) -> Text {
  home = state.households[id]
  if not home.would_accept(job, state.today()) { return "not wanted" }
  quote = home.quote(job, state.today())
  "{blades.percent(quote.edge)}%".pad_end(6)
    + words.blunt_date(forecast_after(state, id, job)).pad_end(9)
    + household.money(quote.pay).pad_end(8)
    + words.hearts(quote.goodwill)
}

fn forecast_after(state: Game, id: HouseholdId, job: Job) -> Forecast {
  edge = state.households[id].blades.edge_after(job, state.today())
  state.note_at_door(id).forecast(edge, state.today())
}

const weeks_top = 6
const weeks_shown = 8

fn draw_promise(edit frame: Frame, state: Game, visit: Visit, due: Day) {
  frame.put(1, 3, "“I'll be back by {calendar.full_date(due)}.”", paint.good)
  days_off = (due - state.today()).with_noun("day", "days")
  paint.right(edit frame, frame.columns - 1, 3, "in {days_off}", paint.plain)

  forecast = forecast_after(state, visit.id, visit.job)
  first_week = max(state.today() / 7, due / 7 - weeks_shown + 2)
  draw_weeks(edit frame, state, visit, forecast, first_week)

  // Each remark has its own row below the weeks, which stays blank if there's nothing to say.
  remarks: List<Run?> = [
    lapse_remark(state, visit, due),
    edge_remark(forecast, due),
    round_remark(state, visit, due),
    rush_remark(state.households[visit.id].trade.rush, first_week),
    other_promises_remark(state, visit, due),
  ]

  for row, line in remarks {
    if line is some(run) {
      frame.put(1, weeks_top + weeks_shown + row, run.text, run.style)
    }
  }
}

fn draw_weeks(edit frame: Frame, state: Game, visit: Visit, forecast: Forecast, first_week: Int) {
  for weekday, name in calendar.weekday_names {
    frame.put(8 + 6 * weekday, weeks_top - 1, name, paint.faint)
  }

  for week in 0..weeks_shown {
    row = weeks_top + week
    monday = 7 * (first_week + week)
    if week == 0 or calendar.date_of(monday + 6).day <= 7 {
      frame.put(1, row, calendar.month_name(monday + 6).first_bytes(3), paint.heading)
    }

    for weekday in 0..7 {
      frame.put_row(7 + 6 * weekday, row, calendar_cell(state, visit, forecast, monday + weekday))
    }
  }
}

fn calendar_cell(state: Game, visit: Visit, forecast: Forecast, day: Day) -> List<Run> {
  style = if day == visit.due {
    paint.chosen
  } else if day < state.first_day_to_promise(visit.job) {
    paint.past
  } else if forecast.blunt_on is some(blunt_on) and day > blunt_on {
    if forecast.is_guess { paint.warning } else { paint.bad }
  } else {
    paint.plain
  }

  number = "{calendar.date_of(day).day}".pad_start(2)
  (left, right) = if day == visit.due { ("[", "]") } else { (" ", " ") }
  mark = if promised_for(state, visit, day).is_empty() { " " } else { "*" }
  is_rush = state.households[visit.id].trade.rush.has(day)
  [
    Run { text: left, style },
    Run { text: number, style: Style { ..style, underline: is_rush } },
    Run { text: "{mark}{right}", style },
  ]
}

// Warns if the job would leave them a regular, but not until this day or the year's end.
fn lapse_remark(state: Game, visit: Visit, due: Day) -> Run? {
  goodwill = state.households[visit.id].quote(visit.job, state.today()).goodwill
  last_day = household.last_day_as_regular(state.today())
  if goodwill < household.regulars_goodwill or last_day >= min(due, calendar.days_in_year) {
    return none
  }

  remark("They'll be a regular only until {calendar.short_date(last_day)}.", paint.warning)
}

fn edge_remark(forecast: Forecast, due: Day) -> Run {
  will_hold = forecast.blunt_on.map(day => due <= day) else true
  date = forecast.blunt_on.map(day => calendar.short_date(day))
  match (date, will_hold, forecast.is_guess) {
    (none, _, false) => remark("The edge should see the year out.", paint.good)
    (none, _, true) => remark("At a guess, the edge will see the year out.", paint.good)
    (some(day), true, false) => remark("The edge should hold until {day}.", paint.good)
    (some(day), true, true) => remark("At a guess, the edge will hold until {day}.", paint.good)
    (some(day), false, false) => remark("They'll be blunt by about {day}!", paint.bad)
    (some(day), false, true) => remark("They might be blunt as soon as {day}.", paint.warning)
  }
}

fn round_remark(state: Game, visit: Visit, due: Day) -> Run {
  match state.day_of_return(Stop { id: visit.id, job: visit.job }) {
    none if state.circuit.begins_twice_with(visit.id) =>
      remark("This door is the next stop on your round too.", paint.plain)
    none => remark("Your round doesn't bring you back here yet.", paint.faint)
    some(day) => {
      style = if day > due { paint.bad } else { paint.plain }
      remark("Your round as it stands is back here on {calendar.short_date(day)}.", style)
    }
  }
}

// Explains the underlined days, if any are shown.
fn rush_remark(rush: Rush, first_week: Int) -> Run? {
  if rush.last < 7 * first_week or rush.first >= 7 * (first_week + weeks_shown) { return none }
  remark("Underlined: {rush.title}, {words.dates(rush)}.", paint.plain)
}

fn other_promises_remark(state: Game, visit: Visit, due: Day) -> Run? {
  others = promised_for(state, visit, due)
  if others.is_empty() { return none }
  remark("* Also promised that day: {words.short_list(others)}", paint.plain)
}

fn remark(take text: Text, style: Style) -> Run { Run { text, style } }

// The other households that expect him on this day.
fn promised_for(state: Game, visit: Visit, day: Day) -> List<Text> {
  var names = List<Text>()
  for id, home in state.households {
    if id != visit.id and home.standing(state.today()) == :waiting(day) { names.push(home.name) }
  }

  names
}
