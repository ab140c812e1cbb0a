// Puts the screen together, and passes keys and time to the app.
import extra/term_ui as ui
import extra/tui { Frame, Style }
import ./app { App }
import ./calendar
import ./door_view
import ./game { Game }
import ./household
import ./map_view
import ./pages_view
import ./paint
import ./round_view
import ./sidebar
import ./sitting { Saving, Sitting }
import ./story_view
import ./verdict

const step_time = 70ms
const not_saved = "Not saved"

// `columns` and `rows` are the window's size at this moment. `save` is called after each key and as
// a walk ends, before anything is drawn.
pub fn show(edit sitting: Sitting, columns: Int, rows: Int, save: fn(edit Sitting)) {
  ui.intercept_keys(event => {
    is_taken = take_event(edit sitting.app, event, columns, rows)
    save(edit sitting)
    is_taken
  })

  if sitting.app.walk is not none and ui.every("step", step_time) {
    sitting.app.take_step()
    if sitting.app.walk is none { save(edit sitting) }
  }

  if sitting.app.has_quit { ui.quit() }

  ui.canvas((edit frame) => draw_window(edit frame, sitting.app, sitting.saving()))
}

fn is_too_small(columns: Int, rows: Int) -> Bool { columns < paint.columns or rows < paint.rows }

// Returns false to leave the event to term_ui, which quits at Ctrl-C and suspends at Ctrl-Z.
fn take_event(edit current: App, event: tui.Event, columns: Int, rows: Int) -> Bool {
  // No key changes anything while the window is too small to show it.
  claim if columns < 80 or rows < 24 { identical(current, old current) }

  if is_too_small(columns, rows) { return event is not :key(:char('c'), :ctrl) }
  :key(key, :plain) = event else return false
  current.press(key)
  true
}

fn draw_window(edit frame: Frame, current: App, saving: Saving) {
  frame = paint.blank(frame.columns, frame.rows)
  if is_too_small(frame.columns, frame.rows) {
    top = (frame.rows - 1) / 2
    paint.centered(edit frame, top, "Needs an 80 by 24 window", paint.warning)
    alarm = if saving is :failed { "{not_saved}. " } else { "" }
    paint.centered(edit frame, top + 1, "{alarm}Ctrl-C quits", paint.plain)
  } else {
    frame.put_frame(
      (frame.columns - paint.columns) / 2,
      (frame.rows - paint.rows) / 2,
      draw(current, saving),
    )
  }
}

fn draw(current: App, saving: Saving) -> Frame {
  var frame = paint.blank(paint.columns, paint.rows)
  draw_header(edit frame, current.state, saving)
  match current.notice {
    some(:welcome) => story_view.draw_welcome(edit frame, current.state, current.opening)
    some(:help) => story_view.draw_help(edit frame)
    some(:quit_question) => story_view.draw_quit_question(edit frame, saving)
    none if current.warning is some(warning) => story_view.draw_warning(edit frame, warning)
    none => draw_game(edit frame, current)
  }

  if not current.hint.is_empty() {
    frame.put(1, hint_row, paint.padded(current.hint, paint.columns), paint.warning)
  }

  paint.key_help(edit frame, keys_for(current))
  frame
}

fn draw_game(edit frame: Frame, current: App) {
  match current.book {
    some(open) => match open.page {
      :round => round_view.draw(edit frame, current.state, open.cursor)
      :households => pages_view.draw_households(edit frame, current.state)
      :promises => pages_view.draw_promises(edit frame, current.state, open.cursor)
    }
    none if current.state.is_over() =>
      story_view.draw_ending(edit frame, current.state, current.record())
    none => draw_outdoors(edit frame, current)
  }
}

fn draw_outdoors(edit frame: Frame, current: App) {
  scene = match current.visit {
    some(visit) => door_view.draw(current.state, visit)
    none => map_view.draw(current.state)
  }

  frame.put_frame(0, 1, scene)
  frame.put_frame(sidebar.left, 1, sidebar.draw(current.state))
  for row in 1..news_top { frame.put(sidebar.left - 1, row, "│", paint.past) }
  draw_news(edit frame, current)
}

const keys_for_setting_out = "Enter: set out, ?: how to play, q: quit"

fn keys_for(current: App) -> Str {
  match (current.notice, current.book?.page, current.visit) {
    (some(:welcome), _, _) if current.opening is :carrying_on =>
      "Enter: carry on, ?: how to play, q: quit"
    (some(:welcome), _, _) => keys_for_setting_out
    (none, _, _) if current.warning is not none => keys_for_setting_out
    (some(:help), _, _) => "Enter: back"
    (some(:quit_question), _, _) => "y: quit, n: carry on"
    (_, some(:round), _) =>
      "↑↓: choose, ←→: move, 1 2: job, x: drop, Enter: go next, Tab: page, Esc: close"
    (_, some(:households), _) => "Tab: promises, Esc: close"
    (_, some(:promises), _) => "↑↓ PgUp PgDn: scroll, Esc: close"
    _ if current.state.is_over() => "Tab: notebook, q: quit"
    (_, _, some(visit)) if visit.due is none =>
      "↑↓: choose, Enter: do the job, Tab: notebook, Esc: leave, ?: help"
    (_, _, some(_)) => "←→: day, ↑↓: week, Enter: promise, Tab: notebook, Esc: back, ?: help"
    else =>
      "←↑↓→ a-p: walk, Space: next stop, s: skip, r: rest, u: undo, Tab: notebook, ?: help, q: quit"
  }
}

fn draw_header(edit frame: Frame, state: Game, saving: Saving) {
  today = state.today()
  weather = if state.rain.get(today) is some(true) { ", rain" } else { "" }
  frame.put(0, 0, " ".repeat(paint.columns), paint.bar)
  frame.put(1, 0, "{calendar.date_and_time(state.now)}{weather}", Style { ..paint.bar, bold: true })

  var regulars = "Regulars {verdict.regulars(state)}"
  var purse = "Purse {household.money(state.purse)}"

  // The bar has room for the warning or the shop's targets, but not both.
  if saving is :failed {
    paint.centered(edit frame, 0, " {not_saved} ", Style { ..paint.bad, bold: true, reverse: true })
  } else {
    regulars += " of {verdict.regulars_needed}"
    purse += " of {household.money(verdict.lease)}"
  }

  paint.right(edit frame, paint.columns - 1, 0, "{regulars}   {purse}", paint.bar)
}

const news_top = 20
const news_rows = 3
const hint_row = news_top + news_rows - 1

// A hint takes the place of the oldest line.
fn draw_news(edit frame: Frame, current: App) {
  rows = if current.hint.is_empty() { news_rows } else { news_rows - 1 }
  for row, item in current.state.heard.last_items(rows) {
    style = match item.tone {
      :plain => paint.plain
      :good => paint.good
      :bad => paint.bad
    }

    frame.put(1, news_top + row, calendar.short_date(item.day).pad_start(6), paint.faint)
    frame.put(9, news_top + row, item.text, style)
  }
}
