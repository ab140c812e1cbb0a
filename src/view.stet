// What the screen shows, and what each key does.
import extra/term_ui as ui
import ./calendar
import ./game { Game }

pub fn show(edit state: Game) {
  ui.label("{calendar.full_date(state.today())}, {calendar.time_of_day(state.now)}")
  if ui.is_pressed(:char('r'), help: "rest") { state.rest_until_morning() }
  if ui.is_pressed(:char('q'), help: "quit") { ui.quit() }
  ui.key_help()
}
