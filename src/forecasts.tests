// What the screens say of when an edge will be blunt, and whether that's a guess.
import random
import ./app
import ./blades { Job }
import ./calendar
import ./door_view
import ./game { Game }
import ./helpers/keys { down, escape, left }
import ./helpers/players
import ./helpers/screens { lines_of, screen_after }
import ./pages_view
import ./paint

test "a second call turns hearsay into the household's own pace" {
  expect screen_after("e").contains("21-44 days?")
  expect screen_after("e2").contains("They might be blunt as soon as 23 Mar.")

  again = screen_after("e2\r" + "r".repeat(18) + "e")
  expect again.contains(" 30 days") and not again.contains("21-44 days?")
}

// In countryside 53, it's 6 November.
fn meeting_ives() -> Text { "r".repeat(248) + left + escape + left }

fn promising_ives() -> Text { meeting_ives() + "2" + down.repeat(7) + "\r" }

test "a forecast that reaches the year's end by hearsay is marked as a guess" {
  door = screen_after(meeting_ives(), 53)
  expect door.contains("6 Nov 1830") and door.contains("Ives the reaper")
  expect door.contains("60%   14 Jan? ") and door.contains("100%  spring? ")
  expect screen_after(meeting_ives() + "2", 53)
    .contains("At a guess, the edge will see the year out.")
  expect screen_after(promising_ives() + "\t\t", 53).contains("spring?   5 Mar")
}

test "it's no guess once he has measured every season that's left" {
  back_again = promising_ives() + "r".repeat(93) + "\r"
  door = screen_after(back_again, 53)
  expect door.contains("8 Feb 1831") and door.contains(" 93 days") and door.contains("10-21 days?")
  expect door.contains("60%   spring ") and door.contains("100%  spring ")
  expect screen_after(back_again + "2", 53).contains("The edge should see the year out.")
}

// Whether a forecast that runs from today until the date in this cell takes in a season whose pace
// has a ? at the door.
fn rests_on_hearsay(state: Game, id: game.HouseholdId, door: [Text], cell: Str) -> Bool {
  for day in state.today()..calendar.days_in_year {
    if cell.replace("?", "") == calendar.short_date(day) { break }
    row = if state.households[id].trade.rush.has(day) { 12 } else { 11 }
    if door[row].contains("?") { return true }
  }

  false
}

fn cell_at(line: Str, column: Size) -> Text {
  line.char_list()[column..column + 8].map(char => "{char}").join("").trim()
}

fn check_guesses_at_door(state: Game, id: game.HouseholdId) {
  door = lines_of(door_view.draw(state, app.Visit { id, job: :quick }))
  for job in Job.all.filter(job => state.households[id].would_accept(job, state.today())) {
    until = cell_at(door[15 + Int(job)], 27)
    is_guess = rests_on_hearsay(state, id, door, until)
    expect until.ends_with("?") == is_guess
    for days_off in [2, 100] {
      visit = app.Visit { id, job, due: state.today() + days_off }
      outlook = lines_of(door_view.draw(state, visit))[15]
      expect (outlook.contains("At a guess") or outlook.contains("might")) == is_guess
    }
  }

  var page = paint.blank(80, 24)
  pages_view.draw_households(edit page, state)
  row = lines_of(page).first_where(line => line.contains(state.households[id].name)) else ""
  blunt_by = cell_at(row, 62)
  if blunt_by != "" {
    expect blunt_by.ends_with("?") == rests_on_hearsay(state, id, door, blunt_by)
  }
}

test "all year, a forecast is shown as a guess just if one of its days goes by hearsay" {
  seed = u32(each(1..=20))
  var state = game.with_whole_map(seed), rng = random.new(seed)
  loop {
    id = game.HouseholdId(rng.below(game.household_count))
    players.go_to(edit state, id)
    if state.is_over() { break }
    check_guesses_at_door(state, id)
    if state.households[id].would_accept(:lasting, state.today()) {
      state.serve(:lasting, state.today() + 300)
    }

    if not state.is_over() { check_guesses_at_door(state, id) }
  }
}
