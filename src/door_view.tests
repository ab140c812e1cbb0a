// A visit: the door, and the calendar for the promise.
import ./helpers/keys { down, escape, left, right, soonest, soonest_plus, up }
import ./helpers/players
import ./helpers/screens { Player, cells_of, lines_of, player_after, screen_after }

test "a walk ends at a door, which shows the blades and what each job would pay" {
  screen = screen_after("e")
  expect screen.contains("Ellery the ") and screen.contains("at Wick")
  expect screen.contains("1 quick    2 hrs  60%") and screen.contains("2 lasting  7 hrs  100%")
}

// The words on the door's line for a lasting job, from its pay onward.
fn lasting_offer(player: Player) -> Text {
  line = player.screen.lines()[17]
  line.char_list()[36..52].map(char => "{char}").join("").words().list().join(" ")
}

// What they say at the door, which may take two lines, without its quotation marks.
fn greeting(player: Player) -> Text {
  lines = player.screen.lines()[4..6].map(line => "{line.cut_text("│").0.trim()}")
  lines.join(" ").trim().trim_prefix("“").trim_suffix("”")
}

// He promises Ellery 8 March, and knocks on the 9th.
fn a_day_late() -> Player { player_after("e2{soonest_plus(6)}\r" + "r".repeat(8) + "\r") }

test "a household that he's late for says so, and would think less of him" {
  var player = a_day_late()
  expect player.screen.lines()[0].contains("Tue 9 Mar 1830, 8 am, rain")
  expect greeting(player) == "You gave us your word. We'd already sent for Rook."
  expect lasting_offer(player) == "6d ♡♡♡♡♡"
  player.type_keys("\t\t\t")
  expect player.shows("Mon 8 Mar 1830     overdue")
}

test "Rook's customer sends him away until Rook's edge is worn, and then wants a lasting job" {
  var player = a_day_late()
  player.type_keys(escape + "r".repeat(15) + "\r")
  expect player.shows("Wed 24 Mar 1830")
  expect greeting(player) == "Rook sees to our knives now. Try us when his edge has worn off."

  player.type_keys("\t\t")
  row = player.screen.lines()[4]
  expect row.contains("Ellery") and row.trim().ends_with("10-22?             Rook's")

  player.type_keys(escape + escape + "r\r")
  expect player.shows("Thu 25 Mar 1830") and player.shows(" 27%")
  expect greeting(player)
    == "Rook's edges don't last. Do the knives properly, and we'll say no more about it."
  expect player.shows("1 quick    2 hrs  not wanted") and lasting_offer(player) == "1s 3d ♥♡♡♡♡"
}

test "a household that was left blunt complains, and the calendar says how long a new edge holds" {
  var player = player_after("e2\r" + "r".repeat(35) + "\r")
  expect player.shows("Mon 5 Apr 1830") and player.shows("237 joints cut since 1 Mar")
  expect greeting(player)
    == "You're early. We hadn't looked for you yet. We've been hacking away with blunt knives."
  expect lasting_offer(player) == "2s 6d ♥♡♡♡♡"

  player.type_keys("2" + soonest_plus(30))
  expect player.shows("back by Thu 6 May") and player.shows("The edge should hold until 6 May.")
  player.type_keys(right)
  expect player.shows("back by Fri 7 May") and player.shows("They'll be blunt by about 6 May!")
}

test "a household in its rush pays well, and the calendar underlines the rush's days" {
  var player = player_after("r".repeat(252) + "f")
  expect player.shows("Mon 8 Nov 1830") and lasting_offer(player).starts_with("3s 9d ")
  expect greeting(player).ends_with("We'll pay well, what with the pig killing.")

  player.type_keys("2")
  expect player.shows("back by Mon 17 Jan 1831")
  expect player.shows("Underlined: pig killing, 8 Nov to 24 Dec.")

  // The calendar's third week is the one of Monday 20 December.
  frame = draw(player.app().state, player.app().visit else panic("he's at the calendar"))
  expect lines_of(frame)[8].words().list() == ["20", "21", "22", "23", "24", "25", "26"]
  underlined = cells_of(frame)[8].filter(cell => cell.style.underline)
  expect underlined.map(cell => "{cell.char}").join("") == "2021222324"
}

test "a farm that knows a footpath says so" {
  screen = screen_after(right + escape + up + up + left, 8)
  expect screen.contains("Oakley the shepherd, near Ashby")
  expect screen.contains("They know a footpath, and would show you at ♥♥♥.")
}

test "the arrows move the promise by days and weeks, but not into the past" {
  expect screen_after("e2").contains("back by Mon 10 May 1830")
  expect screen_after("e2{down}{left}").contains("back by Sun 16 May 1830")
  expect screen_after("e2{soonest}").contains("back by Tue 2 Mar 1830")
}

test "nothing is done or promised until the date is confirmed" {
  expect screen_after("e2{escape}{escape}").contains("10 am")
    and screen_after("e2{escape}{escape}").contains("Purse 0d")
  expect screen_after("e2\r").contains("5 pm") and not screen_after("e2\r").contains("Purse 0d")
}

test "the calendar names whoever else is promised that day" {
  expect screen_after("e1\rf1").contains("Also promised that day: Ellery")
}

// Promises these households one day, and returns the calendar's line about them at Pym's door.
fn also_promised(ids: [game.HouseholdId]) -> Text {
  var state = game.with_whole_map(1)
  for id in ids {
    players.go_to(edit state, id)
    state.serve(:quick, 300)
  }

  players.go_to(edit state, 15)
  screen = draw(state, app.Visit { id: 15, job: :quick, due: 300 }).text()
  screen.cut_text("Also promised that day: ").1?.trim() else ""
}

test "the calendar doesn't hide a household when many are promised one day" {
  expect also_promised([0, 1, 2, 3, 4, 5]) == "Abbot, Bunce and 4 more"

  // This is as long as the line gets.
  expect also_promised(List.filled_by(12, i => game.HouseholdId(3 + i)))
    == "Dimmock, Ellery and 10 more"
}

test "whoever is promised that day is named in full, or is counted" (is_promised: [Bool; 15]) {
  ids = List.filled_by(15, id => game.HouseholdId(id)).filter(id => is_promised[id])
  homes = Game.new(1).households
  said = also_promised(ids).replace(",", "").words().map(word => "{word}")
  named = ids.count(id => said.has(homes[id].name))
  expect named + said.sum(word => word.to_int() else 0) == ids.size
}
