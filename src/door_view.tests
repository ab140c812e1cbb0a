// A visit: the door, and the calendar for the promise.
import ./helpers/keys { down, escape, left, soonest }
import ./helpers/players
import ./helpers/screens { screen_after }

test "a walk ends at a door, which shows the blades and what each job would pay" {
  screen = screen_after("e")
  expect screen.contains("Ellery the ") and screen.contains("at Wick")
  expect screen.contains("1 quick    2 hrs  60%") and screen.contains("2 lasting  7 hrs  100%")
}

test "the arrows move the promise by days and weeks, but not into the past" {
  expect screen_after("e2").contains("back by Mon 10 May 1830")
  expect screen_after("e2{down}{left}").contains("back by Sun 16 May 1830")
  expect screen_after("e2{soonest}").contains("back by Tue 2 Mar 1830")
}

test "nothing is done or promised until the date is confirmed" {
  expect screen_after("e2{escape}{escape}").contains("10 am")
    and screen_after("e2{escape}{escape}").contains("Purse 0d")
  expect screen_after("e2\r").contains("5 pm") and not screen_after("e2\r").contains("Purse 0d")
}

test "the calendar names whoever else is promised that day" {
  expect screen_after("e1\rf1").contains("Also promised that day: Ellery")
}

// Promises these households one day, and returns the calendar's line about them at Pym's door.
fn also_promised(ids: [game.HouseholdId]) -> Text {
  var state = game.with_whole_map(1)
  for id in ids {
    players.go_to(edit state, id)
    state.serve(:quick, 300)
  }

  players.go_to(edit state, 15)
  screen = draw(state, app.Visit { id: 15, job: :quick, due: 300 }).text()
  screen.cut_text("Also promised that day: ").1?.trim() else ""
}

test "the calendar doesn't hide a household when many are promised one day" {
  expect also_promised([0, 1, 2, 3, 4, 5]) == "Abbot, Bunce and 4 more"

  // This is as long as the line gets.
  expect also_promised(List.filled_by(12, i => game.HouseholdId(3 + i)))
    == "Dimmock, Ellery and 10 more"
}

test "whoever is promised that day is named in full, or is counted" (is_promised: [Bool; 15]) {
  ids = List.filled_by(15, id => game.HouseholdId(id)).filter(id => is_promised[id])
  homes = Game.new(1).households
  said = also_promised(ids).replace(",", "").words().map(word => "{word}")
  named = ids.count(id => said.has(homes[id].name))
  expect named + said.sum(word => word.to_int() else 0) == ids.size
}
