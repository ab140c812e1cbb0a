import ./helpers/keys { escape, right }
import ./helpers/players
import ./helpers/screens { player_after }
import ./helpers/setups { resuming }

// In countryside 1, the road east from the start passes Finch's door, and bends twice before it
// meets a lane.
test "an arrow follows the road to the next door, or around its bends to the next fork" {
  at_door = player_after(right).app()
  expect at_door.visit?.id == 5

  app = player_after(right + escape + right).app()
  expect app.state.at.y != at_door.state.at.y
  expect app.state.map.network.exits(app.state.at).size > 2 and app.visit is none
}

test "Escape stops a walk where he is" {
  var player = player_after(right + escape)
  player.type_impatiently(right, patience: 1)
  expect player.app().walk is none and player.app().state.now == 4
}

test "typing ahead comes to the same as waiting for each walk" {
  typing = "f2\r{right}e\r\r"
  var hasty = player_after("")
  hasty.type_ahead(typing)
  expect hasty.app() == player_after(typing).app() and hasty.app().state.promises().size == 2
}

test "the rival's customer refuses a quick job, and is won back by a lasting one" {
  var player = player_after("e1\r")
  while player.app().state.rooks_purse == 0 { player.type_keys("r") }
  player.type_keys("\r\r")
  expect player.app().hint == "They don't want that." and player.app().visit?.due is none

  player.type_keys(escape + "r".repeat(12) + "\r1")
  expect player.app().hint == "They don't want that."

  player.type_keys("\r\r")
  state = player.app().state
  expect state.households[4].standing(state.today()) is :waiting(_)
}

test "a walk that reaches a door as the year ends doesn't knock" {
  var player = player_after("r".repeat(364))
  for door in ["e", "f", "e"] {
    player.type_keys(door)
    if not player.app().state.is_over() { player.type_keys(escape) }
  }

  expect player.app().state.is_over() and player.app().visit is none
  player.type_keys("q")
  expect player.has_quit()
}

// This ties the keys to the proof in on_time.stet. Returns the days that were promised.
fn check_against_the_proved_player(seed: u8, plan: setups.Plan, rest: setups.Days) -> List<Day> {
  var proved_player = setups.game_with(seed, plan, rest)
  var app = resuming(copy proved_player), wishes = List<Day>()
  for _ in 1..plan.size {
    for key in [Key.char(' '), :enter] { app.press(key) }
    visit = app.visit else panic("he's at a door")
    if visit.due is some(suggested) {
      wishes.push(suggested)
      app.press(:enter)
    } else {
      wishes.push(0)
      for key in [Key.escape, :char('s')] { app.press(key) }
    }
  }

  app.press(:char(' '))
  app.finish_walk()
  game.follow_round(edit proved_player, wishes)
  expect app.state == proved_player
  wishes
}

test "Space, Enter and s make the same moves as the player who is proved to be on time" (
  seed: u8,
  plan: setups.Plan,
  rest: setups.Days,
) {
  _ = check_against_the_proved_player(seed, plan, rest)
}

test "they do on a round of new customers that takes over four weeks" {
  plan = [0, 2, 1, 2, 1, 2, 1, 2].map(id => setups.PlannedStop { id, job: :lasting, absence: none })
  expect check_against_the_proved_player(5, plan, 0)[0] == 75  // He reaches Abbot on day 5.
}

test "a newcomer who explores, takes each day as offered and follows his round keeps his word" {
  var app = resuming(Game.new(u32(each(1..=100))))
  while players.find_stranger(edit app.state) {
    for key in [Key.enter, :char('2'), :enter] { app.press(key) }
  }

  for _ in 0..game.household_count {
    for key in [Key.char(' '), :char('2'), :enter] { app.press(key) }
  }

  today = app.state.today()
  expect app.state.households.count(home => home.promises.all[0].outcome(today) is :kept) == 16
}

fn on_the_last_day(take app: App) -> App {
  app.press(:enter)
  for _ in 0..364 { app.press(:char('r')) }
  app
}

test "the rest that ended the year is taken back only if no record is kept" {
  var counted = on_the_last_day(App.first_year(1))
  var unsaved = on_the_last_day(App.unsaved(Game.new(1)))
  for char in "ru".chars {
    counted.press(:char(char))
    unsaved.press(:char(char))
  }

  expect counted.hint == "There's nothing to take back." and counted.record()?.finished == 1
  expect unsaved.hint == "Back to Mon 28 Feb 1831, 8 am."
}

test "a walk that would end the year is taken back while it's under way" {
  var app = on_the_last_day(App.first_year(1))
  app.press(:char('f'))
  app.finish_walk()
  for key in [Key.escape, :right] { app.press(key) }
  for _ in 0..each(0..4) { app.take_step() }

  var patient = copy app
  patient.finish_walk()
  expect patient.state.is_over()

  app.press(:char('u'))
  expect app.hint == "Back to Mon 28 Feb 1831, 10 am." and app.record() is none
}
