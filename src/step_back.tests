// Taking back a walk or a rest with u, within one sitting.
import ./helpers/keys { down, escape, left, right, up }
import ./helpers/players
import ./helpers/screens { Player, player_after }

// It's 8 am on 3 March, and he has promised Ellery 10 May and Finch 11 May.
fn at_finchs() -> Player { player_after("e2\rf2\r") }

const nothing_to_take_back = "There's nothing to take back."

// Presses u, and then a key that only clears the message.
fn Player.check_going_back_to_finchs(edit self) {
  @type_keys("u")
  expect @shows("Back to Wed 3 Mar 1830, 8 am.") and @shows("Purse 3s 2d")
  @type_keys("z")
  expect @screen == at_finchs().screen
}

test "u takes back a walk from the door that it reached, or from its calendar" {
  var player = at_finchs()
  player.type_keys(each("e", " ", "e2"))
  expect player.host() == "Ellery" and player.shows("Wed 3 Mar 1830, noon")
  player.check_going_back_to_finchs()
}

test "u takes back a walk that's under way, even before its first step" {
  var player = at_finchs()
  player.type_ahead("e")
  player.watch_walk(steps: each(0, 1))
  player.check_going_back_to_finchs()
}

test "u takes back a walk that was stopped" {
  var player = at_finchs()
  player.type_impatiently("e", patience: 1)
  expect player.shows("Wed 3 Mar 1830, 10 am")
  player.check_going_back_to_finchs()
}

test "he gets one step back, and no more" {
  var player = at_finchs()
  player.type_keys("rru")
  expect player.shows("Back to Thu 4 Mar 1830, 8 am.")
  player.type_keys("u")
  expect player.shows(nothing_to_take_back) and player.shows("Thu 4 Mar 1830, 8 am")
  player.type_keys("ru")
  expect player.shows("Back to Thu 4 Mar 1830, 8 am.")
}

test "what he saw on a walk that's taken back is off his map" {
  var player = at_finchs()
  player.type_keys(right)
  at_the_fork = player.screen
  expect player.shows("Thu 4 Mar 1830, 2 pm") and player.shows("Kemp")

  player.check_going_back_to_finchs()
  player.type_keys("k")
  expect player.shows("You don't know the way there yet.") and not player.shows("Kemp")
  player.type_keys(right)
  expect player.screen == at_the_fork
}

test "u does nothing in the notebook, and outside it takes back what he learned at a door" {
  hearsay = "E Ellery  butcher  ♥♥♡♡♡  21-44? "
  var player = at_finchs()
  player.type_keys("r".repeat(7) + "\t\t")
  expect player.shows(hearsay)

  player.type_keys(escape + "e\t\t")
  page = player.screen
  player.type_keys("u")
  expect player.screen == page and player.shows("E Ellery  butcher  ♥♥♡♡♡  35 ")

  player.type_keys(escape + "u")
  expect player.shows("Back to Wed 10 Mar 1830, 8 am.")
  player.type_keys("\t\t")
  expect player.shows(hearsay)
}

// He promises Ellery 8 March, and rests at his door until this day of the month.
fn letting_ellery_down(date: Int) -> Player {
  player_after("e2" + up.repeat(9) + "\r" + "r".repeat(date - 1))
}

test "a promise that one rest too many broke can still be kept" {
  var player = letting_ellery_down(9)
  expect player.shows("sent for Rook")
  player.type_keys("u")
  expect player.shows("Back to Mon 8 Mar 1830, 8 am.") and not player.shows("sent for Rook")
  expect player.shows("E Ellery    8 Mar  today")

  player.type_keys("\r2\r\r")
  expect player.shows("Ellery paid 6d") and player.screen.lines()[2].contains("♥♥♥♡♡")
  player.type_keys("\t\t\t")
  expect player.shows("kept on 8 Mar")
}

test "Rook goes back too, and the news tells just once of what he does again" {
  var player = letting_ellery_down(13)
  expect player.shows("E Ellery   with Rook")
  player.type_keys("u")
  expect player.shows("Back to Fri 12 Mar 1830, 8 am.") and player.shows("E Ellery    8 Mar  late!")
  player.type_keys("r")
  expect player.screen.count("taken over") == 1 and player.shows("12 Mar  Rook has taken over")
}

test "keys that take no time aren't walks, and his round goes back as it was" {
  var player = at_finchs()
  player.type_keys("e{escape}se{escape}")
  player.type_impatiently("f", patience: 0)
  player.type_keys("a")
  expect player.shows("Next: Finch") and player.shows("You don't know the way there yet.")

  player.check_going_back_to_finchs()
  expect player.shows("Next: Ellery")
}

test "at the start or after a job, there's nothing to take back, and nothing changes" {
  var player = player_after(each("", "e2\r", "e{escape}r\r1\r", "e2\r\r", "e2\re2"))
  screen = player.screen
  player.type_keys("u")
  expect player.shows(nothing_to_take_back)
  player.type_keys("z")
  expect player.screen == screen
}

test "u only closes the help or the question about quitting" {
  var player = at_finchs()
  player.type_keys("r")
  screen = player.screen
  player.type_keys(each("?u", "qu"))
  expect player.screen == screen
  player.check_going_back_to_finchs()
}

// Before a key that he means, he may take a wrong turning, and follow it for this many steps.
type Patience = Int where 0 <= it <= 12
data Slip { key: u8, patience: Patience, changes_round: Bool }
data Turn { slip: Slip?, key: u8 }
type Turns = List<Turn> where it.size <= 30

fn Player.moment(self) -> Text {
  @screen.lines()[0].cut_text("  ").0.trim().trim_suffix(", rain")
}

fn Player.slip_and_take_back(edit self, slip: Slip) {
  keys: List<Str> = ["r", " ", "a", "e", "f", left, right, up, down]
  moment = @moment()
  @type_impatiently(keys[slip.key % keys.size], slip.patience)
  @type_keys(escape)
  if @moment() == moment { return }

  if slip.changes_round { @type_keys("s\tabcdefghx1" + escape) }
  @type_keys("u")
  expect @shows("Back to {moment}.")
}

test "with each wrong turning taken back, the year goes as if he had made none" (
  seed: u8,
  turns: Turns,
) {
  var state = Game.new(seed)
  players.explore(edit state, 5, :lasting, 3)
  var careful = Player.new(state), careless = Player.new(state)
  keys: List<Str> = ["r", " ", " ", "s", "\r1\r", "\r2\r", left, right, up, down]
  for turn in turns {
    if turn.slip is some(slip) { careless.slip_and_take_back(slip) }
    for meant in [keys[turn.key % keys.size], escape] {
      careful.type_keys(meant)
      careless.type_keys(meant)
    }

    expect careless.screen == careful.screen and careless.app().state == careful.app().state
  }
}
