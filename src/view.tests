// The window as a whole: how it passes on time and keys, and what it does when it's too small.
import ./helpers/keys { escape, page_down, right, up }
import ./helpers/screens { at_the_welcome, player_after }

test "a walk goes on by itself" {
  var player = player_after("")
  player.type_ahead(right)
  expect player.shows("8 am")
  player.wait(step_time)
  expect player.shows("10 am")
}

type Keys = List<u8> where it.size <= 80

test "no keys make the screen fail, or end the game unasked" (seed: u8, choices: Keys) {
  var current = App.unsaved(Game.new(seed))
  keys: List<tui.Key> = [
    :enter,
    :enter,
    :enter,
    :escape,
    :tab,
    :up,
    :down,
    :left,
    :right,
    :page_up,
    :page_down,
    :delete,
  ]
  all_keys = keys + " srux12?qabcdefghé".char_list().map(char => tui.Key.char(char))
  current.press(:enter)
  for choice in choices {
    current.press(all_keys[choice % all_keys.size])
    expect draw(current, :off).text().contains("Purse") and not current.has_quit
  }
}

test "a window that's too small says so" {
  var player = at_the_welcome()
  player.resize(each((79, 24), (80, 23), (24, 2)))
  expect player.shows("Needs an 80 by 24 window") and player.shows("Ctrl-C quits")
}

test "keys do nothing while the window is too small, and work again once it isn't" {
  var player = player_after("e2")
  before = player.screen
  expect before.contains("1 Mar 1830, 10 am") and before.contains("Purse 0d")

  player.resize(each((80, 23), (79, 24)))
  player.type_keys("\rr\t")
  player.resize((80, 24))
  expect player.screen == before

  player.type_keys("\r")
  expect player.shows("will look for you by 10 May")
}

// A window is often just on either side of 80 by 24.
const widths = [1, 30, 79, 80, 81, 200]
const heights = [1, 10, 23, 24, 25, 60]
type SizeChoice = Int where 0 <= it < 6

type Happening = resize(SizeChoice, SizeChoice) | key(u8) | wait
type Happenings = List<Happening> where it.size <= 40

test "the game goes just as it would in a large window, with only the keys that he could see" (
  opening: u8,
  happenings: Happenings,
) {
  openings = ["", "\r", "\r{up}", "\re", "\re2", "\re2\r\t", "\r?", "\rq"]
  keys = "\r\t{escape} srux12?qyef".char_list().map(char => "{char}") + [up, right, page_down]
  var player = at_the_welcome(), twin = at_the_welcome()
  var can_see = true
  player.type_ahead(openings[opening % openings.size])
  twin.type_ahead(openings[opening % openings.size])
  expect player.screen == twin.screen

  for happening in happenings {
    match happening {
      :resize(across, high) => {
        player.resize((widths[across], heights[high]))
        can_see = widths[across] >= 80 and heights[high] >= 24
      }
      :key(choice) => {
        player.type_ahead(keys[choice % keys.size])
        if can_see { twin.type_ahead(keys[choice % keys.size]) }
      }
      :wait => {
        player.wait(step_time)
        twin.wait(step_time)
      }
    }

    expect player.shows("Purse") == can_see
    expect player.app() == twin.app() and player.has_quit() == twin.has_quit()
    if twin.has_quit() { return }
  }
}

test "Ctrl-Z is left for term_ui to suspend the game, unless the window is too small" {
  var current = App.unsaved(Game.new(1))
  expect not take_event(edit current, :key(:char('z'), :ctrl), 80, 24)
  expect take_event(edit current, :key(:char('z'), :ctrl), 79, 24)
}
