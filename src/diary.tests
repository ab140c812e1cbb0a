import extra/tui { Key }
import ./helpers/players
import ./helpers/setups

type Choices = List<u8> where it.size <= 200

test "after any keys, replaying the diary gives the very same year" (seed: u8, choices: Choices) {
  special: List<Key> = [:enter, :enter, :enter, :enter, :escape, :tab, :up, :down, :left, :right]
  keys = special + " srrux12abcdefgh".char_list().map(char => Key.char(char))
  var current = setups.resuming(Game.new(seed))
  for choice in choices {
    current.press(keys[choice % keys.size])
    current.take_step()
  }

  expect of(current.state).replay() == current.state
  if current.step_back.year is some(before) {
    expect of(current.state).back_to(bookmark(before))?.replay() == before
  }
}

test "a whole year is replayed, with its footpaths and its losses to Rook" {
  state = players.plod(1, 1)
  expect not state.shortcuts_known.is_empty() and of(state).replay() == state

  careless = players.plod(2, -5)
  expect careless.rooks_purse > 0 and of(careless).replay() == careless
}

test "a diary of moves that can't be made isn't replayed" {
  moves: List<Move> = each(
    [Move.walk(:north)],
    [Move.serve(:quick, 9)],
    [Move.walk(:west), :serve(:quick, 0)],
    List.filled(366, Move.rest),
  )

  expect Diary { seed: 1, moves, stops: [] }.replay() is none
}

test "nor is one whose round has a door that he doesn't know" {
  expect Diary { seed: 1, moves: [], stops: [Stop { id: 0, job: :quick }] }.replay() is none
}
