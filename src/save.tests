import ./game
import ./helpers/players
import ./helpers/setups { first_version_save }
import ./words

fn sample() -> Save {
  var state = game.Game.new(1)
  players.explore(edit state, 70, :lasting, 1)
  state.rest_until_morning()
  earlier = Record { finished: 2, best: records.Score { has_shop: true, purse: 4368 } }
  Save { year: diary.of(state), earlier, changed: Moment.from_seconds(1_800_000_000) }
}

test "a save reads back" { expect decode(encode(sample())) == sample() }

test "a save that's cut short, added to or has any one byte changed is refused" {
  contents = encode(sample())
  expect decode(contents + [0]) is none
  for at in 0..contents.size {
    expect decode(contents[..at]) is none
    for flipped in 1..=255 {
      var damaged = copy contents
      damaged[at] ^= u8(flipped)
      expect decode(damaged) is none
    }
  }
}

test "so is a file of zeros, though its checksum may be right" {
  expect decode(List.filled(each(0..9), u8(0))) is none
}

// If a new rule fails this, it would change the years that players have saved too.
test "a save of the first version still opens as the year that it was" {
  save = decode(first_version_save()) else panic("it's refused")
  state = save.year.replay() else panic("it can't be replayed")
  expect words.summary(state)
    == "Countryside 1, Fri 16 Apr 1830: earned 14s 4d. Promises: 5 kept, 4 broken, 0 open."
  expect state.now == 460 and state.rooks_purse == 39 and state.shortcuts_known.size == 1
  expect save.earlier?.describe() == "Finished 2, best £18 4s with the shop."
  expect save.step_back is none
}
