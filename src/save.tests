import codec
import ./game
import ./players
import ./words

fn sample() -> Save {
  var state = game.Game.new(1)
  players.explore(edit state, 70, :lasting, 1)
  state.rest_until_morning()
  earlier = Record { finished: 2, best: records.Score { has_shop: true, purse: 4368 } }
  Save { year: diary.of(state), earlier, changed: Moment.from_seconds(1_800_000_000) }
}

test "a save reads back" { expect decode(encode(sample())) == sample() }

test "a save that's cut short, added to or has any one byte changed is refused" {
  contents = encode(sample())
  expect decode(contents + [0]) is none
  for at in 0..contents.size {
    expect decode(contents[..at]) is none
    for flipped in 1..=255 {
      var damaged = copy contents
      damaged[at] ^= u8(flipped)
      expect decode(damaged) is none
    }
  }
}

test "so is a file of zeros, though its checksum may be right" {
  expect decode(List.filled(each(0..9), u8(0))) is none
}

// Nine jobs and three weeks' rest in countryside 1, as the first version to save wrote them.
const first_version = """
  GfXsQYPqoLKuY+OCOBRC24IUQxOfARkQEQIeAICYKBdlBoM0B86j6ex4dME2gsBHo8L5OMCzwQzBNoLAb3LBNoLAb3LC+TjA
  s8ENwTaCwG9ywTaCwG9ywTaCwG9ywTaCwG9ywTaCwF0jwTaCwF0jwTaCwG9ywTaCwG9ywTaCwF0jwTaCwF0jwvk4wLPBEME2
  gsBvcsE2gsBvcsE2gsBvcsE2gsDrScE2gsBvcsE2gsBvcsE2gsBvcsE2gsBvcsE2gsBvcsE2gsDrScL5OMCzwRPBNoLAXSPB
  NoLAR6PBNoLAR6PBNoLAR6PBNoLAR6PBNoLAR6PBNoLAR6PBNoLA60nBNoLAR6PBNoLAR6PBNoLAR6PBNoLAR6PBNoLA60nB
  NoLA60nBNoLAR6PBNoLAR6PBNoLAR6PBNoLAR6PBNoLAR6PBNoLAR6PC+TjAs8EYGME2gsBvcsE2gsBvcsL5OMCzwRgZwTaC
  wG9ywTaCwG9ywTaCwG9ywTaCwG9ywTaCwF0jwTaCwF0jwTaCwG9ywTaCwG9ywTaCwF0jwTaCwF0jwvk4wLPBGBzBNoLAb3LB
  NoLAb3LBNoLAb3LBNoLA60nBNoLAb3LBNoLAb3LBNoLAb3LBNoLAb3LBNoLAb3LBNoLA60nC+TjAs8EYH8E2gsBdI8E2gsBH
  o8E2gsBHo8E2gsBHo8E2gsBHo8E2gsBHo8E2gsBHo8E2gsDrScE2gsBHo8E2gsBHo8E2gsBHo8E2gsBHo8E2gsDrScE2gsDr
  ScE2gsBHo8E2gsBHo8E2gsBHo8E2gsBHo8E2gsBHo8E2gsBHo8L5OMCzwRgkwCrXwCrXwCrXwCrXwCrXwCrXwCrXwCrXwCrX
  wCrXwCrXwCrXwCrXwCrXwCrXwCrXwCrXwCrXwCrXwCrXwCrXwCrXpALYXQjyBcCzwQrAs8EGwLPBBMCzwQE=
  """

pub fn first_version_save() -> List<u8> {
  codec.from_base64(first_version.replace("\n", "")) else panic("it's base64")
}

// If a new rule fails this, it would change the years that players have saved too.
test "a save of the first version still opens as the year that it was" {
  save = decode(first_version_save()) else panic("it's refused")
  state = save.year.replay() else panic("it can't be replayed")
  expect words.summary(state)
    == "Countryside 1, Fri 16 Apr 1830: earned 14s 4d. Promises: 5 kept, 4 broken, 0 open."
  expect state.now == 460 and state.rooks_purse == 39 and state.shortcuts_known.size == 1
  expect save.earlier?.describe() == "Finished 2, best £18 4s with the shop."
  expect save.bookmark is none
}
