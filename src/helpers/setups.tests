// Years and saves that the tests of several modules start from.
import codec
import ../app { App }
import ../blades { Job }
import ../diary { Diary }
import ../folder { Folder }
import ../game { Game, Move }
import ../round { Round, Stop }
import ../save { Save }
import ./players

// Opens on a year that won't be saved, and leaves its welcome.
pub fn resuming(take state: Game) -> App {
  var current = App.unsaved(state)
  current.press(:enter)
  current
}

// Abbot and Bunce are neighbors, and so are Cobb and Dimmock. With these few, a round often has
// repeats, and a promise often runs out just as he comes to the door.
pub type NearDoor = Int where 0 <= it <= 3
pub type Days = Int where 0 <= it <= 40
pub data PlannedStop { id: NearDoor, job: Job, absence: Days? }
pub type Plan = List<PlannedStop> where 2 <= it.size <= 8

// He calls at each stop that has an `absence`, and promises to be back that long after. Then he
// rests, and makes the plan his round.
pub fn game_with(seed: u8, plan: Plan, rest: Days) -> Game {
  var state = game.with_whole_map(seed)
  for stop in plan {
    absence = stop.absence else continue
    players.go_to(edit state, stop.id)
    if state.households[stop.id].would_accept(stop.job, state.today()) {
      state.serve(stop.job, state.first_day_to_promise(stop.job) + absence)
    }
  }

  for _ in 0..rest { state.rest_until_morning() }
  state.circuit = Round.new()
  for position, stop in plan {
    state.circuit.insert(position, Stop { id: stop.id, job: stop.job })
  }

  state
}

pub fn made_folder() -> Folder {
  saves = Folder { path: "games/saves" }
  saves.make()
  saves
}

pub fn after_resting(seed: u32, days: Size, changed: Moment = Moment.epoch()) -> Save {
  year = Diary { seed, moves: List.filled(days, Move.rest), stops: [] }
  Save { year, earlier: none, changed }
}

// Nine jobs and three weeks' rest in countryside 1, as the first version to save wrote them.
const first_version = """
  GfXsQYPqoLKuY+OCOBRC24IUQxOfARkQEQIeAICYKBdlBoM0B86j6ex4dME2gsBHo8L5OMCzwQzBNoLAb3LBNoLAb3LC+TjA
  s8ENwTaCwG9ywTaCwG9ywTaCwG9ywTaCwG9ywTaCwF0jwTaCwF0jwTaCwG9ywTaCwG9ywTaCwF0jwTaCwF0jwvk4wLPBEME2
  gsBvcsE2gsBvcsE2gsBvcsE2gsDrScE2gsBvcsE2gsBvcsE2gsBvcsE2gsBvcsE2gsBvcsE2gsDrScL5OMCzwRPBNoLAXSPB
  NoLAR6PBNoLAR6PBNoLAR6PBNoLAR6PBNoLAR6PBNoLAR6PBNoLA60nBNoLAR6PBNoLAR6PBNoLAR6PBNoLAR6PBNoLA60nB
  NoLA60nBNoLAR6PBNoLAR6PBNoLAR6PBNoLAR6PBNoLAR6PBNoLAR6PC+TjAs8EYGME2gsBvcsE2gsBvcsL5OMCzwRgZwTaC
  wG9ywTaCwG9ywTaCwG9ywTaCwG9ywTaCwF0jwTaCwF0jwTaCwG9ywTaCwG9ywTaCwF0jwTaCwF0jwvk4wLPBGBzBNoLAb3LB
  NoLAb3LBNoLAb3LBNoLA60nBNoLAb3LBNoLAb3LBNoLAb3LBNoLAb3LBNoLAb3LBNoLA60nC+TjAs8EYH8E2gsBdI8E2gsBH
  o8E2gsBHo8E2gsBHo8E2gsBHo8E2gsBHo8E2gsBHo8E2gsDrScE2gsBHo8E2gsBHo8E2gsBHo8E2gsBHo8E2gsDrScE2gsDr
  ScE2gsBHo8E2gsBHo8E2gsBHo8E2gsBHo8E2gsBHo8E2gsBHo8L5OMCzwRgkwCrXwCrXwCrXwCrXwCrXwCrXwCrXwCrXwCrX
  wCrXwCrXwCrXwCrXwCrXwCrXwCrXwCrXwCrXwCrXwCrXwCrXwCrXpALYXQjyBcCzwQrAs8EGwLPBBMCzwQE=
  """

pub fn first_version_save() -> List<u8> {
  codec.from_base64(first_version.replace("\n", "")) else panic("it's base64")
}
