// A year in the form that's saved. Nothing is left to chance once the seed is chosen, so making the
// same moves again brings back all the rest, and can only give a year that obeys the game's rules.
import ./game { Game, Move }
import ./round { Round, Stop }

// The round is kept as it stands, since it has no effect on what a move does.
pub data Diary { seed: u32, moves: List<Move>, stops: List<Stop> }

pub fn of(state: Game) -> Diary {
  Diary { seed: state.seed, moves: state.moves, stops: state.circuit.stops }
}

// Returns none if no year could have gone like this.
pub fn Diary.replay(self) -> Game? {
  claim if result is some(replayed) { of(replayed) == self }

  var state = Game.new(@seed)
  for done, move in @moves {
    invariant state.seed == @seed and state.moves == @moves[..done]

    if state.is_over() { return none }
    match move {
      :walk(direction) => if not state.walk(direction) { return none }
      :serve(job, due) => state.serve(job, due) catch _ { return none }
      :rest => state.rest_until_morning()
    }
  }

  if Set.of(@stops.map(stop => stop.id)).any(id => state.route_to(id) is none) { return none }
  state.circuit = Round.new(@stops)
  state
}

// An earlier point in a diary's year: how many of its moves had been made, and the round then.
pub data Bookmark { moves_made: Size, stops: List<Stop> }

pub fn bookmark(state: Game) -> Bookmark {
  Bookmark { moves_made: state.moves.size, stops: state.circuit.stops }
}

// Returns none unless he has walked or rested since the bookmark, and done no job.
pub fn Diary.back_to(self, mark: Bookmark) -> Diary? {
  if mark.moves_made >= @moves.size { return none }
  if @moves[mark.moves_made..].any(move => move is :serve(_, _)) { return none }
  Diary { seed: @seed, moves: @moves[..mark.moves_made], stops: mark.stops }
}
