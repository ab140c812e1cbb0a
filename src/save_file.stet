// One countryside's file as it was found, and the year that's in it.
import io
import ./diary { Bookmark }
import ./folder { Refusal }
import ./game { Game }
import ./records { Record }
import ./save { Save }

// Returns none only if there's nothing by that name.
pub fn read_plain_file(path: Path) -> List<u8>? {
  stat = try io.stat_no_follow(path)
  if stat.kind is not :file { fail io.error(path, :not_file) }
  io.read(path)
}

// `seed` is the countryside that it's named for. It may be a bad save.
pub data SaveFile { path: Path, seed: u32, contents: List<u8> }

fn SaveFile.refusal(self, why: Str) -> Refusal { :bad_save("\"{@path.display()}\": {why}") }

// This is quick, since it doesn't check the moves against the rules.
pub fn SaveFile.decode(self) -> Save {
  found = save.decode(@contents) else fail @refusal("it's cut short or damaged")
  if found.year.seed != @seed { fail @refusal("it's another countryside's") }
  found
}

// A save whose year has been replayed.
pub data SavedYear { state: Game, earlier: Record?, changed: Moment, step_back: Bookmark? }

pub fn SaveFile.replay(self) -> SavedYear {
  found = @decode()
  state = found.year.replay() else fail @refusal("its moves break the rules")
  SavedYear { state, earlier: found.earlier, changed: found.changed, step_back: found.step_back }
}

pub fn SaveFile.is_good(self) -> Bool {
  _ = @replay() catch _ { return false }
  true
}

// Returns the year that u goes back to, if any. Only a year that will be played needs this replay.
pub fn SaveFile.replay_step_back(self, year: SavedYear) -> Game? {
  mark = try year.step_back
  diary.of(year.state).back_to(mark)?.replay() else fail @refusal("its step back breaks the rules")
}
