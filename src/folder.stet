// The folder of saves, which has one file for each countryside. Nothing here changes a save.
import io
import system
import ./save_file { SaveFile }

// Why the game won't start, or --years can't list a save.
pub type Refusal = unusable_folder(why: Text) | bad_save(why: Text) | already_open(seed: u32)

pub Refusal is Shown {
  fn text(self) -> LogLine {
    system.unquoted_line(match self {
      :unusable_folder(why) =>
        "Can't use the folder of saves: {why}. To play without saving, use --no-save."
      :bad_save(why) => "Can't read the save {why}."
      :already_open(seed) => "Countryside {seed} is open in another window."
    })
  }
}

pub data Folder { path: Path }

pub fn Folder.make(self) {
  io.make_folders(@path) catch e { fail Refusal.unusable_folder("{e}") }
}

pub fn Folder.file_for(self, seed: u32) -> Path { "{@path}/countryside-{seed}.save" }

// Returns none for any other file.
fn seed_in(name: Str) -> u32? {
  digits = try (try name.strip_prefix("countryside-")).strip_suffix(".save")
  seed = try u32.of(try digits.to_int())
  if digits == "{seed}" { seed } else { none }
}

// The countrysides that have a save, good or bad, in order of number.
pub fn Folder.seeds(self) -> List<u32> {
  names = io.list_names(@path) catch e {
    if e.reason is :missing { return [] }
    fail Refusal.unusable_folder("{e}")
  }

  names.filter_map(name => seed_in(name)).sorted()
}

// Returns none if the countryside has no save.
pub fn Folder.read(self, seed: u32) -> SaveFile? {
  path = @file_for(seed)
  contents = save_file.read_plain_file(path) catch e { fail Refusal.bad_save("{e}") }
  SaveFile { path, seed, contents: try contents }
}

// Returns the countryside whose unfinished year changed last. Fails if any save is bad, since that
// might be the one.
pub fn Folder.latest_unfinished(self) -> u32? {
  unfinished = @seeds().filter_map(seed => {
    year = (try @read(seed)).replay()
    if year.state.is_over() { none } else { some((year.changed, seed)) }
  })

  unfinished.max()?.1
}

// A bad save is passed over, since it mustn't keep another countryside from being played.
pub fn Folder.time_of_last_change(self) -> Moment {
  times = @seeds().filter_map(seed => {
    (try @read(seed)).decode().changed catch _ { return none }
  })

  times.max() else Moment.epoch()
}
