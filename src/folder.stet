// The folder of saves, which has one file for each countryside.
import file_changes { Snapshot }
import io
import system
import ./diary { Bookmark }
import ./game { Game }
import ./own_saves { OwnSaves }
import ./records { Record }
import ./save { Save }

pub type Refusal =
  | unusable_folder(why: Text)
  | bad_save(why: Text)
  | already_open(seed: u32)
  | anothers_save(path: Text)

pub Refusal is Shown {
  fn text(self) -> LogLine {
    system.unquoted_line(match self {
      :unusable_folder(why) =>
        "Can't use the folder of saves: {why}. To play without saving, use --no-save."
      :bad_save(why) => "Can't read the save {why}."
      :already_open(seed) => "Countryside {seed} is open in another window."
      :anothers_save(path) => "\"{path}\" has a year that this window didn't open or save"
    })
  }
}

pub data Folder { path: Path }

pub fn Folder.make(self) {
  io.make_folders(@path) catch e { fail Refusal.unusable_folder("{e}") }
}

fn Folder.file_for(self, seed: u32) -> Path { "{@path}/countryside-{seed}.save" }

// Returns none for any other file.
fn seed_in(name: Str) -> u32? {
  digits = try (try name.strip_prefix("countryside-")).strip_suffix(".save")
  seed = try u32.of(try digits.to_int())
  if digits == "{seed}" { seed } else { none }
}

// The countrysides that have a save, good or bad, in order of number.
pub fn Folder.seeds(self) -> List<u32> {
  names = io.list_names(@path) catch e {
    if e.reason is :missing { return [] }
    fail Refusal.unusable_folder("{e}")
  }

  names.filter_map(name => seed_in(name)).sorted()
}

fn Folder.bad_save(self, seed: u32, why: Str) -> Refusal {
  :bad_save("\"{@file_for(seed).display()}\": {why}")
}

// Returns none only if there's nothing by that name.
fn Folder.read_file(self, seed: u32) -> List<u8>? {
  path = @file_for(seed)
  stat = try io.stat_no_follow(path)
  if stat.kind is not :file { fail io.error(path, :not_file) }
  io.read(path)
}

fn Folder.read_contents(self, seed: u32) -> List<u8>? {
  @read_file(seed) catch e { fail Refusal.bad_save("{e}") }
}

fn Folder.save_in(self, seed: u32, contents: [u8]) -> Save {
  found = save.decode(contents) else fail @bad_save(seed, "it's cut short or damaged")
  if found.year.seed != seed { fail @bad_save(seed, "it's another countryside's") }
  found
}

// A save whose year has been replayed.
pub data SavedYear { state: Game, earlier: Record?, changed: Moment, step_back: Bookmark? }

fn Folder.year_in(self, seed: u32, contents: [u8]) -> SavedYear {
  found = @save_in(seed, contents)
  state = found.year.replay() else fail @bad_save(seed, "its moves break the rules")
  SavedYear { state, earlier: found.earlier, changed: found.changed, step_back: found.step_back }
}

// Returns none if the countryside has no save.
pub fn Folder.load(self, seed: u32) -> SavedYear? { @year_in(seed, try @read_contents(seed)) }

// Returns the year that u goes back to, if any. Only a year that will be played needs this replay.
pub fn Folder.replay_step_back(self, year: SavedYear) -> Game? {
  mark = try year.step_back
  diary.of(year.state).back_to(mark)?.replay()
    else fail @bad_save(year.state.seed, "its step back breaks the rules")
}

// Returns the countryside whose unfinished year changed last. Fails if any save is bad, since that
// might be the one.
pub fn Folder.latest_unfinished(self) -> u32? {
  unfinished = @seeds().filter_map(seed => {
    year = try @load(seed)
    if year.state.is_over() { none } else { some((year.changed, seed)) }
  })

  unfinished.max()?.1
}

// A bad save is passed over, since it mustn't keep another countryside from being played.
fn Folder.time_of_last_change(self) -> Moment {
  times = @seeds().filter_map(seed => {
    @save_in(seed, try @read_contents(seed)).changed catch _ { return none }
  })

  times.max() else Moment.epoch()
}

// The right to write one countryside's file. It ends when it's dropped, or the program is killed.
pub type Tenancy { saves: Folder, seed: u32, lock: io.Lock, last_change_before: Moment }

// The lock is on an empty file of its own, since each save replaces the countryside's. That file
// stays, because two windows could each lock one if it were ever removed.
pub fn Folder.occupy(self, seed: u32) -> Tenancy {
  lock = io.lock("{@path}/.countryside-{seed}.lock", 0s) catch e {
    fail if e.reason is :busy { Refusal.already_open(seed) } else { :unusable_folder("{e}") }
  }

  // An old lock can be taken even in a folder that can't be written. This file is empty, so that a
  // full disk doesn't stop him from opening his year.
  trial: Path = "{@path}/.countryside-{seed}.trial"
  {
    io.save(trial, [], durable: false)
    io.remove(trial, durable: false)
  } catch e {
    fail Refusal.unusable_folder("{e}")
  }

  Tenancy { saves: self, seed, lock, last_change_before: @time_of_last_change() }
}

// This is later than every earlier sitting's save, even if the clock has been put back.
pub fn Tenancy.now(self) -> Moment { max(Clock.now(), @last_change_before + 1us) }

// Like `Folder.load`, but the save becomes one of this window's own.
pub fn Tenancy.load(self) -> SavedYear? {
  contents = try @saves.read_contents(@seed)
  OwnSaves.add(contents)
  @saves.year_in(@seed, contents)
}

fn Tenancy.is_good(self, contents: [u8]) -> Bool {
  _ = @saves.year_in(@seed, contents) catch _ { return false }
  true
}

spec fn Tenancy.is_at(self, path: Path) -> Bool { identical(path, @saves.file_for(@seed)) }

// Whatever stops this, the file has the whole of the old save or of the new one. The lock isn't
// enough to go by, since a second window gets in if its file is deleted or replaced.
pub fn Tenancy.write(self, latest: Save) {
  // A good save is replaced only if it's this window's own.
  claim before Snapshot.replace_if_unchanged(seen, _, _, _) {
    if seen.bytes is some(found)
        and save.decode(found)?.year is some(year)
        and year.seed == @seed
        and year.replay() is not none {
      OwnSaves.has(found) returned true
    }
  }

  // Either it's written, or it was found there and has been synced.
  claim if succeeds and Snapshot.replace_if_unchanged called {
    any Snapshot.replace_if_unchanged(_, path, contents, _) returned _ {
      @is_at(path) and contents == save.encode(latest)
    }
  } else if succeeds {
    any io.read(path) returned found { @is_at(path) and save.decode(found) == latest }
      and any io.sync(path) returned _ { @is_at(path) }
      and any io.sync_parent(path) returned _ { @is_at(path) }
  }

  path = @saves.file_for(@seed)
  seen = Snapshot { bytes: @saves.read_file(@seed) }
  if seen.bytes is some(found) and not OwnSaves.has(found) and @is_good(found) {
    fail Refusal.anothers_save(path.display())
  }

  // An intact save isn't rewritten. But it may be a copy, or from a write that failed to sync it.
  if seen.bytes is some(found) and save.decode(found) == latest {
    io.sync(path)
    return io.sync_parent(path)
  }

  // This comes first, since a write that fails may still have replaced the file.
  contents = save.encode(latest)
  OwnSaves.add(contents)
  seen.replace_if_unchanged(path, contents)
}
