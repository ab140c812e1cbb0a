// A window's right to write one countryside's file, and the writing of it.
import file_changes { Snapshot }
import io
import system
import ./folder { Folder, Refusal }
import ./own_saves { OwnSaves }
import ./save { Save }
import ./save_file { SaveFile }

// It ends when it's dropped, or the program is killed.
pub type Tenancy { saves: Folder, seed: u32, lock: io.Lock, last_change_before: Moment }

// The lock is on an empty file of its own, since each save replaces the countryside's. That file
// stays, because two windows could each lock one if it were ever removed.
pub fn occupy(saves: Folder, seed: u32) -> Tenancy {
  lock = io.lock("{saves.path}/.countryside-{seed}.lock", 0s) catch e {
    fail if e.reason is :busy { Refusal.already_open(seed) } else { :unusable_folder("{e}") }
  }

  // An old lock can be taken even in a folder that can't be written. This file is empty, so that a
  // full disk doesn't stop him from opening his year.
  trial: Path = "{saves.path}/.countryside-{seed}.trial"
  {
    io.save(trial, [], durable: false)
    io.remove(trial, durable: false)
  } catch e {
    fail Refusal.unusable_folder("{e}")
  }

  Tenancy { saves, seed, lock, last_change_before: saves.time_of_last_change() }
}

// This is later than every earlier sitting's save, even if the clock has been put back.
pub fn Tenancy.now(self) -> Moment { max(Clock.now(), @last_change_before + 1us) }

// Reads the save, and makes it one of this window's own, which the window may then write over.
pub fn Tenancy.adopt_save(self) -> SaveFile? {
  file = try @saves.read(@seed)
  OwnSaves.add(file.contents)
  file
}

// A save fails with this if the file has a good save that isn't this window's own.
pub data AnothersSave { path: Text }

// Like an `io.Error`'s, this text is a clause for the caller to put in a sentence.
pub AnothersSave is Shown {
  fn text(self) -> LogLine {
    system.unquoted_line("\"{@path}\" has a year that this window didn't open or save")
  }
}

spec fn Tenancy.is_at(self, path: Path) -> Bool { identical(path, @saves.file_for(@seed)) }

// Sees that the file has this save, by writing it unless it's there already. Whatever stops this,
// the file has the whole of the old save or of the new one. It looks at the file first, since a
// second window gets in if the lock's file is deleted or replaced.
pub fn Tenancy.ensure_saved(self, latest: Save) {
  // A good save is replaced only if it's this window's own.
  claim before Snapshot.replace_if_unchanged(seen, _, _, _) {
    if seen.bytes is some(found)
        and save.decode(found)?.year is some(year)
        and year.seed == @seed
        and year.replay() is not none {
      OwnSaves.has(found) returned true
    }
  }

  // Either it's written, or it was found there and has been synced.
  claim if succeeds and Snapshot.replace_if_unchanged called {
    any Snapshot.replace_if_unchanged(_, path, contents, _) returned _ {
      @is_at(path) and contents == save.encode(latest)
    }
  } else if succeeds {
    any io.read(path) returned found { @is_at(path) and save.decode(found) == latest }
      and any io.sync(path) returned _ { @is_at(path) }
      and any io.sync_parent(path) returned _ { @is_at(path) }
  }

  path = @saves.file_for(@seed)
  seen = Snapshot { bytes: save_file.read_plain_file(path) }
  if seen.bytes is some(found) {
    if not OwnSaves.has(found) and SaveFile { path, seed: @seed, contents: found }.is_good() {
      fail AnothersSave { path: path.display() }
    }

    // An intact save isn't rewritten. But it may be a copy, or from a write that failed to sync it.
    if save.decode(found) == latest {
      io.sync(path)
      return io.sync_parent(path)
    }
  }

  // This comes first, since a write that fails may still have replaced the file.
  contents = save.encode(latest)
  OwnSaves.add(contents)
  seen.replace_if_unchanged(path, contents)
}
