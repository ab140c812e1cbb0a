import file_details
import system { FakeDisk }
import tasks
import ./diary
import ./helpers/setups { after_resting }

with Fs, Disk, FileInfo, FileControl = FakeDisk.new()

fn made_folder() -> Folder {
  saves = Folder { path: "games/saves" }
  saves.make()
  saves
}

test "each countryside has its own latest year" {
  saves = made_folder()
  for (seed, days) in [(1, 3), (2, 9), (1, 4)] {
    saves.occupy(u32(seed)).write(after_resting(u32(seed), days))
  }

  expect saves.load(1)?.state.today() == 4 and saves.load(2)?.state.today() == 9
  expect saves.load(3) is none
}

test "a countryside is occupied by one at a time, and can still be read" {
  saves = made_folder()
  first = saves.occupy(1)
  first.write(after_resting(1, 3))
  expect saves.occupy(1) fails :already_open(1)
  expect saves.load(1) is not none
  _ = saves.occupy(2)
  _ = take first
  _ = saves.occupy(1)
}

test "a bad save is refused by its file's name, and never taken for a missing one" {
  saves = made_folder()
  match each(0..6) {
    0 => io.save(saves.file_for(1), "")
    1 => saves.occupy(1).write(after_resting(2, 3))
    2 => saves.occupy(1).write(after_resting(1, 366))
    3 => io.make_folders(saves.file_for(1))
    4 => file_details.make_symlink("nowhere", "games/saves/countryside-1.save")
    else => {
      saves.occupy(1).write(after_resting(1, 3))
      file_details.chmod(saves.file_for(1), 0o200)
    }
  }

  _ = saves.load(1) catch e {
    expect e is :bad_save(_) and "{e}".contains("games/saves/countryside-1.save")
    return
  }

  panic("it wasn't refused")
}

test "a folder that can't be written is refused, even if it was used before" {
  saves = made_folder()
  saves.occupy(1).write(after_resting(1, 3))
  file_details.chmod(saves.path, 0o500)
  expect saves.occupy(u32(each(1, 2))) fails :unusable_folder(_)
}

test "a power cut leaves the old year or the new, and the new if the write had returned" {
  saves = made_folder()
  tenancy = saves.occupy(1)
  tenancy.write(after_resting(1, 3))
  Disk.power_loss_after = each(0..10)
  var has_returned = true
  tenancy.write(after_resting(1, 4)) catch _ { has_returned = false }
  Disk.restart(each(0..10))
  today = saves.load(1)?.state.today()
  expect today == 4 or (today == 3 and not has_returned)
}

test seed_in {
  "countryside-0.save"          => 0
  "countryside-4294967295.save" => 4294967295
  "countryside-4294967296.save" => none
  "countryside-01.save"         => none
  "countryside-+1.save"         => none
  "countryside-.save"           => none
  "countryside-1.save.bak"      => none
  ".countryside-1.lock"         => none
}

test "the year that changed last is found, even after a save with a clock that was far ahead" {
  saves = made_folder()
  expect saves.latest_unfinished() is none
  saves.occupy(3).write(after_resting(3, 1, Clock.now() + 100_000h))
  for (seed, days, latest) in [(2, 1, 2), (1, 1, 1), (3, 2, 3), (3, 365, 1)] {
    tenancy = saves.occupy(u32(seed))
    tenancy.write(after_resting(u32(seed), days, tenancy.now()))
    expect saves.latest_unfinished() == u32(latest)
  }
}

test "a save that can't be read or is behind a link may be a good one, so it isn't written over" {
  saves = made_folder()
  anothers = save.encode(after_resting(1, 3))
  if each(false, true) {
    io.save("games/saves/elsewhere", anothers)
    file_details.make_symlink("elsewhere", "games/saves/countryside-1.save")
  } else {
    io.save(saves.file_for(1), anothers)
    file_details.chmod(saves.file_for(1), 0o200)
  }

  expect saves.occupy(1).write(after_resting(1, 4)) fails io.Error { .. }
  expect Fs.files.values().has(anothers)
}

test "a save that failed, wherever it got to, doesn't stand in the way of the next" {
  saves = made_folder()
  tenancy = saves.occupy(1)
  tenancy.write(after_resting(1, 3))
  Fs.failing_changes = [each(0..10)]
  tenancy.write(after_resting(1, 4)) catch _ {}
  Fs.failing_changes = []
  tenancy.write(after_resting(1, 5))
  expect saves.load(1)?.state.today() == 5
}

test "a save that's tried again outlasts a power cut, however far the first try got" {
  saves = made_folder()
  tenancy = saves.occupy(1)
  tenancy.write(after_resting(1, 3))
  Fs.failing_changes = [each(0..10)]
  tenancy.write(after_resting(1, 4)) catch _ {}
  Fs.failing_changes = []
  tenancy.write(after_resting(1, 4))
  Disk.restart(each(0..10))
  expect saves.load(1)?.state.today() == 4
}

test "an intact save isn't rewritten, even if it's in the first version's form" {
  saves = made_folder()
  io.save(saves.file_for(1), setups.first_version_save())
  file_details.chmod(saves.file_for(1), 0o400)
  tenancy = saves.occupy(1)
  year = tenancy.load() else panic("it's there")
  tenancy.write(Save { year: diary.of(year.state), earlier: year.earlier, changed: year.changed })
  expect io.read(saves.file_for(1)) == setups.first_version_save()
}

// Returns whether a window that has got in, lock or no lock, could save this many days.
fn gets_in_and_saves(saves: Folder, days: Size) -> Bool {
  var memory = own_saves.Memory.new()
  lock = io.lock("games/window-{days}.lock", 0s)
  tenancy = Tenancy { saves, seed: 1, lock, last_change_before: Moment.epoch() }
  with OwnSaves = edit memory {
    tenancy.write(after_resting(1, days)) catch _ { return false }
  }

  true
}

test "of three windows that write at once, in any order, just one saves, and its year stays" {
  saves = made_folder()
  years: List<Size> = [3, 4, 5]
  has_saved = simulate(only: [], () => tasks.map(years, days => gets_in_and_saves(saves, days)))
  kept = saves.load(1)?.state.today()
  expect has_saved == years.map(days => kept == days) and kept is not none
}
