import file_details
import system { FakeDisk }
import tasks
import ./diary
import ./helpers/setups { after_resting, made_folder }

with Fs, Disk, FileInfo, FileControl = FakeDisk.new()

test "a countryside is occupied by one at a time, and can still be read" {
  saves = made_folder()
  first = occupy(saves, 1)
  first.ensure_saved(after_resting(1, 3))
  expect occupy(saves, 1) fails :already_open(1)
  expect saves.read(1)?.replay() is not none
  _ = occupy(saves, 2)
  _ = take first
  _ = occupy(saves, 1)
}

test "a folder that can't be written is refused, even if it was used before" {
  saves = made_folder()
  occupy(saves, 1).ensure_saved(after_resting(1, 3))
  file_details.chmod(saves.path, 0o500)
  expect occupy(saves, u32(each(1, 2))) fails :unusable_folder(_)
}

test "a power cut leaves the old year or the new, and the new if the write had returned" {
  saves = made_folder()
  tenancy = occupy(saves, 1)
  tenancy.ensure_saved(after_resting(1, 3))
  Disk.power_loss_after = each(0..10)
  var has_returned = true
  tenancy.ensure_saved(after_resting(1, 4)) catch _ { has_returned = false }
  Disk.restart(each(0..10))
  today = saves.read(1)?.replay().state.today()
  expect today == 4 or (today == 3 and not has_returned)
}

test "a save that can't be read or is behind a link may be a good one, so it isn't written over" {
  saves = made_folder()
  anothers = save.encode(after_resting(1, 3))
  if each(false, true) {
    io.save("games/saves/elsewhere", anothers)
    file_details.make_symlink("elsewhere", "games/saves/countryside-1.save")
  } else {
    io.save(saves.file_for(1), anothers)
    file_details.chmod(saves.file_for(1), 0o200)
  }

  expect occupy(saves, 1).ensure_saved(after_resting(1, 4)) fails io.Error { .. }
  expect Fs.files.values().has(anothers)
}

test "a save that failed, wherever it got to, doesn't stand in the way of the next" {
  saves = made_folder()
  tenancy = occupy(saves, 1)
  tenancy.ensure_saved(after_resting(1, 3))
  Fs.failing_changes = [each(0..10)]
  tenancy.ensure_saved(after_resting(1, 4)) catch _ {}
  Fs.failing_changes = []
  tenancy.ensure_saved(after_resting(1, 5))
  expect saves.read(1)?.replay().state.today() == 5
}

test "a save that's tried again outlasts a power cut, however far the first try got" {
  saves = made_folder()
  tenancy = occupy(saves, 1)
  tenancy.ensure_saved(after_resting(1, 3))
  Fs.failing_changes = [each(0..10)]
  tenancy.ensure_saved(after_resting(1, 4)) catch _ {}
  Fs.failing_changes = []
  tenancy.ensure_saved(after_resting(1, 4))
  Disk.restart(each(0..10))
  expect saves.read(1)?.replay().state.today() == 4
}

test "an intact save isn't rewritten, even if it's in the first version's form" {
  saves = made_folder()
  io.save(saves.file_for(1), setups.first_version_save())
  file_details.chmod(saves.file_for(1), 0o400)
  tenancy = occupy(saves, 1)
  year = tenancy.adopt_save()?.replay() else panic("it's there")
  tenancy.ensure_saved(Save {
    year: diary.of(year.state),
    earlier: year.earlier,
    changed: year.changed,
  })

  expect io.read(saves.file_for(1)) == setups.first_version_save()
}

// Returns whether a window that has got in, lock or no lock, could save this many days.
fn gets_in_and_saves(saves: Folder, days: Size) -> Bool {
  var memory = own_saves.Memory.new()
  lock = io.lock("games/window-{days}.lock", 0s)
  tenancy = Tenancy { saves, seed: 1, lock, last_change_before: Moment.epoch() }
  with OwnSaves = edit memory {
    tenancy.ensure_saved(after_resting(1, days)) catch _ { return false }
  }

  true
}

test "of three windows that write at once, in any order, just one saves, and its year stays" {
  saves = made_folder()
  years: List<Size> = [3, 4, 5]
  has_saved = simulate(only: [], () => tasks.map(years, days => gets_in_and_saves(saves, days)))
  kept = saves.read(1)?.replay().state.today()
  expect has_saved == years.map(days => kept == days) and kept is not none
}
