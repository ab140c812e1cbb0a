import file_details
import system { FakeDisk }
import ./helpers/setups { after_resting, made_folder }
import ./tenancy { occupy }

with Fs, Disk, FileInfo, FileControl = FakeDisk.new()

test "each countryside has its own latest year" {
  saves = made_folder()
  for (seed, days) in [(1, 3), (2, 9), (1, 4)] {
    occupy(saves, u32(seed)).ensure_saved(after_resting(u32(seed), days))
  }

  expect saves.read(1)?.replay().state.today() == 4 and saves.read(2)?.replay().state.today() == 9
  expect saves.read(3)?.replay() is none
}

test "a bad save is refused by its file's name, and never taken for a missing one" {
  saves = made_folder()
  match each(0..6) {
    0 => io.save(saves.file_for(1), "")
    1 => occupy(saves, 1).ensure_saved(after_resting(2, 3))
    2 => occupy(saves, 1).ensure_saved(after_resting(1, 366))
    3 => io.make_folders(saves.file_for(1))
    4 => file_details.make_symlink("nowhere", "games/saves/countryside-1.save")
    else => {
      occupy(saves, 1).ensure_saved(after_resting(1, 3))
      file_details.chmod(saves.file_for(1), 0o200)
    }
  }

  _ = saves.read(1)?.replay() catch e {
    expect e is :bad_save(_) and "{e}".contains("games/saves/countryside-1.save")
    return
  }

  panic("it wasn't refused")
}

test seed_in {
  "countryside-0.save"          => 0
  "countryside-4294967295.save" => 4294967295
  "countryside-4294967296.save" => none
  "countryside-01.save"         => none
  "countryside-+1.save"         => none
  "countryside-.save"           => none
  "countryside-1.save.bak"      => none
  ".countryside-1.lock"         => none
}

test "the year that changed last is found, even after a save with a clock that was far ahead" {
  saves = made_folder()
  expect saves.latest_unfinished() is none
  occupy(saves, 3).ensure_saved(after_resting(3, 1, Clock.now() + 100_000h))
  for (seed, days, latest) in [(2, 1, 2), (1, 1, 1), (3, 2, 3), (3, 365, 1)] {
    tenancy = occupy(saves, u32(seed))
    tenancy.ensure_saved(after_resting(u32(seed), days, tenancy.now()))
    expect saves.latest_unfinished() == u32(latest)
  }
}
