// One sitting: which year it opens, and keeping that year saved.
import ./app { App }
import ./diary
import ./folder { Folder, Tenancy }
import ./save { Save }

pub fn random_seed() -> u32 { u32(Random.below(100_000)) }

// With no seed, this opens the unfinished year that changed last, or else a new countryside.
pub fn open(saves: Folder, seed: u32?, is_afresh: Bool) -> (App, Tenancy) {
  saves.make()
  wanted = if seed is none and not is_afresh { saves.latest_unfinished() } else { seed }
  match wanted {
    some(number) => open_countryside(saves, number, is_afresh)
    none => open_new_countryside(saves, random_seed())
  }
}

fn open_countryside(saves: Folder, seed: u32, is_afresh: Bool) -> (App, Tenancy) {
  // The save is read only once other windows are locked out.
  tenancy = saves.occupy(seed)
  current = match tenancy.load() {
    none => App.first_year(seed)
    some(year) if is_afresh => App.afresh(year.state, year.earlier)
    some(year) =>
      App.carrying_on(year.state, saves.replay_step_back(year), year.earlier, year.changed)
  }

  (current, tenancy)
}

// Opens the first countryside from this one on that has no save, and isn't open in another window.
fn open_new_countryside(saves: Folder, first: u32) -> (App, Tenancy) {
  taken = Set.of(saves.seeds())
  for seed in first..=u32.max_value() {
    if taken.has(seed) { continue }
    tenancy = saves.occupy(seed) catch :already_open(_) { continue }

    // Another window may have saved it since the folder was listed.
    if not saves.seeds().has(seed) { return (App.first_year(seed), tenancy) }
  }

  panic("no folder holds four billion saves")
}

fn latest_save(current: App, tenancy: Tenancy) -> Save {
  Save {
    year: diary.of(current.state),
    earlier: current.earlier,
    changed: if current.has_changed() { tenancy.now() } else { current.changed },
    step_back: current.step_back.to_save(),
  }
}

spec fn is_save_of(written: Save, current: App) -> Bool {
  written.year == diary.of(current.state)
    and written.earlier == current.earlier
    and written.step_back == current.step_back.to_save()
}

// If it fails, the game goes on, and says so.
pub fn save_changes(edit current: App, tenancy: Tenancy) {
  // Either the year has been written just as it stands, or it's marked as not saved.
  claim if (old current).has_changed() and current.saving is not :failed {
    any Tenancy.write(_, written) returned _ { is_save_of(written, current) }
  }

  // What q says never rests on an earlier write.
  claim if current.has_time_passed() and current.notice is :quit_question {
    current.saving is :failed
      or any Tenancy.write(_, written) returned _ { is_save_of(written, current) }
  }

  claim if not (old current).has_time_passed() { Tenancy.write never called }
  claim identical(current.state, (old current).state)

  is_asking = current.has_time_passed() and current.notice is :quit_question
  if not (current.has_changed() or is_asking) { return }
  latest = latest_save(current, tenancy)
  tenancy.write(latest) catch _ { return current.note_save(latest.changed, has_worked: false) }
  current.note_save(latest.changed, has_worked: true)
}

// Saves a walk that was cut short, tries a failed save again, or replaces one that has been lost.
pub fn close(current: App, tenancy: Tenancy) {
  claim if succeeds and current.has_time_passed() {
    any Tenancy.write(_, written) returned _ { is_save_of(written, current) }
  }

  claim if not current.has_time_passed() { Tenancy.write never called }

  if current.has_time_passed() { tenancy.write(latest_save(current, tenancy)) }
}
