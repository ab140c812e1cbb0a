// One sitting: which year it opens, and keeping that year saved.
import ./app { App }
import ./diary
import ./folder { Folder, Tenancy }
import ./save { Save }

pub fn random_seed() -> u32 { u32(Random.below(100_000)) }

pub fn open(saves: Folder, seed: u32) -> (App, Tenancy) {
  saves.make()

  // The save is read only once no other window can change it.
  tenancy = saves.occupy(seed)
  current = match saves.load(seed) {
    none => App.first_year(seed)
    some(year) => App.carrying_on(year.state, year.earlier)
  }

  (current, tenancy)
}

fn write(current: App, tenancy: Tenancy) {
  tenancy.write(Save {
    year: diary.of(current.state),
    earlier: current.earlier,
    changed: Clock.now(),
  })
}

// If it fails, the game goes on, and says so.
pub fn save_changes(edit current: App, tenancy: Tenancy) {
  if not current.has_changed() { return }
  write(current, tenancy) catch _ { return current.note_save(has_worked: false) }
  current.note_save(has_worked: true)
}

// Saves a walk that was cut short, or tries a failed save again.
pub fn close(current: App, tenancy: Tenancy) {
  if current.has_changed() or current.saving is :failed { write(current, tenancy) }
}
