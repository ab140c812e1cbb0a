// One sitting: which year it opens, and keeping that year saved.
import ./app { App }
import ./diary
import ./folder { Folder }
import ./save { Save }
import ./save_file { SaveFile }
import ./tenancy { Tenancy, occupy }

// The latest try at saving. For a year that's carried on, that's at first the save that was opened.
data Attempt { save: Save, has_worked: Bool }

pub type Sitting { pub app: App, last_attempt: Attempt? = none }

pub fn Sitting.new(take app: App) -> Sitting { Sitting { app } }

pub fn random_seed() -> u32 { u32(Random.below(100_000)) }

// With no seed, this opens the unfinished year that changed last, or else a new countryside.
pub fn open(saves: Folder, seed: u32?, is_afresh: Bool) -> (Sitting, Tenancy) {
  saves.make()
  wanted = if seed is none and not is_afresh { saves.latest_unfinished() } else { seed }
  match wanted {
    some(number) => open_countryside(saves, number, is_afresh)
    none => open_new_countryside(saves, random_seed())
  }
}

fn open_countryside(saves: Folder, seed: u32, is_afresh: Bool) -> (Sitting, Tenancy) {
  // The save is read only once other windows are locked out.
  tenancy = occupy(saves, seed)
  current = match tenancy.adopt_save() {
    none => Sitting.new(App.first_year(seed))
    some(file) => if is_afresh { start_afresh(file) } else { carry_on(file) }
  }

  (current, tenancy)
}

fn start_afresh(file: SaveFile) -> Sitting {
  year = file.replay()
  Sitting.new(App.afresh(year.state, year.earlier))
}

fn carry_on(file: SaveFile) -> Sitting {
  year = file.replay()
  app = App.carrying_on(year.state, file.replay_step_back(year), year.earlier)
  Sitting { last_attempt: Attempt { save: save_of(app, year.changed), has_worked: true }, app }
}

// Opens the first countryside from this one on that has no save, and isn't open in another window.
fn open_new_countryside(saves: Folder, first: u32) -> (Sitting, Tenancy) {
  taken = Set.of(saves.seeds())
  for seed in first..=u32.max_value() {
    if taken.has(seed) { continue }
    tenancy = occupy(saves, seed) catch :already_open(_) { continue }

    // Another window may have saved it since the folder was listed.
    if not saves.seeds().has(seed) { return (Sitting.new(App.first_year(seed)), tenancy) }
  }

  panic("no folder holds four billion saves")
}

// How the latest save went.
pub type Saving = off | nothing_yet | saved | failed

pub fn Sitting.saving(self) -> Saving {
  match @last_attempt {
    some(attempt) => if attempt.has_worked { :saved } else { :failed }
    none => if @app.opening is :unsaved { :off } else { :nothing_yet }
  }
}

// Whether there's anything new since the last try at saving. There isn't until time has passed.
pub fn Sitting.has_anything_new(self) -> Bool {
  // Once time has passed, no change to the moves, the round or the step back is overlooked.
  claim if (@app.state.now > 0 or @app.step_back.was_ever_taken or @app.opening is :carrying_on)
      and not result {
    @last_attempt?.save is some(tried)
      and tried.year.moves == @app.state.moves
      and tried.year.stops == @app.state.circuit.stops
      and tried.step_back == @app.step_back.to_save()
  }

  if not @app.has_time_passed() { return false }
  attempt = @last_attempt else return true
  attempt.save.year != diary.of(@app.state) or attempt.save.step_back != @app.step_back.to_save()
}

fn save_of(app: App, changed: Moment) -> Save {
  Save {
    year: diary.of(app.state),
    earlier: app.earlier,
    changed,
    step_back: app.step_back.to_save(),
  }
}

// Saving the same year again doesn't make it a later change.
fn Sitting.latest_save(self, tenancy: Tenancy) -> Save {
  match @last_attempt {
    some(attempt) if not @has_anything_new() => save_of(@app, attempt.save.changed)
    else => save_of(@app, tenancy.now())
  }
}

spec fn is_save_of(written: Save, app: App) -> Bool {
  written.year == diary.of(app.state)
    and written.earlier == app.earlier
    and written.step_back == app.step_back.to_save()
}

// If it fails, the game goes on, and says so.
pub fn Sitting.save_changes(edit self, tenancy: Tenancy) {
  // Either the year has been written just as it stands, or it's marked as not saved.
  claim if (old self).has_anything_new() and @saving() is not :failed {
    any Tenancy.ensure_saved(_, written) returned _ { is_save_of(written, @app) }
  }

  // What q says never rests on an earlier write.
  claim if @app.has_time_passed() and @app.notice is :quit_question {
    @saving() is :failed
      or any Tenancy.ensure_saved(_, written) returned _ { is_save_of(written, @app) }
  }

  claim if not (old @app).has_time_passed() { Tenancy.ensure_saved never called }
  claim identical(@app, old @app)

  is_asking = @app.has_time_passed() and @app.notice is :quit_question
  if not (@has_anything_new() or is_asking) { return }
  latest = @latest_save(tenancy)
  var has_worked = true
  tenancy.ensure_saved(latest) catch _ { has_worked = false }
  @last_attempt = Attempt { save: latest, has_worked }
}

// Saves a walk that was cut short, tries a failed save again, or replaces one that has been lost.
pub fn Sitting.close(self, tenancy: Tenancy) {
  claim if succeeds and @app.has_time_passed() {
    any Tenancy.ensure_saved(_, written) returned _ { is_save_of(written, @app) }
  }

  claim if not @app.has_time_passed() { Tenancy.ensure_saved never called }

  if @app.has_time_passed() { tenancy.ensure_saved(@latest_save(tenancy)) }
}
