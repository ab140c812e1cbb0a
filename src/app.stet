// The state of the interface, and what each key does to it.
import extra/tui { Key }
import ./blades { Job }
import ./calendar { Day }
import ./game { Game, HouseholdId }
import ./notebook { Notebook, Page }
import ./records { Record }
import ./round { Stop }
import ./step_back { StepBack }
import ./ways { Direction }

// A walk is shown a step at a time.
pub type Walk =
  | along(Direction)  // as far as the next door or fork
  | to(HouseholdId)

// A call at a door. It has a `due` once the job is chosen, while he picks the day to promise.
pub data Visit { id: HouseholdId, job: Job, due: Day? = none }

// Where the calendar's cursor starts if the round is no guide, in days from today.
const usual_absence = 28

// A new customer's calendar starts at least this many days ahead. That leaves time to explore the
// rest of the county, which isn't on the round yet.
const first_absence = 70

// A screen that covers the others until the next key.
pub type Notice = welcome | help | quit_question

// The screen that asks, in place of the welcome, whether to give up an unfinished year.
pub data Warning { old_years_day: Day }

// How this sitting began. A year that's `unsaved` is played with --no-save, and has no record.
pub type Opening = unsaved | new_year | carrying_on

pub type App {
  pub readonly opening: Opening,
  // The record of this countryside's years before this one.
  pub readonly earlier: Record? = none,

  pub readonly state: Game,
  pub readonly walk: Walk? = none,
  pub readonly step_back: StepBack = StepBack.new(none),

  // The screens that are open over the map. Each covers those that are listed before it.
  pub readonly visit: Visit? = none,
  pub readonly book: Notebook? = none,
  pub readonly warning: Warning? = none,
  pub readonly notice: Notice? = :welcome,

  // Why the last key did nothing, or when it took him back to.
  pub readonly hint: Text = "",
  pub readonly has_quit: Bool = false,
}
  // Going back can't drop a promise or change its date.
  claim if @step_back.year is some(before) { before.has_promises_of(@state) }

pub fn App.unsaved(take state: Game) -> App { App { opening: :unsaved, state } }

pub fn App.first_year(seed: u32) -> App { App { opening: :new_year, state: Game.new(seed) } }

pub fn App.carrying_on(take state: Game, take before: Game?, earlier: Record?) -> App {
  require if before is some(year) { year.has_promises_of(state) }

  notice: Notice? = if state.is_over() { none } else { :welcome }
  App { state, step_back: StepBack.new(before), notice, opening: :carrying_on, earlier }
}

// He's at the warning that this gives up a year, or at its help, and that year is still safe.
spec fn App.awaits_consent(self) -> Bool {
  @warning is not none
    and @notice is none | some(:help)
    and @walk is none
    and not @has_time_passed()
}

// Starts this year's countryside again. If the year is finished, it goes into the record.
pub fn App.afresh(last_year: Game, earlier: Record?) -> App {
  // Starting afresh neither adds to the record nor takes from it.
  claim result.record() == records.counting(earlier, last_year)
  claim if not last_year.is_over() { result.awaits_consent() }

  app = App { ..App.first_year(last_year.seed), earlier: records.counting(earlier, last_year) }
  if last_year.is_over() { return app }
  App { ..app, notice: none, warning: Warning { old_years_day: last_year.today() } }
}

// The countryside's record, with this year if it's over. There's none if nothing is saved.
pub fn App.record(self) -> Record? {
  if @opening is :unsaved { none } else { records.counting(@earlier, @state) }
}

// Time that he took back counts too, since a save may have it.
pub fn App.has_time_passed(self) -> Bool {
  @state.now > 0 or @step_back.was_ever_taken or @opening is :carrying_on
}

// Escape stops a walk. Any other key finishes it first, so that what typing ahead does never
// depends on how fast it's typed.
pub fn App.press(edit self, key: Key) {
  // No key drops a promise, or takes a finished year out of the record.
  claim @state.has_promises_of(old @state)
  claim if (old @state).is_over() { @record() == (old self).record() }

  // Only Enter at the warning can give up a year, and not once he has said no.
  claim if (old self).awaits_consent() and not @awaits_consent() {
    key is :enter and (old @notice) is none and not old @has_quit
  }

  claim if (old self).awaits_consent() and old @has_quit { @has_quit }

  if @has_quit { return }
  @hint.clear()
  if @notice is some(shown) { return @dismiss(shown, key) }
  if @warning is not none { return @press_at_warning(key) }

  if @walk is not none and key is :escape {
    @walk = none
    return
  }

  if key is :char('u') and @book is none { return @take_back() }
  @finish_walk()

  match key {
    :tab => @turn_page()
    :char('?') => @notice = :help
    :char('q') => if @state.is_over() { @has_quit = true } else { @notice = :quit_question }
    else => @press_in_game(key)
  }
}

// Where u would lead: to the year before the walk that's under way, even if it hasn't taken a step,
// or else before the last walk or rest.
spec fn App.year_a_step_back(self) -> Game? {
  if @walk is not none and @step_back.awaits_first_step { @state } else { @step_back.year }
}

fn App.take_back(edit self) {
  spec start = old self
  claim if start.year_a_step_back() is some(before)
      and (start.state.now < 3_650 or start.opening is :unsaved) {
    identical(@state, before) and @step_back.year is none and @walk is none and @visit is none
  } else if start.walk is none {
    identical(self, App { ..start, hint: @hint })
  }

  // A year that's in the record stays finished. A walk that's still under way hasn't put it there.
  is_in_record = @state.is_over() and @opening is not :unsaved
  @finish_walk()
  if not is_in_record and @step_back.take() is some(before) {
    @state = before
    @visit = none
    @hint = "Back to {calendar.date_and_time(@state.now)}."
  } else {
    @hint = "There's nothing to take back."
  }
}

fn App.dismiss(edit self, shown: Notice, key: Key) {
  @has_quit = match shown {
    :quit_question => key is :char('y')
    :welcome => key is :char('q')
    :help => false
  }

  @notice = if shown is :welcome and key is :char('?') { :help } else { none }
}

fn App.press_at_warning(edit self, key: Key) {
  match key {
    :enter => @warning = none
    :char('?') => @notice = :help
    :char('q') | :char('n') | :escape => @has_quit = true
    else => {}
  }
}

fn App.press_in_game(edit self, key: Key) {
  claim @state.has_promises_of(old @state)

  if @book is not none { return @press_in_notebook(key) }
  if @state.is_over() { return }

  match @visit {
    none => @press_on_road(key)
    some(visit) => match visit.due {
      none => @press_at_door(key, visit)
      some(due) => @press_on_calendar(key, visit, due)
    }
  }
}

// Turning the last page closes the notebook.
fn App.turn_page(edit self) {
  next = if @book is some(open) { Int(open.page) + 1 } else { 0 }
  @book = Page.all.get(next).map(page => Notebook { page })
}

fn App.press_in_notebook(edit self, key: Key) {
  if key is :escape {
    @book = none
  } else if edit @book is some(open) and open.press(key, edit @state) is some(hint) {
    @hint = hint
  }
}

fn App.press_on_road(edit self, key: Key) {
  match key {
    :up => @walk_along(:north)
    :right => @walk_along(:east)
    :down => @walk_along(:south)
    :left => @walk_along(:west)
    :enter => @knock()
    :char(' ') => @walk_to_next_stop()
    :char('s') => @skip_stop()
    :char('r') => @rest()
    :char(letter) => if game.household_with(letter) is some(id) { @walk_to(id) }
    else => {}
  }
}

fn App.rest(edit self) {
  claim identical(@step_back.year, some(old @state))

  @step_back.before_resting(@state)
  @state.rest_until_morning()
}

fn App.knock(edit self) {
  if @state.is_over() { return }
  id = @state.household_at(@state.at) else return
  @visit = Visit { id, job: @state.job_to_offer(id) }
}

fn App.walk_to_next_stop(edit self) {
  match @state.circuit.stops.first()?.id {
    some(id) => @walk_to(id)
    none => @hint = "Your round is empty. Follow the lanes, and find some customers."
  }
}

fn App.skip_stop(edit self) {
  if not @state.circuit.stops.is_empty() { @state.circuit.start_at(1) }
}

fn App.press_at_door(edit self, key: Key, visit: Visit) {
  match key {
    :up => @visit = Visit { ..visit, job: :quick }
    :down => @visit = Visit { ..visit, job: :lasting }
    :char('1') => @choose_job(visit.id, :quick)
    :char('2') => @choose_job(visit.id, :lasting)
    :enter => @choose_job(visit.id, visit.job)
    :escape => @visit = none
    else => {}
  }
}

fn App.choose_job(edit self, id: HouseholdId, job: Job) {
  // The calendar never opens on a day before the round is back, if he may promise that late.
  claim if @state.households[id].would_accept(job, @state.today())
      and @state.day_of_return(Stop { id, job }) is some(back) {
    @visit?.due is some(start) and start >= min(back, @state.today() + 365)
  }

  if @state.households[id].would_accept(job, @state.today()) {
    @move_date(Visit { id, job }, @suggested_day(Stop { id, job }))
  } else {
    @hint = "They don't want that."
  }
}

// This is the day after the round would bring him back, unless that's too soon for a new customer.
fn App.suggested_day(self, call: Stop) -> Day {
  today = @state.today()
  is_stranger = @state.households[call.id].standing(today) is :stranger
  match (@state.day_of_return(call), is_stranger) {
    (some(back), true) => max(back + 1, today + first_absence)
    (some(back), false) => back + 1
    (none, true) => today + first_absence
    (none, false) => today + usual_absence
  }
}

fn App.press_on_calendar(edit self, key: Key, visit: Visit, due: Day) {
  match key {
    :left => @move_date(visit, due - 1)
    :right => @move_date(visit, due + 1)
    :up => @move_date(visit, due - 7)
    :down => @move_date(visit, due + 7)
    :page_up => @move_date(visit, due - 28)
    :page_down => @move_date(visit, due + 28)
    :escape => @visit = Visit { ..visit, due: none }
    :enter => {
      @state.serve(visit.job, due) catch e { panic("the door offered a job that's refused: {e}") }
      @step_back.after_a_job()
      @visit = none
    }
    else => {}
  }
}

// The cursor stops at the first and last days that he can promise.
fn App.move_date(edit self, visit: Visit, day: Int) {
  due = day.clamp(@state.first_day_to_promise(visit.job), @state.last_day_to_promise())
  @visit = Visit { ..visit, due }
}

fn App.walk_along(edit self, direction: Direction) {
  if @state.map.network.step(@state.at, direction) is none {
    @hint = "There's no way {direction.name} from here."
  } else {
    @set_out(:along(direction))
  }
}

fn App.walk_to(edit self, id: HouseholdId) {
  if @state.route_to(id) is none {
    @hint = "You don't know the way there yet."
  } else {
    @set_out(:to(id))
  }
}

fn App.set_out(edit self, walk: Walk) {
  claim if walk is :to(id) and @state.land.doors.get(id) == @state.at {
    identical(@year_a_step_back(), old @step_back.year)
  } else {
    identical(@year_a_step_back(), some(old @state))
  }

  @walk = walk
  is_only_a_knock = walk is :to(id) and @state.at == @state.land.doors[id]
  @step_back.before_setting_out(is_only_a_knock)
}

fn App.finish_walk(edit self) {
  claim @state.has_promises_of(old @state)
  claim if (old @state).is_over() { identical(@state, old @state) }

  while @walk is not none { @take_step() }
}

pub fn App.take_step(edit self) {
  // However far a walk gets, u goes back to where it began.
  claim identical(@year_a_step_back(), (old self).year_a_step_back())

  walk = @walk else return
  @step_back.before_stepping(@state)
  match walk {
    :along(direction) => {
      _ = @state.walk(direction)
      @walk = @state.way_onward(direction).map(next => Walk.along(next))
    }
    :to(id) => {
      @state.step_toward(id)
      if @state.at == @state.land.doors[id] { @walk = none }
    }
  }

  if @state.is_over() { @walk = none }
  if @walk is none { @knock() }
}
