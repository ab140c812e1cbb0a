// The state of the interface, and what each key does to it.
import extra/tui { Key }
import ./game { Game, HouseholdId }
import ./ways { Direction }

// A walk is shown a step at a time.
pub type Walk =
  | along(Direction)  // as far as the next door or fork
  | to(HouseholdId)

pub type App {
  pub readonly state: Game,
  pub readonly walk: Walk? = none,
  // Why the last key did nothing.
  pub readonly hint: Text = "",
  pub readonly has_quit: Bool = false,
}

pub fn App.new(seed: u32) -> App { App { state: Game.new(seed) } }

// Escape stops a walk. Any other key finishes it first, so that what typing ahead does never
// depends on how fast it's typed.
pub fn App.press(edit self, key: Key) {
  @hint.clear()
  if @walk is not none and key is :escape {
    @walk = none
    return
  }

  while @walk is not none { @take_step() }

  match key {
    :up => @walk_along(:north)
    :right => @walk_along(:east)
    :down => @walk_along(:south)
    :left => @walk_along(:west)
    :char('r') => @state.rest_until_morning()
    :char('q') => @has_quit = true
    else => if household_for(key) is some(id) { @walk_to(id) }
  }
}

fn household_for(key: Key) -> HouseholdId? {
  :char(letter) = key else return none
  HouseholdId.of(Int(letter.lower_ascii()) - 'a')
}

fn App.walk_along(edit self, direction: Direction) {
  if @state.map.network.step(@state.at, direction) is none {
    @hint = "There's no way {direction.name} from here."
  } else {
    @walk = :along(direction)
  }
}

fn App.walk_to(edit self, id: HouseholdId) {
  if @state.route_to(id) is none {
    @hint = "You don't know the way there yet."
  } else {
    @walk = :to(id)
  }
}

pub fn App.take_step(edit self) {
  walk = @walk else return
  match walk {
    :along(direction) => {
      _ = @state.walk(direction)
      @walk = @state.way_onward(direction).map(next => Walk.along(next))
    }
    :to(id) => {
      // He looks at the map afresh at each step, in case he has just seen a better way.
      if @state.route_to(id) is some([step, ..]) { _ = @state.walk(step.direction) }
      if @state.at == @state.land.doors[id] { @walk = none }
    }
  }

  if @state.is_over() { @walk = none }
}
