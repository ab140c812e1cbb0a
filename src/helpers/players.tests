// Simple players, for tests that need a whole year. They use only what's on the grinder's map.
import ../blades { Job }
import ../calendar { Day }
import ../game { Game, HouseholdId }
import ../household
import ../round { Round, Stop }
import ../ways { Step }

pub fn follow(edit state: Game, steps: [Step]) {
  for step in steps { _ = state.walk(step.direction) }
}

pub fn go_to(edit state: Game, id: HouseholdId) {
  steps = state.route_to(id) else panic("he doesn't know the way")
  follow(edit state, copy steps)
}

// Follows every lane to its end, nearest first, and does this job for each household. He stops
// early once he has this many customers.
pub fn explore(edit state: Game, absence: Day, job: Job = :lasting, customers: Size? = none) {
  while state.circuit.stops.size != customers and find_stranger(edit state) {
    state.serve(job, state.today() + absence)
  }
}

// Explores until he's at a door that has had no promise. Returns false if there are none left.
pub fn find_stranger(edit state: Game) -> Bool {
  while not is_strangers_door(state, state.at) {
    course = ways.cheapest_course(
      state.at,
      spot => not state.map.has_seen(spot) or is_strangers_door(state, spot),
      (at, direction) => u32((try state.map.network.step(at, direction)).way.hours),
    ) else return false

    steps = state.map.network.route(state.at, course[1]) else panic("it's one step away")
    follow(edit state, copy steps)
  }

  true
}

fn is_strangers_door(state: Game, spot: ways.Spot) -> Bool {
  state.household_at(spot) is some(id) and state.households[id].standing(state.today()) is :stranger
}

// Makes the round's next stop, with the planned job or the one that the door insists on, and
// promises the day that's this long after the round is back. Returns the day that the calendar gave
// for being back, if it gave one.
pub fn make_next_stop(edit state: Game, days_to_spare: Int) -> Day? {
  Stop { id, job: planned } = copy state.circuit.stops[0]
  go_to(edit state, id)
  if state.is_over() { return none }

  job = if state.households[id].would_accept(planned, state.today()) { planned } else { :lasting }
  if not state.households[id].would_accept(job, state.today()) {
    state.circuit.start_at(1)
    return none
  }

  back = state.day_of_return(Stop { id, job })
  state.serve(job, max((back else state.today()) + days_to_spare, state.first_day_to_promise(job)))
  back
}

// Explores, and then walks the round in the order that he met it.
pub fn plod(seed: u32, days_to_spare: Int) -> Game {
  var state = Game.new(seed)
  explore(edit state, 60)
  while not state.is_over() { _ = make_next_stop(edit state, days_to_spare) }
  state
}

// Explores, puts the round in a good order, and does a quick job wherever his notes say that it
// will last.
pub fn plan(seed: u32) -> Game {
  var state = Game.new(seed)
  explore(edit state, 70)
  while shorten_round(edit state) {}

  while not state.is_over() { make_thrifty_stop(edit state) }
  state
}

fn make_thrifty_stop(edit state: Game) {
  id = state.circuit.stops[0].id
  today = state.today()
  back = today + lap_hours(state, state.circuit) / 10 + 5
  will_last =
    not (state.note_at_door(id).forecast(6_000, today).blunt_on is some(day) and day <= back)
  is_rivals = state.households[id].standing(today) is :with_rival
  state.circuit.set_job(0, if will_last and not is_rivals { :quick } else { :lasting })
  _ = make_next_stop(edit state, 1)
}

// Plays like `plan`, but keeps only this many customers. He earns until `courting_day`, and spends
// the rest of the year on making regulars of them.
pub fn aim_for_the_shop(seed: u32, customers: Size, courting_day: Day) -> Game {
  var state = Game.new(seed)
  explore(edit state, 70)
  while shorten_round(edit state) {}
  while state.circuit.stops.size > customers {
    drop_furthest_stop(edit state)
    while shorten_round(edit state) {}
  }

  while state.today() < courting_day { make_thrifty_stop(edit state) }
  while not state.is_over() { court_next_stop(edit state) }
  state
}

fn drop_furthest_stop(edit state: Game) {
  shorter = List.filled_by(state.circuit.stops.size, position => {
    var trial = copy state.circuit
    trial.remove(position)
    trial
  })

  state.circuit = shorter.min_by(trial => lap_hours(state, trial)) else panic("he has a round")
}

// Waits at the next door until he's on time. If the job makes them a regular, he promises a day in
// the next year, and drops them from the round.
fn court_next_stop(edit state: Game) {
  id = state.circuit.stops.first()?.id else return state.rest_until_morning()
  go_to(edit state, id)
  while not state.is_over() and state.households[id].timing(state.today()) is :early {
    state.rest_until_morning()
  }

  if state.is_over() { return }
  home = state.households[id]
  if home.quote(:lasting, state.today()).goodwill >= household.regulars_goodwill {
    state.serve(:lasting, state.last_day_to_promise())
    state.circuit.remove(state.circuit.stops.size - 1)
  } else if state.circuit.stops.size > 1 {
    make_thrifty_stop(edit state)
  } else if home.would_accept(:lasting, state.today()) {
    state.serve(:lasting, state.today() + 8)
  } else {
    state.rest_until_morning()
  }
}

fn lap_hours(state: Game, circuit: Round) -> Size {
  circuit.lap_hours(state.map.network, state.land.doors)
}

// Reverses each stretch of the round that's quicker the other way. Returns whether any was.
fn shorten_round(edit state: Game) -> Bool {
  before = lap_hours(state, state.circuit)
  var best = before
  for first in 0..state.circuit.stops.size {
    for last in first + 1..state.circuit.stops.size {
      var trial = copy state.circuit
      for i in 0..(last - first + 1) / 2 { trial.swap(first + i, last - i) }
      hours = lap_hours(state, trial)
      if hours < best { (best, state.circuit) = (hours, trial) }
    }
  }

  best < before
}
