// The proof that a grinder who follows his round is never later than his notebook said. It's about
// a player who makes the same calls as Space, Enter and s do. The program never runs him.
part of game

// Makes a stop for each wish, and walks on to the door after those. He promises each household the
// day that he wishes, or the soonest that he may if that's later. He fails only if such a day is
// over a year away.
pub fn follow_round(edit state: Game, wishes: [Day]) {
  spec start = old state
  require wishes.size < state.circuit.stops.size
  proved require state.knows_every_stop()
  claim succeeds or fails Refusal.bad_date
  claim if succeeds {
    told = start.timetable()[wishes.size]
    state.now <= told.hour and (state.at == state.land.doors[told.stop.id] or state.is_over())
  }

  first_page = state.timetable()
  var page = walk_to_next_stop(edit state, first_page)
  for done, wish in wishes {
    // No date ever moves later, and a date can't be in the past, so he's in time for each.
    invariant state.is_page(page) and state.knows_every_stop()
    invariant is_no_later(page, first_page, done)
    invariant state.is_over() or state.is_at_next_stop()

    if state.is_over() {
      proof no_arrival_is_past(state, page, state.circuit.stops, state.now, wishes.size - done)
      return
    }

    page = make_next_stop(edit state, page, wish)
    page = walk_to_next_stop(edit state, page)
  }
}

spec fn Game.knows_every_stop(self) -> Bool {
  every stop in @circuit.stops { @knows_of(stop.id) }
}

spec fn Game.is_at_next_stop(self) -> Bool {
  @circuit.stops.first() is some(next) and @at == @land.doors[next.id]
}

// Whether this is the timetable as the notebook would show it now.
spec fn Game.is_page(self, page: [Arrival]) -> Bool {
  page.size > 0 and @is_timetable(page, @circuit.stops, @now)
}

// Whether the stops that are left after `done` have all kept their places, with none of them later.
spec fn is_no_later(page: [Arrival], earlier: [Arrival], done: Size) -> Bool {
  page.size == earlier.size and every i in 0..page.size - done {
    page[i].stop == earlier[i + done].stop and page[i].hour <= earlier[i + done].hour
  }
}

// Takes the notebook's page, and returns the one at the end of the walk.
fn walk_to_next_stop(edit state: Game, page: [Arrival]) -> List<Arrival> {
  proved require state.is_page(page) and state.knows_every_stop()
  claim state.is_page(result) and state.knows_every_stop() and is_no_later(result, page, 0)
  claim state.is_over() or state.is_at_next_stop()

  id = state.circuit.stops[0].id
  var latest = copy page
  while state.at != state.land.doors[id] and not state.is_over() {
    invariant state.is_page(latest) and state.knows_every_stop() and is_no_later(latest, page, 0)
    decreases hours_in_year - state.now

    spec before = state
    spec earlier = latest
    state.step_toward(id)
    latest = state.timetable()
    proof a_step_delays_nothing(before, earlier, state, latest)
  }

  latest
}

// Does the planned job or the one that the door insists on, or skips the stop if it wants none.
fn make_next_stop(edit state: Game, page: [Arrival], wish: Day) -> List<Arrival> {
  proved require state.is_page(page) and state.knows_every_stop()
  proved require state.is_at_next_stop() and not state.is_over()
  claim succeeds or fails Refusal.bad_date
  claim if succeeds {
    state.is_page(result) and state.knows_every_stop() and is_no_later(result, page, 1)
  }

  id = state.circuit.stops[0].id
  job = state.job_to_offer(id)
  if state.households[id].would_accept(job, state.today()) {
    return do_job(edit state, page, Stop { id, job }, wish)
  }

  state.circuit.start_at(1)
  next_page = state.timetable()
  proof a_skip_delays_nothing(old state, page, state, next_page)
  next_page
}

fn do_job(edit state: Game, page: [Arrival], call: Stop, wish: Day) -> List<Arrival> {
  spec before = old state
  proved require state.is_page(page) and state.knows_every_stop()
  proved require state.is_at_next_stop() and not state.is_over()
  proved require state.circuit.stops[0].id == call.id
  proved require state.households[call.id].would_accept(call.job, state.today())
  proved require call.job.hours <= state.hours_allowed(state.circuit.stops, 0, state.now)
  claim succeeds or fails Refusal.bad_date
  claim if succeeds {
    state.is_page(result) and state.knows_every_stop() and is_no_later(result, page, 1)
  }

  // The new page brings him back by the day that the calendar gave, so he's in time for that too.
  claim if succeeds and before.day_of_return(call) is some(day) { is_back_by(result, call.id, day) }

  calendar_page = state.timetable_after(call)
  back = state.day_of_return(call)
  due = max(max(wish, back else 0), state.first_day_to_promise(call.job))
  proof the_calendar_is_back(state, calendar_page, call, back)
  prove state.household_at(state.at) == call.id

  state.serve(call.job, due)
  next_page = state.timetable()
  proof a_job_delays_nothing(before, page, calendar_page, state, next_page, call.job, due)
  next_page
}

spec fn is_back_by(page: [Arrival], id: HouseholdId, day: Int) -> Bool {
  any arrival in page { arrival.stop.id == id and arrival.hour / 10 <= day }
}
