// Why no step, job or skipped stop makes a date in the timetable later.
part of game

proof fn arrivals_are_in_order(
  state: Game,
  page: [Arrival],
  stops: [Stop],
  start: Int,
  first: Size,
  last: Size,
) {
  require state.is_timetable(page, stops, start), first <= last < page.size
  decreases last
  claim page[first].hour <= page[last].hour

  if first < last {
    arrivals_are_in_order(state, page, stops, start, first, last - 1)
  }
}

proof fn no_arrival_is_past(
  state: Game,
  page: [Arrival],
  stops: [Stop],
  start: Int,
  position: Size,
) {
  require state.is_timetable(page, stops, start), position < page.size
  claim start <= page[position].hour

  arrivals_are_in_order(state, page, stops, start, 0, position)
}

// The same country, with a map that's at least as full.
spec fn follows(before: Game, after: Game) -> Bool {
  after.land.doors == before.land.doors and after.map.network.includes(before.map.network)
}

// Compares a page with an earlier one, whose stops are `shift` places further on. He has `spare`
// hours in hand until he leaves the stop at `spent_at`.
proof fn pages_compare(
  before: Game,
  earlier: [Arrival],
  old_stops: [Stop],
  old_start: Int,
  after: Game,
  page: [Arrival],
  stops: [Stop],
  start: Int,
  shift: Size,
  spare: Size,
  spent_at: Size,
  position: Size,
) {
  require before.is_timetable(earlier, old_stops, old_start), after.is_timetable(page, stops, start)
  require follows(before, after), stops.size == old_stops.size, position + shift < stops.size
  require every i in 0..stops.size - shift { stops[i] == old_stops[i + shift] }
  require page[0].hour + spare <= earlier[shift].hour
  require every i in 0..stops.size - shift {
    if start <= page[i].hour <= earlier[i + shift].hour {
      after.hours_allowed(stops, i, page[i].hour)
        <= before.hours_allowed(old_stops, i + shift, earlier[i + shift].hour)
          + if i == spent_at { spare } else { 0 }
    }
  }

  decreases position
  claim page[position].hour + (if position <= spent_at { spare } else { 0 })
    <= earlier[position + shift].hour

  if position > 0 {
    spec last = position - 1
    pages_compare(
      before, earlier, old_stops, old_start, after, page, stops, start, shift, spare, spent_at,
      last,
    )
    no_arrival_is_past(after, page, stops, start, last)
    ways.quickest_is_no_slower(
      before.map.network,
      after.map.network,
      after.land.doors[stops[last].id],
      after.land.doors[stops[position].id],
      earlier[position + shift].hour
        - earlier[last + shift].hour
        - before.hours_allowed(old_stops, last + shift, earlier[last + shift].hour),
      page[position].hour - page[last].hour - after.hours_allowed(stops, last, page[last].hour),
    )
  }
}

proof fn a_step_delays_nothing(before: Game, earlier: [Arrival], after: Game, page: [Arrival]) {
  spec stops = before.circuit.stops

  require before.is_page(earlier), after.is_page(page), after.circuit == before.circuit
  require follows(before, after), leaves_alone(before.households, after.households, after.now / 10)
  require before.map.network.can_walk(
    after.at,
    before.land.doors[stops[0].id],
    earlier[0].hour - after.now,
  )

  claim is_no_later(page, earlier, 0)

  ways.quickest_is_no_slower(
    before.map.network,
    after.map.network,
    after.at,
    before.land.doors[stops[0].id],
    earlier[0].hour - after.now,
    page[0].hour - after.now,
  )
  prove every i in 0..page.size { page[i].hour <= earlier[i].hour } by {
    pages_compare(before, earlier, stops, before.now, after, page, stops, after.now, 0, 0, 0, i)
  }
}

// The stop that was next has gone to the end of the round.
spec fn has_moved_on(before: [Stop], after: [Stop]) -> Bool {
  after.size == before.size
    and after.size > 0
    and after[after.size - 1].id == before[0].id
    and every i in 0..after.size - 1 { after[i] == before[i + 1] }
}

proof fn other_first_stops_stay(before: [Stop], after: [Stop]) {
  require has_moved_on(before, after)
  claim every i in 0..after.size - 1 {
    if round.is_first_stop(after, i) and after[i].id != before[0].id {
      round.is_first_stop(before, i + 1)
    }
  }
}

// He's at the first door, so the walk from it to the second is where the next page begins.
proof fn second_stop_becomes_first(before: Game, earlier: [Arrival], after: Game, page: [Arrival]) {
  spec stops = before.circuit.stops

  require before.is_page(earlier), before.is_at_next_stop(), after.is_page(page), stops.size > 1
  require follows(before, after), after.at == before.at, has_moved_on(stops, after.circuit.stops)

  claim earlier[0].hour == before.now
  claim page[0].hour - after.now
    <= earlier[1].hour - before.now - before.hours_allowed(stops, 0, before.now)

  prove before.map.network.takes(before.at, before.at, earlier[0].hour - before.now)
  ways.quickest_is_no_slower(
    before.map.network,
    after.map.network,
    before.at,
    before.land.doors[stops[1].id],
    earlier[1].hour - before.now - before.hours_allowed(stops, 0, before.now),
    page[0].hour - after.now,
  )
}

// The door was allowed a lasting job's 7 hours, which pay for one at its next stop.
proof fn a_skip_delays_nothing(before: Game, earlier: [Arrival], after: Game, page: [Arrival]) {
  spec old_stops = before.circuit.stops
  spec stops = after.circuit.stops

  require before.is_page(earlier), before.is_at_next_stop(), after.is_page(page)
  require follows(before, after), after.at == before.at, after.now == before.now
  require identical(after.households, before.households), has_moved_on(old_stops, stops)
  require not is_not_let_down(before.households[old_stops[0].id], before.now / 10)

  claim is_no_later(page, earlier, 1)

  if stops.size > 1 {
    spec again = stops.find_where(stop => stop.id == old_stops[0].id) else stops.size
    second_stop_becomes_first(before, earlier, after, page)

    // Only this door's next stop can be newly in doubt, so the hours in hand are spent just once.
    prove every i in 0..stops.size {
      if round.is_first_stop(stops, i) and stops[i].id == old_stops[0].id { i == again }
    }

    prove every i in 0..page.size - 1 { page[i].hour <= earlier[i + 1].hour } by {
      pages_compare(
        before,
        earlier,
        old_stops,
        before.now,
        after,
        page,
        stops,
        after.now,
        1,
        7,
        again,
        i,
      )
    }
  }
}

// The new page is no later than the calendar's, so the new promise covers this door's next stop.
proof fn a_job_delays_nothing(
  before: Game,
  earlier: [Arrival],
  calendar_page: [Arrival],
  after: Game,
  page: [Arrival],
  job: Job,
  due: Day,
) {
  spec old_stops = before.circuit.stops
  spec stops = after.circuit.stops
  spec ending = before.now + job.hours

  require before.is_page(earlier), before.is_at_next_stop(), after.is_page(page)
  require follows(before, after),
    after.at == before.at,
    after.now <= ending,
    has_moved_on(old_stops, stops)
  require job.hours <= before.hours_allowed(old_stops, 0, before.now)
  require before.is_timetable(calendar_page, stops, ending),
    is_back_by(calendar_page, old_stops[0].id, due)
  require is_not_let_down(after.households[old_stops[0].id], due)
  require every id, home in before.households {
    if id != old_stops[0].id and is_not_let_down(home, after.now / 10) {
      identical(after.households[id], home)
    }
  }

  claim is_no_later(page, earlier, 1), is_no_later(page, calendar_page, 0)

  spec here = old_stops[0].id
  prove every i in 0..stops.size, j in 0..stops.size {
    if round.is_first_stop(stops, i) and stops[j].id == stops[i].id {
      calendar_page[i].hour <= calendar_page[j].hour
    }
  } by {
    arrivals_are_in_order(before, calendar_page, stops, ending, i, j)
  }

  prove every i in 0..stops.size {
    if round.is_first_stop(stops, i) and stops[i].id == here { calendar_page[i].hour / 10 <= due }
  }

  ways.quickest_is_no_slower(
    before.map.network,
    after.map.network,
    before.at,
    before.land.doors[stops[0].id],
    calendar_page[0].hour - ending,
    page[0].hour - after.now,
  )
  prove every i in 0..page.size { page[i].hour <= calendar_page[i].hour } by {
    pages_compare(before, calendar_page, stops, ending, after, page, stops, after.now, 0, 0, 0, i)
  }

  if stops.size > 1 {
    second_stop_becomes_first(before, earlier, after, page)
    other_first_stops_stay(old_stops, stops)
    prove every i in 0..page.size - 1 { page[i].hour <= earlier[i + 1].hour } by {
      pages_compare(
        before,
        earlier,
        old_stops,
        before.now,
        after,
        page,
        stops,
        after.now,
        1,
        0,
        0,
        i,
      )
    }
  }
}

// If the calendar gives no day, that's because the next stop is this same door.
proof fn the_calendar_is_back(state: Game, page: [Arrival], call: Stop, back: Day?) {
  spec stops = state.circuit.stops[1..] + [call]
  spec ending = state.now + call.job.hours

  require state.is_at_next_stop(), state.circuit.stops[0].id == call.id
  require state.is_timetable(page, stops, ending)
  require match page.find_where(arrival => arrival.stop.id == call.id) {
    none | some(0) => back is none
    some(position) => back is some(day) and day == page[position].hour / 10
  }

  claim is_back_by(page, call.id, if back is some(day) { day } else { ending / 10 })
}
