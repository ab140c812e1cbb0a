// The grinder's round: the stops that he means to make, over and over. A household can be on it
// more than once.
import ./blades { Job }
import ./calendar { Day, Hour }
import ./game { HouseholdId }
import ./ways { Spot, Ways }

pub data Stop { id: HouseholdId, job: Job }

// The next stop is first.
pub type Round { pub readonly stops: List<Stop> = [] }

pub fn Round.new(stops: [Stop] = []) -> Round { Round { stops } }

pub fn Round.insert(edit self, position: Size, stop: Stop) { @stops.insert(position, stop) }

pub fn Round.remove(edit self, position: Size) { @stops.remove(position) }

pub fn Round.swap(edit self, one: Size, other: Size) { @stops.swap(one, other) }

pub fn Round.set_job(edit self, position: Size, job: Job) { @stops[position].job = job }

pub fn Round.begins_twice_with(self, id: HouseholdId) -> Bool {
  @stops is [first, second, ..] and first.id == id and second.id == id
}

// Makes this stop the next one, without changing the order of the circuit.
pub fn Round.start_at(edit self, position: Size) {
  require position <= @stops.size

  @stops = @stops[position..] + @stops[..position]
}

// The round moves on if he has served its next stop. A new customer goes on the end, so a first
// round is simply the way that he came. Any other call leaves the round as it is.
pub fn Round.update_for_call(edit self, call: Stop, is_new_customer: Bool) {
  claim if (old @stops).first()?.id == call.id { @stops == (old @stops)[1..] + [call] }

  if @stops.first()?.id == call.id {
    @set_job(0, call.job)
    @start_at(1)
  } else if is_new_customer and not @stops.any(stop => stop.id == call.id) {
    @stops.push(call)
  }
}

pub data Arrival { stop: Stop, hour: Hour, steps: List<ways.Step> }

// Whether the household at this position has no earlier stop.
pub spec fn is_first_stop(stops: [Stop], position: Int) -> Bool {
  0 <= position < stops.size and every i in 0..position { stops[i].id != stops[position].id }
}

// Returns the latest that he'd reach each stop, if he set out now and never rested. It counts each
// planned job, except at a household's first stop if it `may_insist` on a lasting one that day. By
// its next stop, it has a new promise or the lasting job's hours are still in hand.
pub fn Round.timetable(
  self,
  network: Ways,
  doors: [Spot],
  from: Spot,
  now: Hour,
  may_insist: fn(HouseholdId, Day) -> Bool,
) -> List<Arrival> {
  claim result.size == @stops.size
  claim is_timed(result, @stops, network, doors, from, now, may_insist)

  var arrivals = List<Arrival>()
  var at = from, hour = now, visited = Set<HouseholdId>()
  for done, stop in @stops {
    invariant arrivals.size == done and at == spot_before(@stops, done, doors, from)
    invariant hour == hour_setting_out(@stops, arrivals, done, now, may_insist)
    invariant every id: HouseholdId {
      visited.has(id) == any i in 0..done { @stops[i].id == id }
    }

    invariant is_timed(arrivals, @stops, network, doors, from, now, may_insist)

    steps = network.route(at, doors[stop.id]) else panic("a stop is a door that he can reach")
    arrival = Arrival { stop, hour: hour + ways.hours_for(steps), steps }
    is_in_doubt = not visited.has(stop.id) and may_insist(stop.id, calendar.day_at(arrival.hour))
    job = if is_in_doubt { Job.lasting } else { stop.job }
    visited.add(stop.id)
    at = doors[stop.id]
    hour = arrival.hour + job.hours
    arrivals.push(arrival)
  }

  arrivals
}

// Each arrival is the quickest walk after the end of the job before it.
spec fn is_timed(
  arrivals: [Arrival],
  stops: [Stop],
  network: Ways,
  doors: [Spot],
  from: Spot,
  now: Hour,
  may_insist: fn(HouseholdId, Day) -> Bool,
) -> Bool {
  arrivals.size <= stops.size and every i, arrival in arrivals {
    arrival.stop == stops[i]
      and doors.get(arrival.stop.id) is some(door)
      and network.takes(
        spot_before(stops, i, doors, from),
        door,
        arrival.hour - hour_setting_out(stops, arrivals, i, now, may_insist),
      )
  }
}

pub spec fn spot_before(stops: [Stop], position: Int, doors: [Spot], from: Spot) -> Spot {
  if stops.get(position - 1) is some(stop) and doors.get(stop.id) is some(door) {
    door
  } else {
    from
  }
}

spec fn hour_setting_out(
  stops: [Stop],
  arrivals: [Arrival],
  position: Int,
  now: Hour,
  may_insist: fn(HouseholdId, Day) -> Bool,
) -> Int {
  last = arrivals.get(position - 1) else return now
  is_in_doubt = is_first_stop(stops, position - 1) and may_insist(last.stop.id, last.hour / 10)
  last.hour + if is_in_doubt or last.stop.job is :lasting { 7 } else { 2 }
}

// The hours that it takes to go once around, with the planned jobs.
pub fn Round.lap_hours(self, network: Ways, doors: [Spot]) -> Size {
  last = @stops.last() else return 0
  @timetable(network, doors, doors[last.id], 0, (_, _) => false)
    .sum(arrival => { ways.hours_for(arrival.steps) + arrival.stop.job.hours })
}
