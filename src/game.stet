// One year on the road. This module knows nothing about the screen.
import random { Rng }
import ./blades { Blades, Job }
import ./calendar { Day, Hour, hours_in_year }
import ./chart { Chart }
import ./country { Country, Shortcut }
import ./household { Household, Pence }
import ./news { News }
import ./notes { Note }
import ./promises { Promise }
import ./rival { Rival }
import ./round { Arrival, Round, Stop }
import ./trades { Trade }
import ./ways { Direction, Spot, Step }

part on_time, proofs/timetable

// A household's place in `households`, in the country's `doors` and in the alphabet.
pub const household_count = 16
pub type HouseholdId = Int where 0 <= it < household_count

// Each name's initial is its mark on the map, and the key that walks there.
const surnames = """
  Abbot Bunce Cobb Dimmock Ellery Finch Gale Hobday
  Ives Jolly Kemp Lovell Mudge Noakes Oakley Pym
  """

const village_trades: [Trade; country.village_door_count] = [
  :butcher,
  :butcher,
  :butcher,
  :cook,
  :cook,
  :tailor,
  :tailor,
  :cobbler,
]

const farm_trades: [Trade; country.farm_count] = [
  :reaper,
  :reaper,
  :reaper,
  :reaper,
  :shepherd,
  :shepherd,
  :woodman,
  :woodman,
]

pub const goodwill_for_a_shortcut = 3

// Something that he does which takes time.
pub type Move = walk(Direction) | serve(job: Job, due: Day) | rest

pub type Game {
  pub readonly seed: u32,
  pub readonly land: Country,
  pub readonly rain: List<Bool>,
  pub readonly households: List<Household>,
  pub readonly now: Hour = 0,
  pub readonly at: Spot,
  pub readonly map: Chart,
  pub readonly shortcuts_known: List<Shortcut> = [],
  // He has a note for each door that he has stood at.
  pub readonly observed: Map<HouseholdId, Note> = Map(),
  // The player may rearrange this freely, among the doors that he knows a way to.
  pub circuit: Round = Round.new(),
  pub readonly purse: Pence = 0,
  pub readonly rook: Rival,
  pub readonly rooks_purse: Pence = 0,
  pub readonly heard: List<News> = [],
  // All that he has done so far. A saved year is brought back by doing it again.
  pub readonly moves: List<Move> = [],
}
  claim every method { keeps_promises_and_edges(old @households, @households) }
  claim every method { identical(@land, old @land) and @map.includes(old @map) }
  claim @households.size == household_count, @now <= hours_in_year

  // He can always get to every household. His map has a way back to a village, the roads and lanes
  // lead from there to every door, and as he follows them, the next step is always on his map.
  claim any village in @land.villages { @map.network.connects(@at, village.green) }
  claim @land.has_every_door_in_reach()
  claim @map.has_seen(@at) and @map.misses_no_way(@land.network)

// No promise is lost or altered, nothing changes what work a household does on any day, and nothing
// but that work dulls its blades.
spec fn keeps_promises_and_edges(before: [Household], after: [Household]) -> Bool {
  before.size == after.size and every id in 0..before.size {
    promises.keeps_every_promise(before[id].promises.all, after[id].promises.all)
      and blades.is_no_duller(before[id].blades, after[id].blades)
  }
}

// Walking and resting make no promise.
spec fn adds_no_promise(before: [Household], after: [Household]) -> Bool {
  before.size == after.size
    and every id in 0..before.size { after[id].promises.all.size == before[id].promises.all.size }
}

// Whether a household has had no promise, or has one that's still good on this day.
spec fn is_not_let_down(home: Household, day: Int) -> Bool {
  if home.promises.all.last() is some(latest) {
    day <= latest.due and latest.lost_to_rival is none
  } else {
    true
  }
}

// Until a promise runs out, nothing at all happens to its household, wherever either grinder goes.
// So it's still waiting, and its blades have been dulled only by its own work.
spec fn leaves_alone(before: [Household], after: [Household], day: Int) -> Bool {
  before.size == after.size and every id in 0..before.size {
    if is_not_let_down(before[id], day) { identical(after[id], before[id]) }
  }
}

pub fn Game.new(seed: u32) -> Game {
  var rng = random.new(seed)
  land = Country.new(edit rng)
  rain = trades.draw_rain(edit rng)
  households = draw_households(rain, edit rng)

  // The two grinders start in opposite corners.
  corner = rng.below(4)
  at = land.villages[corner].green
  rook = Rival.new(land.villages[3 - corner].green)
  var map = Chart.new()
  map.look_around(at, land.network)
  proof ways.a_walk_connects(map.network, at, at, 0)
  Game { seed, land, rain, households, at, map, rook }
}

fn draw_households(rain: [Bool], edit rng: Rng) -> List<Household> {
  all_trades =
    rng.sample(village_trades, village_trades.size) + rng.sample(farm_trades, farm_trades.size)
  names = surnames.words().list()
  List.filled_by(household_count, id => {
    work = trades.draw_work(all_trades[id], rain, edit rng)
    Household.new(names[id], all_trades[id], Blades.new(work, rng.between(1_500, 5_500)))
  })
}

pub fn household_with(initial: Char) -> HouseholdId? {
  HouseholdId.of(Int(initial.lower_ascii()) - 'a')
}

pub fn Game.today(self) -> Day { calendar.day_at(@now) }

pub fn Game.is_over(self) -> Bool { @now >= hours_in_year }

pub fn Game.household_at(self, spot: Spot) -> HouseholdId? {
  HouseholdId(try @land.doors.find(spot))
}

pub fn Game.knows_of(self, id: HouseholdId) -> Bool { @map.has_seen(@land.doors[id]) }

pub fn Game.known_households(self) -> List<HouseholdId> {
  List.filled_by(household_count, id => HouseholdId(id)).filter(id => @knows_of(id))
}

pub data Entry { id: HouseholdId, promise: Promise }

spec fn lists_all(entries: [Entry], id: Int, all: [Promise]) -> Bool {
  every promise in all {
    any entry in entries { entry.id == id and entry.promise == promise }
  }
}

// Every promise that he has made, in the order of the days on which he made them.
pub fn Game.promises(self) -> List<Entry> {
  claim result.size == @households.sum(home => home.promises.all.size)
  claim every id, home in @households { lists_all(result, id, home.promises.all) }

  var entries = List<Entry>()
  for id, home in @households {
    entries.append(home.promises.all.map(promise => Entry { id, promise }))
  }

  entries.sorted_by(entry => entry.promise.made)
}

// Whether each of the other year's promises is in this one too, with the same dates.
pub fn Game.has_promises_of(self, other: Game) -> Bool {
  every id in 0..household_count {
    every i, promise in other.households[id].promises.all {
      @households[id].promises.all.get(i) is some(same)
        and same.made == promise.made
        and same.due == promise.due
    }
  }
}

// Returns the quickest way that he knows to a door.
pub fn Game.route_to(self, id: HouseholdId) -> List<Step>? {
  if @knows_of(id) { @map.network.route(@at, @land.doors[id]) } else { none }
}

// Returns which way the lane goes on after a step, or none at a door, a fork or a dead end.
pub fn Game.way_onward(self, last_step: Direction) -> Direction? {
  if @household_at(@at) is not none { return none }
  [only] = @map.network.exits(@at).filter(exit => exit != ways.opposite(last_step)) else return none
  only
}

// Takes one step. Returns false if there's no way that he knows in that direction, or the year is
// over.
pub fn Game.walk(edit self, direction: Direction) -> Bool {
  claim leaves_alone(old @households, @households, @today()), @purse == old @purse
  claim if old @now < hours_in_year and (old @map).network.step(old @at, direction) is some(step) {
    result and @at == step.to and @now == min(old @now + step.way.hours, hours_in_year)
  } else {
    not result and identical(self, old self)
  }

  claim if result { @moves == old @moves + [Move.walk(direction)] }

  if @is_over() { return false }
  step = @map.network.step(@at, direction) else return false
  @moves.push(:walk(direction))
  @at = step.to
  @map.look_around(@at, @land.network)
  proof ways.connections_are_kept((old @map).network, @map.network)
  proof ways.a_step_can_be_retraced(@map.network, old @at, direction)
  @pass_hours(step.way.hours)
  true
}

// He looks at the map afresh at each step, in case he has just seen a better way.
pub fn Game.step_toward(edit self, id: HouseholdId) {
  spec start = old self
  spec door = start.land.doors[id]
  claim leaves_alone(start.households, @households, @today()), @circuit == start.circuit

  // If he knows a way there, he takes a step, and can still arrive as soon as he could before.
  claim if start.knows_of(id)
      and start.map.network.connects(start.at, door)
      and start.at != door
      and not start.is_over() {
    @now > start.now and every hours: Int {
      if start.map.network.can_walk(start.at, door, hours) {
        start.map.network.can_walk(@at, door, hours - (@now - start.now))
      }
    }
  }

  steps = @route_to(id) else return
  step = steps.first() else return
  proof ways.first_step_is_on_the_way(@map.network, @at, steps, door)
  _ = @walk(step.direction)
  prove every hours: Int {
    if start.map.network.can_walk(start.at, door, hours) {
      start.map.network.can_walk(@at, door, hours - (@now - start.now))
    }
  } by {
    ways.walk_still_fits(
      start.map.network,
      start.map.network,
      @at,
      door,
      hours - step.way.hours,
      hours - (@now - start.now),
    )
  }
}

// The job that's planned for this door, unless it insists on a lasting one.
pub fn Game.job_to_offer(self, id: HouseholdId) -> Job {
  planned = @circuit.stops.first_where(stop => stop.id == id)?.job else :lasting
  if @households[id].would_accept(planned, @today()) { planned } else { :lasting }
}

// The hours that the timetable allows at a stop. They're the planned job's, unless it's the first
// stop at a household that's Rook's, or whose promised day is over when he gets there.
spec fn Game.hours_allowed(self, stops: [Stop], position: Int, hour: Int) -> Int {
  stop = stops.get(position) else return 0
  is_in_doubt =
    round.is_first_stop(stops, position) and not is_not_let_down(@households[stop.id], hour / 10)
  if stop.job is :lasting or is_in_doubt { 7 } else { 2 }
}

// Whether these arrivals count just the quickest walks on his map, and the hours that are allowed.
spec fn Game.is_timetable(self, arrivals: [Arrival], stops: [Stop], start: Int) -> Bool {
  arrivals.size == stops.size and every i, arrival in arrivals {
    setting_out = if i == 0 {
      start
    } else {
      arrivals[i - 1].hour + @hours_allowed(stops, i - 1, arrivals[i - 1].hour)
    }

    from = if i == 0 { @at } else { @land.doors[stops[i - 1].id] }
    arrival.stop == stops[i]
      and @map.network.takes(from, @land.doors[stops[i].id], arrival.hour - setting_out)
  }
}

pub fn Game.timetable(self) -> List<Arrival> {
  claim @is_timetable(result, @circuit.stops, @now)

  @timetable_for(@circuit, @now)
}

// Every date that comes from the round is worked out here, so that they all agree.
fn Game.timetable_for(self, circuit: Round, start: Hour) -> List<Arrival> {
  claim @is_timetable(result, circuit.stops, start)

  circuit.timetable(@map.network, @land.doors, @at, start, (id, day) => {
    @households[id].may_insist_on_lasting(day)
  })
}

fn Game.timetable_after(self, call: Stop) -> List<Arrival> {
  claim if @circuit.stops.first()?.id == call.id {
    @is_timetable(result, @circuit.stops[1..] + [call], @now + call.job.hours)
  }

  var after = copy @circuit
  after.update_for_call(call, @households[call.id].standing(@today()) is :stranger)
  @timetable_for(after, @now + call.job.hours)
}

// Returns the day on which the round would bring him back to this door, after this call. It's none
// if the round doesn't come here, or has no other stop to make first.
pub fn Game.day_of_return(self, call: Stop) -> Day? {
  arrivals = @timetable_after(call)
  position = try arrivals.find_where(arrival => arrival.stop.id == call.id)
  if position == 0 { none } else { calendar.day_at(arrivals[position].hour) }
}

pub type Refusal = year_is_over | no_door | not_wanted | bad_date

// He can promise any day after the one on which the job ends, up to a year from today.
pub fn Game.first_day_to_promise(self, job: Job) -> Day { calendar.day_at(@now + job.hours) + 1 }

pub fn Game.last_day_to_promise(self) -> Day { @today() + calendar.days_in_year }

// The new promise is written down as it was given, and one that was still good is kept.
spec fn was_served(before: Household, after: Household, today: Day, due: Day) -> Bool {
  count = before.promises.all.size
  after.promises.all.size == count + 1
    and after.promises.all[count] == Promise { made: today, due }
    and if count > 0 and is_not_let_down(before, today) {
      every later: Day { after.promises.all[count - 1].outcome(later) is :kept }
    } else {
      true
    }
}

// Does a job at this door, and promises to be back by `due`. The promise that brought him is met as
// he starts, so a job that runs overnight can't make him late.
pub fn Game.serve(edit self, job: Job, due: Day) {
  spec start = old self
  claim if fails { identical(self, start) }
  claim if succeeds { @moves == start.moves + [Move.serve(job, due)] }
  claim succeeds
    == (not start.is_over()
      and start.household_at(start.at) is some(id)
      and start.households[id].would_accept(job, start.today())
      and start.first_day_to_promise(job) <= due <= start.last_day_to_promise())

  claim if succeeds and start.household_at(start.at) is some(id) {
    was_served(start.households[id], @households[id], start.today(), due)
      and @purse == start.purse + start.households[id].quote(job, start.today()).pay
      and @households[id].blades.edge_on(start.today())
        == start.households[id].quote(job, start.today()).edge
  }

  claim if succeeds and start.household_at(start.at) is some(id) {
    @at == start.at
      and @now == min(start.now + job.hours, hours_in_year)
      and if start.circuit.stops.first()?.id == id {
        @circuit.stops == start.circuit.stops[1..] + [Stop { id, job }]
      } else {
        true
      }
  }

  claim every id, home in start.households {
    if start.household_at(start.at) != some(id) and is_not_let_down(home, @today()) {
      identical(@households[id], home)
    }
  }

  if @is_over() { fail Refusal.year_is_over }
  id = @household_at(@at) else fail Refusal.no_door
  today = @today()
  if not @households[id].would_accept(job, today) { fail Refusal.not_wanted }
  if not @first_day_to_promise(job) <= due <= @last_day_to_promise() { fail Refusal.bad_date }

  @moves.push(:serve(job, due))
  @circuit.update_for_call(Stop { id, job }, @households[id].standing(today) is :stranger)
  pay = @households[id].serve(job, today, due)
  @purse += pay
  @heard.push(news.of_a_job(@households[id], pay, today, due))
  if @households[id].goodwill >= goodwill_for_a_shortcut { @learn_shortcut(id) }
  @pass_hours(job.hours)
}

// Returns the shortcut that this household knows and hasn't shown him yet.
pub fn Game.secret_of(self, id: HouseholdId) -> read Shortcut? {
  @land.shortcuts.first_where(
    each => each.start() == @land.doors[id] and not @shortcuts_known.has(each)
  )
}

fn Game.learn_shortcut(edit self, id: HouseholdId) {
  shortcut = copy (@secret_of(id) else return)
  @map.add_footpath(shortcut.course, @land.network)
  proof ways.connections_are_kept((old @map).network, @map.network)
  neighbor = @household_at(shortcut.end()) else panic("a shortcut ends at a door")
  @heard.push(news.of_a_shortcut(@households[id], @households[neighbor], @today()))
  @shortcuts_known.push(shortcut)
}

pub fn Game.rest_until_morning(edit self) {
  claim leaves_alone(old @households, @households, @today()), @purse == old @purse
  claim @moves == old @moves + [Move.rest]

  @moves.push(:rest)
  @pass_hours(calendar.morning_of(@today() + 1) - @now)
}

// The clock stops at the end of the year, even in the middle of a step or a job.
fn Game.pass_hours(edit self, hours: Size) {
  claim leaves_alone(old @households, @households, @today())
  claim adds_no_promise(old @households, @households)
  claim @now == min(old @now + hours, hours_in_year)

  for hour in 0..hours {
    invariant @now == old @now + hour

    if @is_over() { break }
    @move_rival()
    @now += 1
    if @now == calendar.morning_of(@today()) {
      @heard.append(news.of_the_morning(@households, @today()))
    }
  }

  @take_notes()
}

fn Game.take_notes(edit self) {
  id = @household_at(@at) else return
  home = @households[id]
  today = @today()
  @observed.get_or_insert(id, Note.new(home, today)).update(home, today)
}

pub fn Game.note_at_door(self, id: HouseholdId) -> read Note {
  @observed.get(id) else panic("he takes a note as he comes to a door")
}

fn Game.move_rival(edit self) {
  claim leaves_alone(old @households, @households, @today())

  id = @rook.act(@now, @land, @households) else return
  today = @today()
  was_his = @households[id].standing(today) is :with_rival
  pay = @households[id].receive_rival(today) else return
  @rooks_purse += pay
  if not was_his { @heard.push(news.of_a_loss(@households[id], today)) }
}
