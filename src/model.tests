// A plain model of blades, promises, goodwill, pay and regulars, written from NOTES.md and
// README.md. All that it takes from the game is each household's trade and work, the date, and the
// days on which Rook knocks.
import random
import ./blades { Job }
import ./game { Game, HouseholdId }
import ./household { Household, Quote }
import ./promises { Promise }
import ./trades { Trade }
import ./verdict
import ./ways { Direction }

table price_of(trade: Trade) -> Int {
  :butcher             => 30
  :cook                => 28
  :tailor              => 44
  :cobbler or :woodman => 36
  :reaper or :shepherd => 40
}

// `worn` is the wear since the last job, and `grudge` is the hearts that working with blunt blades
// will cost at the next. `nights_away` counts from the start of the grinder's own last job.
data PlainHousehold {
  trade: Trade,
  edge: Int,
  ground_on: Int = 0,
  worn: Int = 0,
  hearts: Int = 2,
  grudge: Int = 0,
  nights_away: Int = 0,
  is_rooks: Bool = false,
  written: List<Promise> = [],
}

fn PlainHousehold.is_in_rush(self, day: Int) -> Bool {
  @trade.rush.first <= day <= @trade.rush.last
}

fn PlainHousehold.work(edit self, day: Int, wear: Int) {
  if wear > 0 and @edge == 0 {
    @grudge = max(@grudge, if @is_in_rush(day) { 2 } else { 1 })
  }

  @edge = max(@edge - wear, 0)
  @worn += wear
  @nights_away += 1
}

fn PlainHousehold.is_fond_and_waiting(self, today: Int) -> Bool {
  @hearts >= 3 and @written.last() is some(latest) and today <= latest.due
}

// What a job would come to, or none if they'd refuse it.
fn PlainHousehold.offer(self, job: Job, today: Int) -> Quote? {
  if @is_rooks and (job is :quick or @edge > 3_000) { return none }

  edge = if job is :lasting { 10_000 } else { max(@edge, 6_000) }
  var top = (edge - @edge) * price_of(@trade) * (70 + 15 * @hearts), bottom = 10_000 * 100
  if @is_in_rush(today) { (top, bottom) = (3 * top, 2 * bottom) }

  var hearts = @hearts
  if @is_rooks {
    hearts = 1
  } else if @written.last() is some(latest) {
    hearts -= @grudge
    if today > latest.due {
      hearts -= 2
    } else if today >= latest.due - 3 {
      (top, bottom) = (5 * top, 4 * bottom)
      if @grudge == 0 and @worn >= 1_000 { hearts += 1 }
    }
  }

  Quote { edge, pay: top / bottom, goodwill: hearts.clamp(0, 5) }
}

fn PlainHousehold.grind(edit self, edge: Int, today: Int) {
  (@edge, @ground_on, @worn, @grudge) = (edge, today, 0, 0)
}

// Returns Rook's pay.
fn PlainHousehold.receive_rook(edit self, today: Int) -> Int {
  edit latest = @written.last() else panic("Rook called on a stranger")
  expect today > latest.due
  if @is_rooks { expect @edge == 0 } else { latest.lost_to_rival = today }

  restored = max(6_000 - @edge, 0)
  @grind(@edge + restored, today)
  (@is_rooks, @hearts) = (true, 0)
  restored * price_of(@trade) / 10_000
}

fn PlainHousehold.check(self, home: Household, today: Int) {
  expect home.blades.edge_on(today) == @edge and home.goodwill == @hearts
  expect home.promises.all == @written and (home.standing(today) is :with_rival) == @is_rooks
  for promise in home.promises.all {
    was_met = promise.came_back is some(day) and day <= promise.due
    expect (promise.outcome(today) is :kept) == was_met
  }
}

// The game and the model, which are compared after every step, night and job.
data Pair {
  state: Game,
  homes: List<PlainHousehold>,
  today: Int = 0,
  earned: Int = 0,
  rook_earned: Int = 0,
  // The day and the name of each regular that has lapsed.
  lapses: List<Text> = [],
}

fn Pair.new(seed: u32) -> Pair {
  state = game.with_whole_map(seed)
  homes =
    state.households.map(home => PlainHousehold { trade: home.trade, edge: home.blades.ground_to })
  Pair { state, homes }
}

// Brings the model up to the game's date. Less than a day has gone by, so if a household's blades
// were last ground on another day than the model says, that was Rook's one visit.
fn Pair.catch_up(edit self) {
  today = @state.now / 10
  for id, home in @state.households {
    edit plain = @homes[id]
    for day in @today..=today {
      if home.blades.ground_on == day and plain.ground_on != day {
        @rook_earned += plain.receive_rook(day)
      }

      work = home.blades.work
      if day < today { plain.work(day, Int(work.tasks[day]) * work.wear_per_task) }
    }

    plain.check(home, today)
    if today > @today and plain.nights_away == 71 and plain.is_fond_and_waiting(today) {
      @lapses.push("{today} {home.name}")
    }
  }

  @today = today
  expect @state.purse == @earned and @state.rooks_purse == @rook_earned
  expect verdict.regulars(@state)
    == @homes.count(plain => plain.is_fond_and_waiting(today) and plain.nights_away <= 70)

  told = @state.heard.filter(item => item.text.contains("no longer a regular"))
  expect told.map(item => "{item.day} {item.text.cut(' ').0}") == @lapses
}

fn Pair.step(edit self, direction: Direction) {
  _ = @state.walk(direction)
  @catch_up()
}

fn Pair.go_to(edit self, id: HouseholdId) {
  for step in @state.route_to(id) else panic("he has the whole map") { @step(step.direction) }
}

fn Pair.rest_until(edit self, day: Int) {
  while @today < min(day, 365) {
    @state.rest_until_morning()
    @catch_up()
  }
}

// Offers a job at this door, where he's standing, and promises `absence` days after the first day
// that he could.
fn Pair.call(edit self, id: HouseholdId, job: Job, absence: Int) {
  if @state.is_over() { return }
  due = (@state.now + if job is :quick { 2 } else { 7 }) / 10 + 1 + absence
  edit plain = @homes[id]
  offer = plain.offer(job, @today) else {
    expect @state.serve(job, due) fails :not_wanted
    return
  }

  expect @state.households[id].quote(job, @today) == offer
  @state.serve(job, due)

  @earned += offer.pay
  plain.grind(offer.edge, @today)
  (plain.is_rooks, plain.hearts, plain.nights_away) = (false, offer.goodwill, 0)
  if edit plain.written.last() is some(latest) { latest.came_back = @today }
  plain.written.push(Promise { made: @today, due })
  @catch_up()
}

// With few doors and short absences, random calls often fall on or near a promised day.
type FewDoors = Int where 3 <= it <= 6
type Days = Int where 0 <= it <= 40
type DaysLate = Int where -5 <= it <= 2

type Action =
  | step(Direction)
  | rest(Days)
  | call(FewDoors, Job, Days)
  | come_back(FewDoors, DaysLate, Job, Days)  // waits at the door until about the promised day

type Actions = List<Action> where it.size <= 40

fn Pair.act(edit self, action: Action) {
  match action {
    :step(direction) => @step(direction)
    :rest(days) => @rest_until(@today + days)
    :call(id, job, absence) => {
      @go_to(id)
      @call(id, job, absence)
    }
    :come_back(id, days_late, job, absence) => {
      @go_to(id)
      if @homes[id].written.last()?.due is some(due) { @rest_until(due + days_late) }
      @call(id, job, absence)
    }
  }
}

test "blades, promises, goodwill and pay agree with a plain model" (seed: u8, actions: Actions) {
  var pair = Pair.new(seed)
  for action in actions { pair.act(action) }
}

type AboutTenWeeks = Int where 66 <= it <= 74
data LongAbsence { job: Job, promised: AboutTenWeeks, stayed_away: AboutTenWeeks }

// The absences above are too short for a regular to lapse before its promise runs out.
test "they agree when he makes a regular, and then stays away for about ten weeks at a time" (
  seed: u8,
  id: HouseholdId,
  absences: [LongAbsence; 2],
) {
  var pair = Pair.new(seed)
  pair.go_to(id)
  for _ in 0..3 {
    pair.call(id, :lasting, 20)
    pair.rest_until(pair.today + 20)
  }

  for absence in absences {
    pair.call(id, absence.job, absence.promised)
    pair.rest_until(pair.today + absence.stayed_away)
  }
}

// Each year is spent on one village's two doors and a farm, so that they all get their turn.
test "they agree for whole years, with every trade, welcome, grudge and number of hearts" {
  set_time_limit(120s)
  var seen = Set<Text>()
  for seed in 0..16 {
    var pair = Pair.new(u32(seed)), rng = random.new(u32(seed))
    doors = [seed % 4 * 2, seed % 4 * 2 + 1, 8 + seed % 8]
    while not pair.state.is_over() {
      id = doors[rng.below(3)]
      pair.go_to(id)
      if pair.homes[id].written.last()?.due is some(due) and rng.chance(0.7) {
        pair.rest_until(due + rng.between(-4, 1))
      }

      home = pair.state.households[id]
      seen.add("{home.trade} {home.trade.rush.has(pair.today)}")
      seen.extend(["{home.timing(pair.today)}", "{home.grievance(pair.today)}", "{home.goodwill}"])
      pair.call(id, Job.all[rng.below(2)], rng.below(25))
    }
  }

  // Seven trades in and out of their rush, five welcomes, three grudges, and 0 to 5 hearts.
  expect seen.size == 7 * 2 + 5 + 3 + 6
}
