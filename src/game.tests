import ./helpers/players
import ./helpers/setups { Days, Plan, game_with }

test "he starts on a green between two doors, with the rest to discover" (seed: u32) {
  game = Game.new(seed)
  expect game.household_at(game.at) is none
  for direction in [Direction.east, :west] {
    step = game.map.network.step(game.at, direction) else panic("a street crosses the green")
    expect game.household_at(step.to) is some(id) and game.knows_of(id)
  }

  expect game.land.doors.count(door => game.map.has_seen(door)) < 8
}

test "a step takes its time, and shows more of the country" {
  var game = Game.new(1)
  ahead = Spot { x: game.at.x + 3, y: game.at.y }
  expect not game.map.has_seen(ahead)
  expect game.walk(:east) and game.now == 2 and game.map.has_seen(ahead)
}

test "the wheel can't be pushed where there's no way" {
  var game = Game.new(1)
  expect not game.walk(:north) and game == Game.new(1)
}

test "the year ends after 365 nights, and the clock stops" {
  var game = Game.new(1)
  for _ in 0..364 { game.rest_until_morning() }
  expect not game.is_over()
  game.rest_until_morning()
  game.rest_until_morning()
  expect game.is_over() and game.today() == 365
}

test "each household's name begins with its letter" {
  for id, home in Game.new(1).households { expect home.name[0] == 'A' + id }
}

// Ellery's door is a step west of where he starts in countryside 1.
const ellery: HouseholdId = 4

fn at_ellerys_door() -> Game {
  var game = Game.new(1)
  _ = game.walk(:west)
  game
}

test "a job takes its hours, pays what was quoted and leaves a promise" {
  job = each(Job.all)
  var game = at_ellerys_door()
  quote = game.households[ellery].quote(job, 0)
  game.serve(job, 20)
  expect game.now == 2 + job.hours and game.purse == quote.pay and quote.pay > 0
  expect game.households[ellery].standing(0) == :waiting(20)
}

test "a job needs a door, and a date that he could keep" {
  var game = Game.new(1)
  expect game.serve(:quick, 20) fails :no_door

  game = at_ellerys_door()
  expect game.serve(:quick, 0) fails :bad_date
  expect game.serve(:quick, 366) fails :bad_date
  game.serve(:quick, 1)

  // This one would run into tomorrow.
  expect game.serve(:lasting, 1) fails :bad_date
  game.serve(:lasting, 365)
}

test "a job that's begun in the promised day's last hour keeps the promise" {
  var game = at_ellerys_door()
  game.serve(:lasting, 1)
  game.now = 19
  game.serve(:lasting, 30)
  expect game.today() == 2 and game.households[ellery].promises.all[0].outcome(2) == :kept
}

test "nothing can be done once the year is over" {
  var game = at_ellerys_door()
  while not game.is_over() { game.rest_until_morning() }
  expect game.serve(:quick, 400) fails :year_is_over
  expect not game.walk(:east)
}

fn Game.rest_until(edit self, day: Day) {
  while @today() < day { @rest_until_morning() }
}

test "even from the doorstep, the rival gets nothing until the promised day is over" {
  var game = at_ellerys_door()
  game.serve(:lasting, 5)
  while game.today() <= 5 {
    game.rook = Rival.new(game.at)
    game.pass_hours(1)
    expect game.households[ellery].promises.all[0].lost_to_rival is none
  }

  game.rook = Rival.new(game.at)
  game.pass_hours(1)
  expect game.households[ellery].promises.all[0].lost_to_rival == 6
}

test "the rival walks to a disappointed household, and goes on serving it" {
  var game = at_ellerys_door()
  game.serve(:quick, 20)
  game.rest_until(40)
  expect game.households[ellery].standing(40) == :with_rival and game.rooks_purse > 0
  expect game.households.count(home => home.standing(40) is :stranger) == 15

  game.rest_until(200)
  expect game.households[ellery].blades.ground_on > 150
  expect game.serve(:quick, 220) fails :not_wanted
}

test "a grinder who is late can still beat the rival to the door" {
  var game = at_ellerys_door()
  game.serve(:lasting, 1)
  game.rest_until(2)
  game.serve(:lasting, 100)
  game.rest_until(100)
  expect game.households[ellery].promises.all[0].outcome(100) == :came_late
  expect game.households[ellery].standing(100) == :waiting(100) and game.rooks_purse == 0
}

test "he learns nothing of a household while he's away from its door" {
  var game = at_ellerys_door()
  _ = game.walk(:east)
  game.rest_until(30)
  expect game.observed.keys() == [ellery] and game.note_at_door(ellery).seen_on == 0

  _ = game.walk(:west)
  expect game.note_at_door(ellery).seen_on == 30 and game.note_at_door(ellery).edge_seen == 0
}

test "a household shows its footpath once, after a call on time" {
  var game = Game.new(1)
  shortcut = game.land.shortcuts[0]

  // This is a reaper's door, whose scythes lose only 16% in the first month.
  game.at = shortcut.start()
  game.serve(:lasting, 30)
  expect game.shortcuts_known.is_empty()

  for due in [30, 70] {
    game.rest_until(due)
    game.serve(:lasting, due + 40)
    expect game.shortcuts_known == [shortcut]
  }

  route = game.map.network.route(game.at, shortcut.end()) else panic("it's on his map")
  expect route.any(step => step.way is :footpath)
}

test "by following the lanes, he finds every household" (seed: u32) {
  var game = Game.new(seed)
  players.explore(edit game, 300)
  expect game.circuit.stops.size == household_count and game.today() < 100
}

test "he's never later than his timetable, and is exactly on it until he learns a footpath" (
  seed: u32,
) {
  var game = Game.new(seed)
  players.explore(edit game, 100)
  game.circuit.set_job(3, :quick)
  for _ in 0..2 {
    footpaths = game.shortcuts_known.size
    for arrival in game.timetable() {
      players.go_to(edit game, arrival.stop.id)
      expect game.now <= arrival.hour
      expect game.now == arrival.hour or game.shortcuts_known.size > footpaths
      _ = players.make_next_stop(edit game, 0)
    }
  }
}

test "a grinder who promises the day that his round gives never loses a customer" {
  set_time_limit(120s)
  game = players.plod(u32(each(1..4)), 0)
  outcomes = game.promises().map(entry => entry.promise.outcome(game.today()))
  expect outcomes.size > 80 and outcomes.all(outcome => outcome is :kept | :open)
  expect game.rooks_purse == 0 and not game.shortcuts_known.is_empty()
}

// Follows the round for this many stops, and reads the notebook again before each. He has to be in
// time for every hour that its page has given, and every day that the calendar has.
fn check_following_the_round(edit game: Game, turns: Size, days_to_spare: Int) {
  var deadlines = List.filled(turns + game.circuit.stops.size, hours_in_year)
  for turn in 0..turns {
    for ahead, arrival in game.timetable() {
      deadlines[turn + ahead] = min(deadlines[turn + ahead], arrival.hour)
    }

    id = game.circuit.stops[0].id
    players.go_to(edit game, id)
    expect game.now <= deadlines[turn]

    back = players.make_next_stop(edit game, days_to_spare) else continue
    ahead = game.circuit.stops.find_where(stop => stop.id == id) else panic("it's still a stop")
    edit deadline = deadlines[turn + 1 + ahead]
    deadline = min(deadline, calendar.morning_of(back + 1) - 1)
  }
}

test "a newcomer who does quick jobs and promises only four weeks keeps up with his notebook" {
  set_time_limit(120s)
  var game = Game.new(u32(each(1..=12)))
  players.explore(edit game, 28, :quick)
  check_following_the_round(edit game, 2 * household_count, 1)
}

test "following any round never brings him later than his notebook said" (
  seed: u8,
  plan: Plan,
  rest: Days,
) {
  var game = game_with(seed, plan, rest)
  check_following_the_round(edit game, 2 * plan.size, 0)
}

test "the timetable counts each planned job, unless a first stop is Rook's or is reached late" (
  seed: u8,
  plan: Plan,
  rest: Days,
) {
  game = game_with(seed, plan, rest)
  timetable = game.timetable()
  expect timetable.map(arrival => arrival.stop) == game.circuit.stops

  var hour = game.now
  for position, stop in plan {
    hour += ways.hours_for(timetable[position].steps)
    expect timetable[position].hour == hour

    is_first = plan.find_where(other => other.id == stop.id) == position
    is_rooks_or_late = game.households[stop.id].promises.all.last() is some(latest)
      and (latest.lost_to_rival is not none or hour / 10 > latest.due)
    hour += if stop.job is :lasting or (is_first and is_rooks_or_late) { 7 } else { 2 }
  }
}

test "a door that refuses any job at its first stop can insist at its second, and he's still in time" {
  var game = at_ellerys_door()
  game.serve(:quick, 1)
  while game.rooks_purse == 0 { game.rest_until_morning() }

  // He comes on the last day that Rook's edge is too good to touch.
  while not game.households[ellery].would_accept(:lasting, game.today() + 1) {
    game.rest_until_morning()
  }

  finch = Stop { id: 5, job: :lasting }
  for position, stop in [finch, Stop { id: ellery, job: :quick }, finch] {
    game.circuit.insert(1 + position, stop)
  }

  check_following_the_round(edit game, 4, 0)
  expect game.households[ellery].promises.all.size == 2 and game.circuit.stops[0].job == :quick
  expect game.circuit.stops[2] == Stop { id: ellery, job: :lasting }
}
