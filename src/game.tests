test "he starts on a green between two doors, with the rest to discover" (seed: u32) {
  game = Game.new(seed)
  expect game.household_at(game.at) is none
  for direction in [Direction.east, :west] {
    step = game.map.network.step(game.at, direction) else panic("a street crosses the green")
    expect game.household_at(step.to) is some(id) and game.knows_of(id)
  }

  expect game.land.doors.count(door => game.map.has_seen(door)) < 8
}

test "a step takes its time, and shows more of the country" {
  var game = Game.new(1)
  ahead = Spot { x: game.at.x + 3, y: game.at.y }
  expect not game.map.has_seen(ahead)
  expect game.walk(:east) and game.now == 2 and game.map.has_seen(ahead)
}

test "the wheel can't be pushed where there's no way" {
  var game = Game.new(1)
  expect not game.walk(:north) and game == Game.new(1)
}

test "the year ends after 365 nights, and the clock stops" {
  var game = Game.new(1)
  for _ in 0..364 { game.rest_until_morning() }
  expect not game.is_over()
  game.rest_until_morning()
  game.rest_until_morning()
  expect game.is_over() and game.today() == 365
}

test "each household's name begins with its letter" {
  for id, home in Game.new(1).households { expect home.name[0] == 'A' + id }
}

// Ellery's door is a step west of where he starts in countryside 1.
const ellery: HouseholdId = 4

fn at_ellerys_door() -> Game {
  var game = Game.new(1)
  _ = game.walk(:west)
  game
}

test "a job takes its hours, pays what was quoted and leaves a promise" {
  job = each(Job.all)
  var game = at_ellerys_door()
  quote = game.households[ellery].quote(job, 0)
  game.serve(job, 20)
  expect game.now == 2 + job.hours and game.purse == quote.pay and quote.pay > 0
  expect game.households[ellery].standing(0) == :waiting(20)
}

test "a job needs a door, and a date that he could keep" {
  var game = Game.new(1)
  expect game.serve(:quick, 20) fails :no_door

  game = at_ellerys_door()
  expect game.serve(:quick, 0) fails :bad_date
  expect game.serve(:quick, 366) fails :bad_date
  game.serve(:quick, 1)

  // This one would run into tomorrow.
  expect game.serve(:lasting, 1) fails :bad_date
  game.serve(:lasting, 365)
}

test "a job that's begun in the promised day's last hour keeps the promise" {
  var game = at_ellerys_door()
  game.serve(:lasting, 1)
  game.now = 19
  game.serve(:lasting, 30)
  expect game.today() == 2 and game.households[ellery].promises.all[0].outcome(2) == :kept
}

test "nothing can be done once the year is over" {
  var game = at_ellerys_door()
  while not game.is_over() { game.rest_until_morning() }
  expect game.serve(:quick, 400) fails :year_is_over
  expect not game.walk(:east)
}

fn Game.rest_until(edit self, day: Day) {
  while @today() < day { @rest_until_morning() }
}

test "even from the doorstep, the rival gets nothing until the promised day is over" {
  var game = at_ellerys_door()
  game.serve(:lasting, 5)
  while game.today() <= 5 {
    game.rook = Rival.new(game.at)
    game.pass_hours(1)
    expect game.households[ellery].promises.all[0].lost_to_rival is none
  }

  game.rook = Rival.new(game.at)
  game.pass_hours(1)
  expect game.households[ellery].promises.all[0].lost_to_rival == 6
}

test "the rival walks to a disappointed household, and goes on serving it" {
  var game = at_ellerys_door()
  game.serve(:quick, 20)
  game.rest_until(40)
  expect game.households[ellery].standing(40) == :with_rival and game.rooks_purse > 0
  expect game.households.count(home => home.standing(40) is :stranger) == 15

  game.rest_until(200)
  expect game.households[ellery].blades.ground_on > 150
  expect game.serve(:quick, 220) fails :not_wanted
}

test "a grinder who is late can still beat the rival to the door" {
  var game = at_ellerys_door()
  game.serve(:lasting, 1)
  game.rest_until(2)
  game.serve(:lasting, 100)
  game.rest_until(100)
  expect game.households[ellery].promises.all[0].outcome(100) == :came_late
  expect game.households[ellery].standing(100) == :waiting(100) and game.rooks_purse == 0
}

test "he learns nothing of a household while he's away from its door" {
  var game = at_ellerys_door()
  _ = game.walk(:east)
  game.rest_until(30)
  expect game.observed.keys() == [ellery] and game.note_at_door(ellery).seen_on == 0

  _ = game.walk(:west)
  expect game.note_at_door(ellery).seen_on == 30 and game.note_at_door(ellery).edge_seen == 0
}

test "a household shows its footpath once, after two calls on time" {
  var game = Game.new(1)
  shortcut = game.land.shortcuts[0]

  // This is a reaper's door, whose scythes lose only 16% in the first month.
  game.at = shortcut.start()
  game.serve(:lasting, 30)
  game.rest_until(30)
  game.serve(:lasting, 70)
  expect game.shortcuts_known.is_empty()

  for due in [70, 110] {
    game.rest_until(due)
    game.serve(:lasting, due + 40)
    expect game.shortcuts_known == [shortcut]
  }

  route = game.map.network.route(game.at, shortcut.end()) else panic("it's on his map")
  expect route.any(step => step.way is :footpath)
}
