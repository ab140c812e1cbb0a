test "he starts on a green between two doors, with the rest to discover" (seed: u32) {
  game = Game.new(seed)
  expect game.household_at(game.at) is none
  for direction in [Direction.east, :west] {
    step = game.map.network.step(game.at, direction) else panic("a street crosses the green")
    expect game.household_at(step.to) is some(id) and game.knows_of(id)
  }

  expect game.land.doors.count(door => game.map.has_seen(door)) < 8
}

test "a step takes its time, and shows more of the country" {
  var game = Game.new(1)
  ahead = Spot { x: game.at.x + 3, y: game.at.y }
  expect not game.map.has_seen(ahead)
  expect game.walk(:east) and game.now == 2 and game.map.has_seen(ahead)
}

test "the wheel can't be pushed where there's no way" {
  var game = Game.new(1)
  expect not game.walk(:north) and game == Game.new(1)
}

test "the year ends after 365 nights, and the clock stops" {
  var game = Game.new(1)
  for _ in 0..364 { game.rest_until_morning() }
  expect not game.is_over()
  game.rest_until_morning()
  game.rest_until_morning()
  expect game.is_over() and game.today() == 365
}

test "each household's name begins with its letter" {
  for id, home in Game.new(1).households { expect home.name[0] == 'A' + id }
}
