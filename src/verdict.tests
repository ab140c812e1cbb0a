import ./players

test judge {
  4320, 10 => :shop
  4319, 10 => :well_liked
  4320, 9  => :no_regulars
  2160, 9  => :getting_by
  2159, 9  => :beaten
}

test "the shop is won by a tidy round, and not by plodding or by breaking promises" {
  set_time_limit(120s)
  expect of(players.plan(1)) == :shop
  expect players.plod(1, 1).purse < lease
  expect regulars(players.plod(1, -6)) == 0
}

// How many customers to keep, and how much to save first. The first way nearly always wins.
const ways_to_play: [(Size, Pence); 4] = [(11, 3_870), (10, 3_870), (12, 3_870), (10, 3_810)]

test "the shop can be won in each of the first hundred countrysides" {
  set_time_limit(120s)
  seed = u32(each(1..=100))
  expect ways_to_play.any(((customers, enough)) => {
    of(players.aim_for_the_shop(seed, customers, enough)) is :shop
  })
}
