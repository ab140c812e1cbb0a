import ./calendar { Day }
import ./helpers/players

test judge {
  4320, 10 => :shop
  4319, 10 => :well_liked
  4320, 9  => :no_regulars
  2160, 9  => :getting_by
  2159, 9  => :beaten
}

test "the shop is won by a tidy round, and not by plodding or by breaking promises" {
  set_time_limit(120s)
  expect of(players.plan(1)) == :shop
  expect players.plod(1, 1).purse < lease
  expect regulars(players.plod(1, -6)) == 0
}

// How many customers to keep, and when to start courting them. Day 295 is ten weeks before the
// year's end. The first way usually wins.
const ways_to_play: [(Size, Day); 5] = [(11, 295), (12, 295), (10, 295), (11, 315), (13, 315)]

test "the shop is won in each of the first hundred countrysides but 29" {
  set_time_limit(120s)
  seed = u32(each(1..=100))
  is_won = ways_to_play.any(((customers, courting_day)) => {
    of(players.aim_for_the_shop(seed, customers, courting_day)) is :shop
  })

  expect is_won == (seed != 29)
}
