import ./players

test judge {
  4320, 10 => :shop
  4319, 10 => :well_liked
  4320, 9  => :no_regulars
  2160, 9  => :getting_by
  2159, 9  => :beaten
}

test "the shop is won by a tidy round, and not by plodding or by breaking promises" {
  set_time_limit(120s)
  expect of(players.plan(1)) == :shop
  expect players.plod(1, 1).purse < lease
  expect regulars(players.plod(1, -6)) == 0
}
