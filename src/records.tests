import ./helpers/players

fn record_after(scores: [Score]) -> Text? {
  var so_far: Record? = none
  for score in scores { so_far = with_one_more(so_far, score) }
  so_far?.describe()
}

test "the shop beats a larger purse, and then the larger purse wins, in any order" {
  var scores = [
    Score { has_shop: false, purse: 19 * 240 },
    Score { has_shop: true, purse: 18 * 240 + 4 * 12 },
    Score { has_shop: true, purse: 18 * 240 },
  ]

  scores.swap(0, each(0..3))
  scores.swap(1, each(1..3))
  expect record_after(scores) == "Finished 3, best £18 4s with the shop."
}

test "a year that ties, or earns nothing, still counts" {
  expect record_after([Score { has_shop: false, purse: 17 }; 2]) == "Finished 2, best 1s 5d."
  expect record_after([Score { has_shop: false, purse: 0 }]) == "Finished 1, best 0d."
}

test "a year counts only once it's over" {
  var state = Game.new(1)
  for _ in 0..364 { state.rest_until_morning() }
  expect counting(none, state) is none
  state.rest_until_morning()
  expect counting(none, state)?.describe() == "Finished 1, best 0d."
}

test "the shop needs both the lease and the regulars" {
  winner = players.aim_for_the_shop(1, 12, 295)
  expect counting(none, winner)?.best == Score { has_shop: true, purse: winner.purse }

  // This one never stops earning, and has too few customers.
  miser = players.aim_for_the_shop(1, 9, 365)
  expect miser.purse >= 18 * 240
  expect counting(none, miser)?.best == Score { has_shop: false, purse: miser.purse }
}
