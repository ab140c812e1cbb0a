fn promised_by(due: Day) -> Promises {
  var promises = Promises.new()
  promises.renew(3, due)
  promises
}

test "a household waits through the promised day, and not a day longer" {
  var promises = promised_by(20)
  expect promises.standing(20) == :waiting(20) and promises.all[0].outcome(20) == :open
  expect not promises.turn_to_rival(20)

  expect promises.standing(21) == :disappointed(20) and promises.all[0].outcome(21) == :overdue
  expect promises.turn_to_rival(21)
  expect promises.standing(21) == :with_rival and promises.all[0].outcome(21) == :lost
}

test "a stranger has no reason to send for the rival" {
  var promises = Promises.new()
  expect not promises.turn_to_rival(300) and promises.standing(300) == :stranger
}

test "coming back on the day keeps the promise, and the day after is late" {
  var prompt = promised_by(20), late = promised_by(20)
  prompt.renew(20, 40)
  late.renew(21, 40)
  expect prompt.all[0].outcome(99) == :kept and late.all[0].outcome(99) == :came_late
  expect late.standing(21) == :waiting(40)
}

test "a new promise can be for a sooner day than the one it follows" {
  var promises = promised_by(700)
  promises.renew(10, 12)
  expect promises.all
    == [Promise { made: 3, due: 700, came_back: 10 }, Promise { made: 10, due: 12 }]
  expect promises.standing(13) == :disappointed(12)
}

test "winning a household back doesn't rub out the promise that lost it" {
  var promises = promised_by(20)
  expect promises.turn_to_rival(25) and not promises.turn_to_rival(26)
  promises.renew(50, 70)
  expect promises.all[0] == Promise { made: 3, due: 20, came_back: 50, lost_to_rival: 25 }
  expect promises.all[0].outcome(50) == :lost and promises.standing(50) == :waiting(70)
}
