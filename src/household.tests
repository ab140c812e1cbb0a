import ./trades { Work }

// A tailor, whose shears are blunt to begin with and lose 4% a day. His price is 44 pence, and his
// rush is from day 56 through day 90.
fn tailor() -> Household {
  work = Work { tasks: List.filled(calendar.days_in_year, u8(4)), wear_per_task: 100 }
  Household.new("Pym", :tailor, Blades.new(work, 0))
}

fn tailor_promised(made: Day, due: Day) -> Household {
  var home = tailor()
  _ = home.serve(:lasting, made, due)
  home
}

test "a stranger pays the plain price for the edge that's put back, and bears no grudge" {
  expect tailor().quote(:lasting, 30) == Quote { edge: 10_000, pay: 44, goodwill: 2 }
  expect tailor().quote(:quick, 30) == Quote { edge: 6_000, pay: 26, goodwill: 2 }
}

test "a job in the rush pays half as much again" {
  expect [55, 56, 90, 91].map(day => tailor().quote(:lasting, day).pay) == [44, 66, 66, 44]
}

test "the promised day and the three before it earn a tip and goodwill" {
  home = tailor_promised(0, 20)
  expect home.quote(:lasting, 16) == Quote { edge: 10_000, pay: 28, goodwill: 2 }
  expect home.quote(:lasting, 17) == Quote { edge: 10_000, pay: 37, goodwill: 3 }
  expect home.quote(:lasting, 20) == Quote { edge: 10_000, pay: 44, goodwill: 3 }
  expect home.quote(:lasting, 21) == Quote { edge: 10_000, pay: 36, goodwill: 0 }
}

test "goodwill raises the pay" {
  var home = tailor_promised(0, 25)
  expect home.serve(:lasting, 25, 50) == 55 and home.goodwill == 3
  expect home.serve(:lasting, 50, 75) == 63 and home.goodwill == 4
}

test "blunt blades cost goodwill even if the promise is kept, and more in the rush" {
  expect tailor_promised(0, 26).quote(:lasting, 25).goodwill == 3
  expect tailor_promised(0, 26).quote(:lasting, 26).goodwill == 1
  expect tailor_promised(31, 57).quote(:lasting, 57).goodwill == 0
}

test "grinding sharp blades again earns neither pay nor goodwill" {
  var home = tailor_promised(0, 1)
  expect home.serve(:lasting, 0, 1) == 0 and home.goodwill == 2
  expect home.quote(:quick, 1) == Quote { edge: 9_600, pay: 0, goodwill: 2 }
}

test "after either job, the next earns a heart only once a tenth of an edge has worn off" {
  (first, second) = (each(Job.all), each(Job.all))
  work = Work { tasks: List.filled(calendar.days_in_year, u8(5)), wear_per_task: 100 }
  var home = Household.new("Pym", :tailor, Blades.new(work, 0))
  _ = home.serve(first, 0, 3)
  expect [0, 1, 2, 3].map(day => home.quote(second, day).goodwill) == [2, 2, 3, 3]
}

test "the rival is sent away until the promised day is over" {
  var home = tailor_promised(0, 20)
  expect home.receive_rival(20) is none and home.blades.edge_on(20) == 2_000
  expect home.receive_rival(21) == 19 and home.blades.edge_on(21) == 6_000
  expect home.standing(21) == :with_rival and home.goodwill == 0
}

test "the rival's customer comes back for a lasting job, once his edge has worn" {
  var home = tailor_promised(0, 20)
  _ = home.receive_rival(21)
  expect not home.would_accept(:lasting, 28) and not home.would_accept(:quick, 29)
  expect home.serve(:lasting, 29, 50) == 22
  expect home.standing(29) == :waiting(50) and home.goodwill == 1
}

test money {
  0   => "0d"
  11  => "11d"
  12  => "1s"
  240 => "£1"
  245 => "£1 5d"
  543 => "£2 5s 3d"
}
