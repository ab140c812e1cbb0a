// The dates that come from the round: on its page, in the sidebar and on the calendar.
import ./game { Game }
import ./helpers/keys { down, escape, soonest, soonest_plus }
import ./helpers/screens { Player, screen_after }
import ./round

test "Space walks the round, and s skips a stop" {
  two_customers = "e2\rf2\r"
  expect screen_after(" ").contains("Your round is empty")
  expect screen_after(two_customers).contains("Next: Ellery, 3 Mar")
  expect screen_after(two_customers + " ").contains("Ellery the butcher")
  expect screen_after(two_customers + "s ").contains("Finch the butcher")
}

test "the round's page gives each arrival, the days to spare and the length of a lap" {
  screen = screen_after("e2\rf1\r\t")
  expect screen.contains("E Ellery  L   2 Mar    69")
    and screen.contains("F Finch   Q   4 Mar    68")
  expect screen.contains("Once around: 2 days")
}

test "the sidebar marks a promise that the round might break" {
  expect screen_after("e2{soonest}\rf2\r").contains("E Ellery    2 Mar  late!")
  expect screen_after("e1{soonest}\rf2\rs").contains("E Ellery    2 Mar  today!")
  expect not screen_after("e1{soonest}\rf2\r").contains("today!")
}

test "for an old customer, the calendar starts the day after the round would be back" {
  screen = screen_after("e2\rf2\r 2")
  expect screen.contains("is back here on 5 Mar") and screen.contains("back by Sat 6 Mar 1830")
}

test "the calendar says so if the round's next stop is this door again" {
  screen = screen_after("e2\rf2\r\te{escape} 2")
  expect screen.contains("This door is the next stop on your round too.")
}

test "a new customer's calendar starts 70 days ahead, and its next one 28" {
  expect screen_after("e2").contains("back by Mon 10 May 1830")
  expect screen_after("e2").contains("in 70 days")
  expect screen_after("e2\r\r2").contains("back by Mon 29 Mar 1830")
}

test "a new customer's calendar starts the day after the round is back, if that's later" {
  long_round = "e2\r\t" + "e".repeat(99)
  expect screen_after(long_round).contains("Once around: 70 days")

  screen = screen_after(long_round + "{escape}f2")
  expect screen.contains("is back here on 12 May") and screen.contains("back by Thu 13 May 1830")
}

test "if the round takes over a year, the calendar starts on the last day that he may promise" {
  var state = Game.new(1)
  for _ in 0..530 { state.circuit.insert(0, round.Stop { id: 4, job: :lasting }) }

  var player = Player.new(state)
  player.type_keys("f2")
  expect player.shows("in 365 days")
}

// The round is Ellery (quick), who is promised this day of March, and then Finch (lasting), who is
// promised the 23rd. These keys end at Finch's door, at 1 pm on the 2nd.
fn promising_ellery(date: Int) -> Text { "e1{soonest_plus(date - 2)}\r" + "f2{soonest_plus(20)}\r" }

// Walks back to Ellery's door, and rests there until this day of March.
fn waiting_until(date: Int) -> Text { "e{escape}" + "r".repeat(date - 2) }

test "the timetable allows for the lasting job that Rook's customer insists on" {
  keys = promising_ellery(2) + waiting_until(23)
  expect screen_after(keys + " \r\r ").contains("Wed 24 Mar 1830, 9 am")
    and screen_after(keys + " \r\r ").contains("Finch the butcher")

  page = screen_after(keys + "\t")
  expect page.contains("E Ellery  Q  23 Mar  Rook") and page.contains("Once around: 2 days")
  expect page.contains("F Finch   L  24 Mar    -1")
  expect screen_after(keys).contains("F Finch    23 Mar  today!")
}

test "a day sooner, the lasting job still leaves him on time" {
  keys = promising_ellery(2) + waiting_until(22)
  expect screen_after(keys + "\t").contains("F Finch   L  23 Mar     0")
  expect screen_after(keys).contains("F Finch    23 Mar      1\n")
}

test "a household that has sent for Rook is allowed a lasting job, and may take a quick one" {
  keys = promising_ellery(2) + waiting_until(3)
  expect screen_after(keys + "\t").contains("F Finch   L   4 Mar    19")
  expect screen_after(keys + " \r\r ").contains("Wed 3 Mar 1830, 2 pm")
    and screen_after(keys + " \r\r ").contains("Finch the butcher")
}

test "a stop that's reached on its promised day counts the planned job" {
  page = screen_after(promising_ellery(23) + waiting_until(23) + "\t")
  expect page.contains("E Ellery  Q  23 Mar     0") and page.contains("F Finch   L  23 Mar     0")
}

test "a promise that will run out on the way there is allowed a lasting job" {
  keys = promising_ellery(2) + "\r1\r"
  expect screen_after(keys).contains("Tue 2 Mar 1830, 3 pm")
  page = screen_after(keys + "\t")
  expect page.contains("E Ellery  Q   3 Mar") and page.contains("F Finch   L   4 Mar")
}

test "the calendar allows for Rook's customers too" {
  screen = screen_after(promising_ellery(2) + waiting_until(23) + "f1")
  expect screen.contains("is back here on 25 Mar") and screen.contains("back by Fri 26 Mar 1830")
}

test "only a household's first stop is allowed a longer job than was planned" {
  page = screen_after(promising_ellery(2) + waiting_until(23) + "\t{down}e1f")
  for row, stop in ["Ellery  Q  23", "Finch   L  24", "Ellery  Q  25", "Finch   L  25"] {
    expect page.lines()[2 + row].contains("{stop} Mar")
  }
}

test "a promise that has a ! can still be kept, so the help says only that it might be missed" {
  // Ellery has sent for Rook, and is allowed a lasting job. Finch is promised today, the 3rd.
  keys = "e1{soonest}\r" + "f2{soonest}\r" + waiting_until(3)
  expect screen_after(keys).contains("F Finch     3 Mar  today!")
  expect screen_after(keys + " \r\r \r\r\t\t\t").contains("Finch     Wed 3 Mar 1830     kept")
  expect screen_after("?").contains("A ! beside a promise means that the round might miss it.")
}
