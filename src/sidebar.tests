// What's shown around the map as the days go by: the promises, the rushes and the news.
import ./helpers/keys { right, soonest }
import ./helpers/screens { screen_after }

test "resting brings the next morning" {
  expect screen_after("").contains("Mon 1 Mar 1830, 8 am")
  expect screen_after("rr").contains("Wed 3 Mar 1830, 8 am")
}

test "the sidebar counts down to each promise, and the news tells of one that's missed" {
  promised = "e2{soonest}{right}\r"
  expect screen_after(promised).contains("E Ellery    3 Mar      2")
  expect screen_after(promised).contains("Ellery paid 1s 5d, and will look for you by 3 Mar.")
  expect screen_after(promised + "rr").contains("E Ellery    3 Mar  today")
  expect not screen_after(promised + "rr").contains("Rook")
  expect screen_after(promised + "rrr").contains("E Ellery    3 Mar  late!")
  expect screen_after(promised + "rrr")
    .contains("Ellery waited all of 3 Mar, and has now sent for Rook.")

  later = screen_after(promised + "r".repeat(20))
  expect later.contains("Rook has taken over Ellery's knives.")
    and later.contains("E Ellery   with Rook")
}

test "a rush is announced a fortnight ahead, and as it begins" {
  expect screen_after("r".repeat(42)).contains("12 Apr  A fortnight to the Whitsun weddings")
  expect screen_after("r".repeat(56)).contains("26 Apr  Now for the Whitsun weddings")
}

test "the sidebar marks the households that are in their rush" {
  expect not screen_after("r".repeat(251)).contains("▲")
  expect screen_after("r".repeat(252)).contains("E Ellery ▲ a butcher")
}
