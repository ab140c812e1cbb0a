// The notebook's pages for the households and for the promises.
import ./helpers/keys { escape, page_down, right, soonest }
import ./helpers/screens { screen_after }

test "the notebook can be opened in the middle of a visit" {
  expect screen_after("e2{right}\t{escape}").contains("back by Tue 11 May 1830")
}

test "the households' page shows what he has learned, and no more" {
  screen = screen_after("e2\r\t\t")
  expect screen.contains(
    "E Ellery  butcher  ♥♥♡♡♡  21-44?    8 Nov-24 Dec    10-22?   23 Mar?   10 May"
  )
  expect screen.contains("F Finch   butcher  not met") and not screen.contains("Abbot")
}

test "the promises' page gives each exact date, and what came of it" {
  soon = "{soonest}\r"
  keys = "e2\r" + "e1" + soon + "rre1" + soon + "f2" + page_down.repeat(13) + "\r" + "r".repeat(30)
  screen = screen_after(keys + "\t\t\t")
  expect screen.contains("1   1 Mar  Ellery    Mon 10 May 1830    kept on 1 Mar")
  expect screen.contains("2   1 Mar  Ellery    Wed 3 Mar 1830     came late on 4 Mar")
  expect screen.contains("3   4 Mar  Ellery    Fri 5 Mar 1830     lost to Rook on ")
  expect screen.contains("4   4 Mar  Finch     Fri 4 Mar 1831     still waiting")
  expect screen.contains("1 kept, 2 broken, 1 open")
}

test "the oldest of many promises can be scrolled to" {
  keys = "e1\r".repeat(30) + "\t\t\t"
  first = "  1   1 Mar  Ellery    Mon 10 May 1830"
  expect screen_after(keys).contains("↓ 13 more") and not screen_after(keys).contains(first)
  expect screen_after(keys + page_down.repeat(5)).contains(first)
}
