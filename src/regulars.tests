// What the screens say of regulars: making one, and its lapse after 70 days.
import ./helpers/keys { escape, soonest, soonest_plus }
import ./helpers/screens { at_the_welcome, screen_after }

test "knocking again and again in one day doesn't make a regular" {
  job_and_promise_for_tomorrow = "1{soonest}\r"
  screen = screen_after("e" + (job_and_promise_for_tomorrow + "\r").repeat(3))
  expect screen.contains("Mon 1 Mar 1830, 4 pm") and screen.contains("Regulars 0 of 10")
  expect screen.contains("Ellery the butcher") and not screen.contains("♥♥♥♡")
  expect screen.contains("hardly used the knives") and not screen_after("e").contains("hardly")
}

// Lasting jobs for Ellery on 1 and 8 March, each with a promise for a week later. These keys end on
// the calendar of a third, at 8 am on the 15th.
fn courting_ellery() -> Text { "e2" + (soonest_plus(6) + "\rrrrrrrr\r2").repeat(2) }

// The third job's promise is for 15 March 1831.
fn ellery_courted() -> Text { courting_ellery() + soonest_plus(364) + "\r" }

test "a household that he has left for over 70 days isn't a regular, though its promise stands" {
  expect screen_after(ellery_courted() + "r".repeat(70)).lines()[0].contains("24 May")
  expect screen_after(ellery_courted() + "r".repeat(70)).contains("Regulars 1 of 10")

  lapsed = screen_after(ellery_courted() + "r".repeat(71))
  expect lapsed.contains("Regulars 0 of 10") and lapsed.contains("E Ellery   15 Mar    294")

  ending = screen_after(ellery_courted() + "r".repeat(351))
  expect ending.contains("Regulars 0 of 10") and ending.contains(" 0, of the 10 that a shop needs")
  expect ending.contains("2 kept, 0 broken, 1 open") and ending.contains("0d, and 0 customers")
}

test "a knock doesn't make a lapsed household a regular again, but a job does" {
  knocking = ellery_courted() + "r".repeat(71) + "\r"
  expect screen_after(knocking).lines()[2].contains("♥♥♥♥♡")
  expect screen_after(knocking + escape).contains("Regulars 0 of 10")

  served = screen_after(knocking + "2" + soonest_plus(34) + "\r\r")
  expect served.contains("Ellery paid 3s 3d, and will look for you by 29 Jun.")
  expect served.lines()[2].contains("♥♥♥♡♡") and served.contains("Regulars 1 of 10")
}

test "a regular's 70 days count from the day that the job began, even if it ran overnight" {
  keys = ellery_courted() + "\r2" + soonest_plus(363) + "\r"
  for (nights, date, count) in [(0, "16 Mar", 1), (69, "24 May", 1), (70, "25 May", 0)] {
    screen = screen_after(keys + "r".repeat(nights))
    expect screen.lines()[0].contains(date) and screen.contains("Regulars {count} of 10")
  }
}

// Rests at Ellery's door until this day of December, does a lasting job and promises a week later.
// These keys end on the calendar of a second job that day, with 1 April chosen.
fn courting_ellery_in_december(date: Int) -> Text {
  "e{escape}{"r".repeat(274 + date)}\r2{soonest_plus(6)}\rrrrrrrr\r2{soonest_plus(114 - date)}"
}

test "a job on 21 December makes a regular at the year's end, and one on the 20th doesn't" {
  (date, count) = each((14, 1), (13, 0))
  keys = courting_ellery_in_december(date)
  expect screen_after(keys).contains("back by Fri 1 Apr 1831")

  ending = screen_after(keys + "\r" + "r".repeat(71))
  expect ending.contains("Regulars {count} of 10") and ending.contains(" {count}, of the 10 that")
}

test "the news tells once of a regular that lapses, on that morning" {
  news = "25 May  Ellery hasn't had you in for ten weeks, and is no longer a regular."
  expect not screen_after(ellery_courted() + "r".repeat(70)).contains("no longer a regular")
  expect screen_after(ellery_courted() + "r".repeat(71)).contains(news)
  expect screen_after(ellery_courted() + "r".repeat(73)).count("no longer a regular") == 1

  // This walk to Finch and back, and to Finch again, runs overnight.
  expect screen_after(ellery_courted() + "r".repeat(70) + "f{escape}e{escape}f").contains(news)
}

test "if the promise runs out on that same morning, the news tells only of that" {
  screen = screen_after(courting_ellery() + soonest_plus(69) + "\r" + "r".repeat(71))
  expect screen.contains("Ellery waited all of 24 May") and not screen.contains("no longer")
}

test "the calendar warns if a regular would lapse by the chosen day" {
  in_time = screen_after(courting_ellery() + soonest_plus(69))
  expect in_time.contains("back by Mon 24 May") and not in_time.contains("a regular")

  too_late = screen_after(courting_ellery() + soonest_plus(70))
  expect too_late.contains("back by Tue 25 May")
  expect too_late.contains("They'll be a regular only until 24 May.")
}

test "that warning goes by the hearts that the job will leave" {
  expect not screen_after("e2" + soonest_plus(each(0, 69, 70, 364))).contains("a regular")

  second_job = screen_after("e2" + soonest_plus(6) + "\rrrrrrrr\r2" + soonest_plus(70))
  expect second_job.contains("♥♥♡♡♡") and second_job.contains("a regular only until 17 May.")
}

test "the calendar doesn't warn of a lapse that's after the year's end" {
  expect not screen_after(courting_ellery_in_december(14)).contains("a regular")
  expect screen_after(courting_ellery_in_december(13)).contains("a regular only until 28 Feb.")
}

test "the welcome and the help say how long a regular lasts" {
  expect at_the_welcome().shows("last 70 days")
  expect screen_after("?").contains("last 70 days") and screen_after("?").contains("Footpaths")
}
