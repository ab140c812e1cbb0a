test full_date {
  0   => "Mon 1 Mar 1830"
  30  => "Wed 31 Mar 1830"
  31  => "Thu 1 Apr 1830"
  306 => "Sat 1 Jan 1831"
  364 => "Mon 28 Feb 1831"
  730 => "Wed 29 Feb 1832"
}

test time_of_day {
  0  => "8 am"
  4  => "noon"
  9  => "5 pm"
  10 => "8 am"
}

test "a day's last hour is still that day" {
  expect day_at(9) == 0 and day_at(10) == 1 and morning_of(1) == 10
}

test "the weekdays agree with the real calendar" {
  for day in 0..2 * days_in_year {
    expect weekday_of(day) + 1 == date_of(day).weekday()
    expect is_sunday(day) == (date_of(day).weekday() == 7)
  }
}
