// The grinder's year, which runs from Monday 1 March 1830 to the end of the next February.
import time

pub const days_in_year = 365

// Only daylight is counted, from 8 in the morning until 6 at night.
pub const hours_in_day = 10
pub const hours_in_year = days_in_year * hours_in_day
const first_hour = 8

// Days since the year began. A promise or a plan can reach beyond the year's end.
pub type Day = Size

// Hours of daylight since the year began.
pub type Hour = Size

const first_date = time.Date { year: 1830, month: 3, day: 1 }
pub const weekday_names: [Str; 7] = ["Mon", "Tue", "Wed", "Thu", "Fri", "Sat", "Sun"]

pub fn day_at(hour: Hour) -> Day { hour / hours_in_day }

pub fn morning_of(day: Day) -> Hour { day * hours_in_day }

pub fn date_of(day: Day) -> time.Date {
  first_date.plus_days(day) else panic("no plan reaches the year 10000")
}

// Monday is 0.
pub fn weekday_of(day: Day) -> Size { day % 7 }

pub fn is_sunday(day: Day) -> Bool { weekday_of(day) == 6 }

pub fn month_name(day: Day) -> Str { time.month_names[date_of(day).month - 1] }

// As in "3 May".
pub fn short_date(day: Day) -> Text { "{date_of(day).day} {month_name(day).first_bytes(3)}" }

// As in "Mon 3 May 1830".
pub fn full_date(day: Day) -> Text {
  "{weekday_names[weekday_of(day)]} {short_date(day)} {date_of(day).year}"
}

pub fn time_of_day(hour: Hour) -> Text {
  clock = first_hour + hour % hours_in_day
  if clock < 12 { "{clock} am" } else if clock == 12 { "noon" } else { "{clock - 12} pm" }
}

// As in "Mon 3 May 1830, 8 am".
pub fn date_and_time(hour: Hour) -> Text { "{full_date(day_at(hour))}, {time_of_day(hour)}" }
