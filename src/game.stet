// One year on the road. This module knows nothing about the screen.
import ./calendar { Day, Hour }

pub type Game { pub readonly now: Hour = 0 }

pub fn Game.new() -> Game { Game {} }

pub fn Game.today(self) -> Day { calendar.day_at(@now) }

pub fn Game.is_over(self) -> Bool { @now >= calendar.hours_in_year }

pub fn Game.rest_until_morning(edit self) {
  if not @is_over() { @now = calendar.morning_of(@today() + 1) }
}
