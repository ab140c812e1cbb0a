// The trades of the countryside, and the work that a household does in a year.
import random { Rng }
import ./calendar { Day, days_in_year }

// Each trade has one busy season, its rush, which lasts from day `first` through day `last`.
pub table Rush | title: Str         | first: Day | last: Day {
  weddings     | "Whitsun weddings" | 56         | 90
  shearing     | "sheep shearing"   | 84         | 121
  harvest      | "hay and harvest"  | 136        | 195
  fair         | "Michaelmas fair"  | 203        | 237
  boots        | "winter boots"     | 224        | 265
  pig_killing  | "pig killing"      | 252        | 298
  felling      | "winter felling"   | 306        | 355
}

pub fn Rush.has(self, day: Day) -> Bool { @first <= day <= @last }

// `usual` and `busy` are the tasks in an average working day. `price` is in pence, for an edge
// that's ground from blunt to its best.
pub table Trade | plural: Str | tools: Str | tasks: Str | usual: u8 | busy: u8 | rush: Rush
    | is_outdoors: Bool | price: u8 {
  butcher  | "butchers"  | "knives"   | "joints cut"     | 8 | 16 | :pig_killing | false | 30
  cook     | "cooks"     | "knives"   | "dinners carved" | 6 | 13 | :fair        | false | 28
  tailor   | "tailors"   | "shears"   | "yards cut"      | 4 | 12 | :weddings    | false | 44
  cobbler  | "cobblers"  | "skivers"  | "soles trimmed"  | 4 | 11 | :boots       | false | 36
  reaper   | "reapers"   | "scythes"  | "swathes mown"   | 2 | 22 | :harvest     | true  | 40
  shepherd | "shepherds" | "clippers" | "sheep clipped"  | 2 | 22 | :shearing    | true  | 40
  woodman  | "woodmen"   | "axes"     | "poles felled"   | 4 | 18 | :felling     | true  | 36
}

// The least and the most that one task takes off an edge.
pub const lightest_hand = 33
pub const heaviest_hand = 67

// The wear in an average day, allowing for Sundays and for rain.
pub fn Trade.average_wear(self, is_rush: Bool, wear_per_task: u8) -> Size {
  in_a_working_day = Int(if is_rush { @busy } else { @usual }) * wear_per_task
  dry_percent = if @is_outdoors { 76 } else { 100 }
  in_a_working_day * 6 * dry_percent / 700
}

// What a household does with its blades on each day of the year. `wear_per_task` is in hundredths
// of a percent of an edge, and differs because some hands are heavier than others.
pub data Work { tasks: List<u8>, wear_per_task: u8 } where tasks.size == days_in_year

// Returns whether it rains, for each day of the year. Wet days tend to come in spells.
pub fn draw_rain(edit rng: Rng) -> List<Bool> {
  var is_wet = false
  List.filled_by(days_in_year, _ => {
    is_wet = rng.chance(if is_wet { 0.55 } else { 0.14 })
    is_wet
  })
}

// Nobody works on a Sunday, and nobody works outdoors in the rain.
pub fn draw_work(trade: Trade, rain: [Bool], edit rng: Rng) -> Work {
  require rain.size == days_in_year

  tasks = List.filled_by(days_in_year, day => {
    if calendar.is_sunday(day) or (trade.is_outdoors and rain[day]) { return u8(0) }
    average = Int(if trade.rush.has(day) { trade.busy } else { trade.usual })
    u8(rng.between(average - average / 2, average + average / 2))
  })

  Work { tasks, wear_per_task: u8(rng.between(lightest_hand, heaviest_hand)) }
}

// Counts the tasks from the morning of `from` to the morning of `until`.
pub fn Work.tasks_between(self, from: Day, until: Day) -> Size {
  require from <= until <= days_in_year

  @tasks[from..until].sum(count => Int(count))
}

pub fn Work.wear_between(self, from: Day, until: Day) -> Size {
  require from <= until <= days_in_year

  @tasks_between(from, until) * @wear_per_task
}
