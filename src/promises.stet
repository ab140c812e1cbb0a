// The promises made to one household. They alone say whose customer it is, so the notebook and the
// household can't disagree about a date.
import ./calendar { Day }

// "I'll be back by `due`."
pub data Promise { made: Day, due: Day, came_back: Day? = none, lost_to_rival: Day? = none }

pub type Outcome = open | kept | overdue | came_late | lost

pub fn Promise.outcome(self, today: Day) -> Outcome {
  if @lost_to_rival is not none { return :lost }
  match @came_back {
    some(day) => if day <= @due { :kept } else { :came_late }
    none => if today <= @due { :open } else { :overdue }
  }
}

pub type Standing =
  | stranger
  | waiting(Day)       // until the end of that day
  | disappointed(Day)  // has sent for the rival, since that day passed
  | with_rival

// `all` has the oldest first.
pub type Promises { pub readonly all: List<Promise> = [] }
  // The rival only ever gets a household after the promised day.
  claim every promise in @all {
    if promise.lost_to_rival is some(day) { day > promise.due }
  }

  // Only the latest promise is still to be met.
  claim if @all.last() is some(latest) { latest.came_back is none }

  claim every method { keeps_every_promise(old @all, @all) }

// No promise is dropped or has a date changed, and one that's been met isn't touched again.
pub spec fn keeps_every_promise(before: [Promise], after: [Promise]) -> Bool {
  before.size <= after.size and every i in 0..before.size {
    after[i].made == before[i].made
      and after[i].due == before[i].due
      and (before[i].came_back is none or after[i] == before[i])
  }
}

pub fn Promises.new() -> Promises { Promises {} }

pub fn Promises.standing(self, today: Day) -> Standing {
  latest = @all.last() else return :stranger
  if latest.lost_to_rival is not none { return :with_rival }
  if today <= latest.due { :waiting(latest.due) } else { :disappointed(latest.due) }
}

// Writes down that the grinder has come back, and his next promise.
pub fn Promises.renew(edit self, today: Day, due: Day) {
  claim @all.size == old @all.size + 1
  claim @all.last() == some(Promise { made: today, due })

  // A promise that's met by its day, before the rival has been, is kept for good.
  claim if (old @all).last() is some(met) and today <= met.due and met.lost_to_rival is none {
    every later: Day { @all[@all.size - 2].outcome(later) is :kept }
  }

  if edit @all.last() is some(latest) { latest.came_back = today }
  @all.push(Promise { made: today, due })
}

// The rival knocks. Returns whether the household goes over to him.
pub fn Promises.turn_to_rival(edit self, today: Day) -> Bool {
  claim result == ((old @all).last() is some(p) and today > p.due and p.lost_to_rival is none)
  claim if result { @standing(today) is :with_rival } else { @all == old @all }
  claim @all.size == old @all.size

  if @standing(today) is not :disappointed(_) { return false }
  @all[@all.size - 1].lost_to_rival = today
  true
}
