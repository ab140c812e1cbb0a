// Silas Rook, the other grinder. This module only decides where he walks and knocks. Whether he's
// let in is up to the household.
import ./blades { Job }
import ./calendar { Day, Hour }
import ./country { Country }
import ./household { Household }
import ./ways { Spot, Step }

// His wheel is heavier, so each step takes him this much longer.
const extra_hours = 1

// With nothing to do, he spends this long in each village's alehouse.
const idle_hours = 3 * calendar.hours_in_day

pub type Rival {
  pub readonly at: Spot,
  busy_until: Hour = 0,
  next_village: Size = 0,
  // The steps that are left to his goal, with the next one last.
  steps: List<Step> = [],
}

pub fn Rival.new(at: Spot) -> Rival { Rival { at } }

// Spends an hour. Returns the household whose door he knocks at, if he does.
pub fn Rival.act(edit self, now: Hour, land: Country, households: [Household]) -> Size? {
  if now < @busy_until { return none }

  errand = next_errand(households, calendar.day_at(now))
  goal = if errand is some(id) { land.doors[id] } else { land.villages[@next_village].green }
  if @at != goal {
    step = @step_toward(goal, land)
    @at = step.to
    @busy_until = now + step.way.hours + extra_hours
    return none
  }

  if errand is none {
    @next_village = (@next_village + 1) % land.villages.size
    @busy_until = now + idle_hours
  } else {
    @busy_until = now + Job.quick.hours
  }

  errand
}

// He goes first to whoever sent for him first, and to his own customers only once they're blunt.
fn next_errand(households: [Household], today: Day) -> Size? {
  var calls = List<(Day, Size)>()
  for id, home in households {
    if home.standing(today) is :disappointed(since) { calls.push((since, id)) }
  }

  if calls.min() is some((_, id)) { return id }
  households.find_where(home => {
    home.standing(today) is :with_rival and home.blades.edge_on(today) == 0
  })
}

fn Rival.step_toward(edit self, goal: Spot, land: Country) -> Step {
  if @steps.first()?.to != goal {
    @steps = (land.network.route(@at, goal) else panic("every door is on the ways")).reversed()
  }

  @steps.pop() else panic("he isn't there yet")
}
