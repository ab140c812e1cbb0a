// A household's blades. Their edge isn't stored, but follows from the last grinding and the work
// that has been done since, so there's no way for it to depend on where the grinder is.
import ./calendar { Day, days_in_year }
import ./trades { Work }

// Sharpness, in hundredths of a percent. Blades at 0 are blunt.
pub const best_edge = 10_000
pub type Edge = Int where 0 <= it <= best_edge

pub table Job | hours: u8 | edge: Edge {
  quick       | 2         | 6_000
  lasting     | 7         | 10_000
}

pub type Blades {
  pub readonly work: Work,
  pub readonly ground_on: Day,
  pub readonly ground_to: Edge,
}

pub fn Blades.new(take work: Work, edge: Edge) -> Blades {
  Blades { work, ground_on: 0, ground_to: edge }
}

// A day's work is counted at nightfall, so this is the edge all through `day`.
pub fn Blades.edge_on(self, day: Day) -> Edge {
  require @ground_on <= day <= days_in_year

  max(@ground_to - @work.wear_between(@ground_on, day), 0)
}

// Each night takes exactly that day's work off the edge, until there's none left.
pub proof fn work_dulls_the_edge(blades: Blades, day: Day) {
  require blades.ground_on <= day < days_in_year

  spec wear = Int(blades.work.tasks[day]) * blades.work.wear_per_task
  claim blades.edge_on(day + 1) == max(blades.edge_on(day) - wear, 0)
}

// The owners do the same work, and from now on the edge is at least what it would have been.
pub spec fn is_no_duller(before: Blades, after: Blades) -> Bool {
  after.work == before.work
    and before.ground_on <= after.ground_on
    and every day in after.ground_on..=days_in_year { after.edge_on(day) >= before.edge_on(day) }
}

pub fn Blades.edge_after(self, job: Job, day: Day) -> Edge {
  require @ground_on <= day <= days_in_year

  max(@edge_on(day), job.edge)
}

pub fn Blades.grind(edit self, job: Job, day: Day) {
  require @ground_on <= day <= days_in_year

  // Grinding never does harm, and gives at least the edge that the job is meant to.
  claim @edge_on(day) == max((old self).edge_on(day), job.edge)
  claim is_no_duller(old self, self), @ground_on == day

  @ground_to = @edge_after(job, day)
  @ground_on = day
}

// The days before `today` on which the owners had to work with blunt blades, since the last job.
pub fn Blades.blunt_days(self, today: Day) -> List<Day> {
  require @ground_on <= today <= days_in_year

  var days = List<Day>(), wear = 0
  for day in @ground_on..today {
    if wear >= @ground_to and @work.tasks[day] > 0 { days.push(day) }
    wear += @work.wear_between(day, day + 1)
  }

  days
}

// Rounds up, so that only blunt blades are shown as 0%.
pub fn percent(edge: Edge) -> Int { edge.ceil_div(100) }
