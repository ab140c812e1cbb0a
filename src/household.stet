// A household, and how it receives and pays the grinder.
import ./blades { Blades, Edge, Job, best_edge }
import ./calendar { Day }
import ./promises { Promise, Promises, Standing }
import ./trades { Trade }

pub type Pence = Size

pub const max_goodwill = 5
pub type Goodwill = Int where 0 <= it <= max_goodwill

// The grinder is on time on the promised day, and for this many days before it.
pub const days_of_grace = 3

// A visit earns goodwill only if the blades have lost this much since they were last ground, or
// calling again and again would pay.
const wear_for_a_heart = 1_000

// The rival's customers listen to another grinder only once their blades are this dull.
pub const neglected_edge = 3_000

// A regular has at least this much goodwill, and stays one for this many days after a job begins.
pub const regulars_goodwill = 3
pub const days_as_regular = 70

pub type Household {
  pub readonly name: Text,
  pub readonly trade: Trade,
  pub readonly blades: Blades,
  pub readonly promises: Promises,
  pub readonly goodwill: Goodwill = 2,
}
  // Whichever grinder came last left at least a quick job's edge.
  claim @promises.all.is_empty() or @blades.ground_to >= 6_000

  claim every method {
    promises.keeps_every_promise((old @promises).all, @promises.all)
      and blades.is_no_duller(old @blades, @blades)
  }

  // Hearts can't be had by calling more often. Each takes a tenth of an edge of the owners' own
  // work, between one grinding and the next.
  claim every method {
    if @goodwill > old @goodwill {
      @blades.work.wear_between(old @blades.ground_on, @blades.ground_on)
        >= 1_000 * (@goodwill - old @goodwill)
    }
  }

pub fn Household.new(name: Str, trade: Trade, take blades: Blades) -> Household {
  Household { name, trade, blades, promises: Promises.new() }
}

pub fn Household.standing(self, today: Day) -> Standing { @promises.standing(today) }

// A regular thinks well of the grinder, is expecting him back, and has had him in lately. Each of
// his jobs leaves a promise that's dated the day it began, so the latest says when that was.
pub fn Household.is_regular(self, today: Day) -> Bool {
  latest = @promises.all.last() else return false
  @goodwill >= regulars_goodwill
    and @standing(today) is :waiting(_)
    and today <= last_day_as_regular(latest.made)
}

// Whether it stops being a regular this morning, only because the last job was so long ago.
pub fn Household.lapses_on(self, today: Day) -> Bool {
  @standing(today) is :waiting(_) and @is_regular(today - 1) and not @is_regular(today)
}

pub fn last_day_as_regular(job_began: Day) -> Day { job_began + days_as_regular }

pub type Timing = first_visit | early | on_time | late | after_rival

pub fn Household.timing(self, today: Day) -> Timing {
  match @standing(today) {
    :stranger => :first_visit
    :waiting(due) => if due - today <= days_of_grace { :on_time } else { :early }
    :disappointed(_) => :late
    :with_rival => :after_rival
  }
}

pub table Grievance | goodwill_lost: u8 {
  no_grievance      | 0
  blunt             | 1
  blunt_in_rush     | 2
}

// Blunt blades are only held against the grinder by his own customers.
pub fn Household.grievance(self, today: Day) -> Grievance {
  if @standing(today) is :stranger | :with_rival { return :no_grievance }
  days = @blades.blunt_days(today)
  if days.is_empty() { return :no_grievance }
  if days.any(day => @trade.rush.has(day)) { :blunt_in_rush } else { :blunt }
}

pub fn Household.has_worn_blades(self, today: Day) -> Bool {
  @blades.ground_to - @blades.edge_on(today) >= wear_for_a_heart
}

// What a job would come to today. `edge` and `goodwill` are as they'd be afterward.
pub data Quote { edge: Edge, pay: Pence, goodwill: Goodwill }

pub fn Household.would_accept(self, job: Job, today: Day) -> Bool {
  // He's never turned away unless the rival has been, so a promise can always be kept.
  claim result or (@promises.all.last() is some(latest) and latest.lost_to_rival is not none)

  @standing(today) is not :with_rival
    or (job is :lasting and @blades.edge_on(today) <= neglected_edge)
}

// Whether it could be the rival's by this day, and so refuse a quick job, if the grinder doesn't
// call before then.
pub fn Household.may_insist_on_lasting(self, day: Day) -> Bool {
  @standing(day) is :disappointed(_) | :with_rival
}

pub fn Household.quote(self, job: Job, today: Day) -> Quote {
  claim result.edge == max(@blades.edge_on(today), if job is :quick { 6_000 } else { 10_000 })

  // Nobody pays for a job that does no good, and he never puts back a tenth of an edge for nothing.
  claim if result.edge == @blades.edge_on(today) { result.pay == 0 }
  claim if result.edge >= @blades.edge_on(today) + 1_000 { result.pay > 0 }

  edge = @blades.edge_after(job, today)
  Quote {
    edge,
    pay: @pay_for(edge - @blades.edge_on(today), today),
    goodwill: @goodwill_after_job(today),
  }
}

// The pay is for the edge that's put back, so grinding sharp blades earns nothing.
fn Household.pay_for(self, restored: Edge, today: Day) -> Pence {
  goodwill_percent = 70 + 15 * @goodwill
  rush_percent = if @trade.rush.has(today) { 150 } else { 100 }
  tip_percent = if @timing(today) is :on_time { 125 } else { 100 }
  restored * @trade.price * goodwill_percent * rush_percent * tip_percent / (best_edge * 1_000_000)
}

fn Household.goodwill_after_job(self, today: Day) -> Goodwill {
  grievance = @grievance(today)
  change = match @timing(today) {
    :first_visit | :early => 0
    :on_time => if grievance is :no_grievance and @has_worn_blades(today) { 1 } else { 0 }
    :late => -2
    :after_rival => return 1
  }

  (@goodwill + change - grievance.goodwill_lost).clamp(0, max_goodwill)
}

// The grinder does a job and promises to be back by `due`. Returns his pay.
pub fn Household.serve(edit self, job: Job, today: Day, due: Day) -> Pence {
  require @would_accept(job, today), today < due

  claim result == (old self).quote(job, today).pay
  claim @blades.edge_on(today) == (old self).quote(job, today).edge
  claim @blades.edge_on(today) >= (old @blades).edge_on(today)
  claim @promises.all.last() == some(Promise { made: today, due })
  claim if (old self).standing(today) is :waiting(_) {
    every later: Day {
      @promises.all[@promises.all.size - 2].outcome(later) is :kept
    }
  }

  quote = @quote(job, today)
  @goodwill = quote.goodwill
  @blades.grind(job, today)
  @promises.renew(today, due)
  quote.pay
}

// The rival knocks. If the household is his, or goes over to him now, he does a quick job at the
// plain price. Returns his pay, or none if he's sent away.
pub fn Household.receive_rival(edit self, today: Day) -> Pence? {
  // The rival can do nothing at all to a stranger, or to a household that's waiting.
  claim if (old self).standing(today) is :stranger | :waiting(_) {
    result is none and identical(self, old self)
  } else {
    result is not none and @standing(today) is :with_rival
  }

  if @promises.turn_to_rival(today) { @goodwill = 0 }
  if @standing(today) is not :with_rival { return none }

  restored = @blades.edge_after(:quick, today) - @blades.edge_on(today)
  @blades.grind(:quick, today)
  restored * @trade.price / best_edge
}

// As in "£2 5s 3d". There are 12 pence in a shilling, and 20 shillings in a pound.
pub fn money(pence: Pence) -> Text {
  var parts = List<Text>()
  if pence >= 240 { parts.push("£{pence / 240}") }
  if pence / 12 % 20 > 0 { parts.push("{pence / 12 % 20}s") }
  if pence % 12 > 0 or pence == 0 { parts.push("{pence % 12}d") }
  parts.join(" ")
}
