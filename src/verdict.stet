// What the grinder is working toward, and how his year turns out.
import ./game { Game }
import ./household { Pence }

// The lease of a cutler's shop costs this much, and needs this many regulars to be worth taking.
pub const lease: Pence = 18 * 240
pub const regulars_needed = 10

pub table Verdict | headline: Str              | story: Str {
  shop            | "A shop of your own"       | "You sign the lease, and set the old wheel in the window. From now on, the blades will come to you."
  no_regulars     | "Money, but no custom"     | "You could pay for the lease, but too few would come through the door. It's the road again."
  well_liked      | "A welcome at every door"  | "The lease is beyond you this year, but they'll be listening for your wheel in the spring."
  getting_by      | "Another year on the road" | "You've kept body and soul together, and your notebook knows a good deal more than it did."
  beaten          | "Rook's country"           | "They hardly remember your name here. Perhaps there are duller knives in the next county."
}

pub fn regulars(state: Game) -> Size {
  // Nobody counts without a job in the last 70 days. A job's promise is dated the day it began.
  claim result <= state.households.count(home => {
    home.promises.all.any(promise => state.now / 10 - promise.made <= 70)
  })

  state.households.count(home => home.is_regular(state.today()))
}

pub fn of(state: Game) -> Verdict { judge(state.purse, regulars(state)) }

fn judge(purse: Pence, regular_count: Size) -> Verdict {
  match (purse >= lease, regular_count >= regulars_needed) {
    (true, true) => :shop
    (true, false) => :no_regulars
    (false, true) => :well_liked
    (false, false) => if purse >= lease / 2 { :getting_by } else { :beaten }
  }
}
