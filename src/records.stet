// A countryside's record: how many years have been finished there, and the best of them.
import ./game { Game }
import ./household { Pence }
import ./verdict

pub data Score { has_shop: Bool, purse: Pence }

pub data Record { finished: Size, best: Score }

fn Score.beats(self, other: Score) -> Bool { (@has_shop, @purse) > (other.has_shop, other.purse) }

fn with_one_more(earlier: Record?, score: Score) -> Record {
  Record { finished, best } = earlier else return Record { finished: 1, best: score }
  Record { finished: finished + 1, best: if score.beats(best) { score } else { best } }
}

// The shop isn't lost, and the purse is smaller only if the shop is gained.
spec fn is_no_worse(before: Score, after: Score) -> Bool {
  if before.has_shop == after.has_shop { after.purse >= before.purse } else { after.has_shop }
}

// Returns the record of the earlier years and this one, or none if no year is finished. A save has
// only the record of the years before its own, so opening it again can't count a year twice.
pub fn counting(earlier: Record?, state: Game) -> Record? {
  spec has_shop = state.purse >= 18 * 240 and verdict.regulars(state) >= 10
  spec score = Score { has_shop, purse: state.purse }
  claim if state.now < 3_650 {
    result == earlier
  } else {
    result is some(after)
      and after.finished == (earlier?.finished else 0) + 1
      and (after.best == score or after.best == earlier?.best)
      and is_no_worse(score, after.best)
  }

  // His best never gets worse.
  claim if earlier is some(before) {
    result is some(after) and is_no_worse(before.best, after.best)
  }

  if not state.is_over() { return earlier }
  with_one_more(earlier, Score { has_shop: verdict.of(state) is :shop, purse: state.purse })
}

pub fn Record.describe(self) -> Text {
  shop = if @best.has_shop { " with the shop" } else { "" }
  "Finished {@finished}, best {household.money(@best.purse)}{shop}."
}
