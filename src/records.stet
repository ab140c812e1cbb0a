// A countryside's record: how many years have been finished there, and the best of them.
import ./game { Game }
import ./household { Pence }
import ./verdict

pub data Score { has_shop: Bool, purse: Pence }

pub data Record { finished: Size, best: Score }

fn Score.beats(self, other: Score) -> Bool { (@has_shop, @purse) > (other.has_shop, other.purse) }

fn with_one_more(earlier: Record?, score: Score) -> Record {
  Record { finished, best } = earlier else return Record { finished: 1, best: score }
  Record { finished: finished + 1, best: if score.beats(best) { score } else { best } }
}

// Returns the record of the earlier years and this one, or none if no year is finished. A save has
// only the record of the years before its own, so opening it again can't count a year twice.
pub fn counting(earlier: Record?, state: Game) -> Record? {
  if not state.is_over() { return earlier }
  with_one_more(earlier, Score { has_shop: verdict.of(state) is :shop, purse: state.purse })
}

pub fn Record.describe(self) -> Text {
  shop = if @best.has_shop { " with the shop" } else { "" }
  "Finished {@finished}, best {household.money(@best.purse)}{shop}."
}
