// The screens around the game.
import extra/tui { Frame }
import ./game { Game }
import ./household
import ./paint
import ./verdict
import ./words

const wheel = [
  `        .-"""-.   ' *`,
  `      .' \ | / '.* . '`,
  `      | -- o -- |==--`,
  `      '. / | \ .'`,
  `   ____'-.._..-'______`,
  `      /    |    \  (_)`,
  `     /  ___|__   \`,
]

const margin = 10

fn draw_wheel(edit frame: Frame, top: Int) {
  for row, line in wheel { frame.put(28, top + row, line, paint.warning) }
}

pub fn draw_ending(edit frame: Frame, state: Game) {
  outcome = verdict.of(state)
  draw_wheel(edit frame, 2)
  paint.centered(edit frame, 10, outcome.headline, paint.heading)
  paint.paragraph(edit frame, margin, 12, outcome.story, paint.plain)

  rooks = state.households.count(home => home.standing(state.today()) is :with_rival)
  accounts = [
    (
      "Your purse",
      "{household.money(state.purse)}, for a lease of {household.money(verdict.lease)}",
    ),
    ("Regulars", "{verdict.regulars(state)}, of the {verdict.regulars_needed} that a shop needs"),
    ("Promises", words.record_of(state)),
    ("Footpaths", "{state.shortcuts_known.size} of {state.land.shortcuts.size}"),
    (
      "Silas Rook",
      "{household.money(state.rooks_purse)}, and {rooks.with_noun("customer", "customers")}",
    ),
    ("Countryside", "number {state.seed}"),
  ]

  for row, (label, value) in accounts {
    frame.put(margin, 15 + row, label, paint.faint)
    frame.put(margin + 14, 15 + row, value, paint.plain)
  }
}
