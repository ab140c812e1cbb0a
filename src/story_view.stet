// The screens around the game.
import extra/tui { Frame }
import ./app { Opening, Warning }
import ./calendar
import ./game { Game }
import ./household
import ./paint
import ./records { Record }
import ./sitting { Saving }
import ./verdict
import ./words

const wheel = [
  `        .-"""-.   ' *`,
  `      .' \ | / '.* . '`,
  `      | -- o -- |==--`,
  `      '. / | \ .'`,
  `   ____'-.._..-'______`,
  `      /    |    \  (_)`,
  `     /  ___|__   \`,
]

const margin = 10

fn draw_wheel(edit frame: Frame, top: Int) {
  for row, line in wheel { frame.put(28, top + row, line, paint.warning) }
}

fn draw_story(edit frame: Frame) {
  draw_wheel(edit frame, 2)
  paint.centered(edit frame, 10, "T H E   G R I N D E R ' S   R O U N D", paint.heading)
  story = "You come into the county with a pedal wheel and an empty notebook. Follow the lanes, "
    + "knock at doors, and tell each household when you'll be back. They'll wait through that "
    + "day. After it, they'll send for Silas Rook. The whole county takes seven weeks to "
    + "walk at first, so don't promise more than your legs can do.\n\n"
    + "A cutler's shop comes up for lease a year from today. You'll need "
    + "{household.money(verdict.lease)}, and {verdict.regulars_needed} regulars with "
    + "{"♥".repeat(household.regulars_goodwill)} or more, who expect you back and have had a "
    + "job from you in the last {household.days_as_regular} days."
  paint.paragraph(edit frame, margin, 12, story, paint.plain)
}

const row_below_story = 22

pub fn draw_welcome(edit frame: Frame, state: Game, opening: Opening) {
  draw_story(edit frame)
  if opening is :carrying_on {
    text = "Countryside {state.seed} stands at {calendar.date_and_time(state.now)}."
    paint.centered(edit frame, row_below_story, text, paint.good)
  }
}

pub fn draw_warning(edit frame: Frame, warning: Warning) {
  draw_story(edit frame)
  text = "This gives up your year at {calendar.full_date(warning.old_years_day)}."
  paint.centered(edit frame, row_below_story, text, paint.warning)
}

const help: [(Str, Str); 22] = [
  ("Walking", "An arrow follows a way to its next door or fork, and a letter"),
  ("", "walks to that door. Esc stops, and Enter knocks where you stand."),
  ("Undo", "u takes back just your last walk or rest, until you do a job."),
  ("The map", "@ is you, R is Rook, and ? is a way that you haven't tried. Roads ━"),
  ("", "and footpaths ┄ take 2 hours a step, lanes ─ 3, and a day has 10."),
  ("Blades", "They dull as their owners work. Call twice to learn how fast."),
  ("", "Each trade has a rush ▲, when it works harder and pays half again."),
  ("Jobs", "A quick job brings an edge to 60%, and a lasting one to 100%."),
  ("", "You're paid for the edge that you put back, and more for each ♥."),
  ("Promises", "Do a job on the promised day, or up to 3 days before, for a tip"),
  ("", "and, if they've worn 10% off the edge since your last job, a ♥."),
  ("", "Sooner keeps your word, but earns neither. Late costs ♥♥."),
  ("", "Leaving them blunt costs ♥, or ♥♥ in their rush."),
  ("Regulars", "They have ♥♥♥ or more, a promise that hasn't run out, and a job"),
  ("", "of yours begun in the last 70 days. Knocking isn't a job."),
  ("Rook", "He's sent for the morning after a promise runs out, but he has to"),
  ("", "walk. When his edge is down to 30%, a lasting job wins them back."),
  ("Your round", "New customers join it as you meet them, and Space walks to the"),
  ("", "next. Tab opens the notebook, where you can put it in better"),
  ("", "order. A ! beside a promise means that the round might miss it."),
  ("Footpaths", "Some households know one, and will show you at ♥♥♥."),
  ("", "On the map, one goes south from any spot that's underlined."),
]

pub fn draw_help(edit frame: Frame) {
  for row, (topic, line) in help {
    frame.put(1, 1 + row, topic, paint.heading)
    frame.put(12, 1 + row, line, paint.plain)
  }
}

table word_on(saving: Saving) -> Str {
  :off         => "The year so far isn't saved. Give up the round?"
  :nothing_yet => "No time has passed, so there's nothing to save."
  :saved       => "Your year is saved."
  :failed      => "Your latest changes will be lost, unless one more try at saving works."
}

pub fn draw_quit_question(edit frame: Frame, saving: Saving) {
  draw_wheel(edit frame, 2)
  paint.centered(edit frame, 10, "Stop for now?", paint.heading)
  paint.centered(edit frame, 12, word_on(saving), paint.plain)
}

pub fn draw_ending(edit frame: Frame, state: Game, record: Record?) {
  outcome = verdict.of(state)
  draw_wheel(edit frame, 2)
  paint.centered(edit frame, 10, outcome.headline, paint.heading)
  paint.paragraph(edit frame, margin, 12, outcome.story, paint.plain)

  rooks = state.households.count(home => home.standing(state.today()) is :with_rival)
  accounts = [
    (
      "Your purse",
      "{household.money(state.purse)}, for a lease of {household.money(verdict.lease)}",
    ),
    ("Regulars", "{verdict.regulars(state)}, of the {verdict.regulars_needed} that a shop needs"),
    ("Promises", words.promise_tally(state)),
    ("Footpaths", "{state.shortcuts_known.size} of {state.land.shortcuts.size}"),
    (
      "Silas Rook",
      "{household.money(state.rooks_purse)}, and {rooks.with_noun("customer", "customers")}",
    ),
    ("Countryside", "number {state.seed}"),
  ]

  for row, (label, value) in accounts {
    frame.put(margin, 15 + row, label, paint.faint)
    frame.put(margin + 14, 15 + row, value, paint.plain)
  }

  if record is some(years) {
    frame.put(margin + 14, 15 + accounts.size, years.describe(), paint.heading)
  }
}
