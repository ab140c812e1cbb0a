// What the grinder has learned of a household's blades. He learns only at its door, so a forecast
// is his own estimate, and can be wrong.
import ./blades { Edge }
import ./calendar { Day, days_in_year }
import ./household { Household }
import ./trades { Trade }

// It takes this many days of a season to judge a household's pace in it.
const days_to_judge = 7

data Tally { wear: Size = 0, days: Size = 0 }

pub type Note {
  trade: Trade,
  pub readonly seen_on: Day,
  pub readonly edge_seen: Edge,
  usual: Tally = Tally {},
  in_rush: Tally = Tally {},
}

pub fn Note.new(home: Household, today: Day) -> Note {
  Note { trade: home.trade, seen_on: today, edge_seen: home.blades.edge_on(today) }
}

// He looks at the blades, and hears what work they've done since he was last here.
pub fn Note.update(edit self, home: Household, today: Day) {
  for day in @seen_on..today {
    edit tally = if @trade.rush.has(day) { @in_rush } else { @usual }
    tally.wear += home.blades.work.wear_between(day, day + 1)
    tally.days += 1
  }

  @seen_on = today
  @edge_seen = home.blades.edge_on(today)
}

// The wear in an average day. Until he has measured it, all he has is what's said of the trade.
pub type Pace = measured(Size) | hearsay(lightest: Size, heaviest: Size)

pub fn Note.pace(self, is_rush: Bool) -> Pace {
  tally = if is_rush { @in_rush } else { @usual }
  if tally.days >= days_to_judge and tally.wear > 0 {
    return :measured(tally.wear.ceil_div(tally.days))
  }

  :hearsay(
    @trade.average_wear(is_rush, trades.lightest_hand),
    @trade.average_wear(is_rush, trades.heaviest_hand),
  )
}

// Whether he has yet to see a week of this day's season, with some work done in it.
spec fn Note.is_hearsay_on(self, day: Day) -> Bool {
  tally = if @trade.rush.has(day) { @in_rush } else { @usual }
  tally.days < 7 or tally.wear == 0
}

// `blunt_on` is none if the blades should see the year out. A forecast is a guess if it had to use
// hearsay, which assumes the heaviest hand at average work.
pub data Forecast { blunt_on: Day?, is_guess: Bool }

// Returns when blades that had this edge on day `from` will be blunt.
pub fn Note.forecast(self, edge: Edge, from: Day) -> Forecast {
  // It's a guess just if it goes by hearsay for any of its days.
  claim result.is_guess
    == any day in from..(result.blunt_on else days_in_year) { @is_hearsay_on(day) }

  var wear = 0, is_guess = false
  for day in from..days_in_year {
    if wear >= edge { return Forecast { blunt_on: day, is_guess } }

    match @pace(@trade.rush.has(day)) {
      :measured(daily) => wear += daily
      :hearsay(_, heaviest) => {
        wear += heaviest
        is_guess = true
      }
    }
  }

  Forecast { blunt_on: none, is_guess }
}
