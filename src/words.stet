// What people say, and the phrases that several screens share.
import ./blades { best_edge }
import ./calendar { Day }
import ./country
import ./game { Game, HouseholdId }
import ./household { Goodwill, Household }
import ./notes { Forecast, Pace }
import ./trades { Rush }

pub fn title(home: Household) -> Text { "{home.name} the {home.trade.name}" }

pub fn address(state: Game, id: HouseholdId) -> Text {
  village = state.land.village_near(state.land.doors[id])
  "{if id < country.village_door_count { "at" } else { "near" }} {village.name}"
}

// As in "Abbot, Bunce and 4 more". The calendar has room for any three names.
pub fn short_list(names: [Text]) -> Text {
  if names.size <= 3 { return names.join(", ") }
  "{names[..2].join(", ")} and {names.size - 2} more"
}

pub fn hearts(goodwill: Goodwill) -> Text {
  "♥".repeat(goodwill) + "♡".repeat(household.max_goodwill - goodwill)
}

pub fn meter(percent: Int) -> Text {
  full = percent.ceil_div(5)
  "█".repeat(full) + "░".repeat(20 - full)
}

// How long a lasting edge holds at this pace.
pub fn lifetime(pace: Pace, unit: Str = " days") -> Text {
  match pace {
    :measured(daily) => "{best_edge / daily}{unit}"
    :hearsay(lightest, heaviest) => "{best_edge / heaviest}-{best_edge / lightest}{unit}?"
  }
}

pub fn blunt_date(forecast: Forecast) -> Text {
  date = forecast.blunt_on.map(day => calendar.short_date(day)) else "spring"
  "{date}{if forecast.is_guess { "?" } else { "" }}"
}

pub fn dates(rush: Rush) -> Text {
  "{calendar.short_date(rush.first)} to {calendar.short_date(rush.last)}"
}

pub fn promise_tally(state: Game) -> Text {
  outcomes = state.promises().map(entry => entry.promise.outcome(state.today()))
  kept = outcomes.count(outcome => outcome is :kept)
  open = outcomes.count(outcome => outcome is :open)
  "{kept} kept, {outcomes.size - kept - open} broken, {open} open"
}

pub fn summary(state: Game) -> Text {
  "Countryside {state.seed}, {calendar.full_date(state.today())}: earned {household.money(state.purse)}. "
    + "Promises: {promise_tally(state)}."
}

pub fn greeting(home: Household, today: Day) -> Text {
  tools = home.trade.tools
  rush = home.trade.rush
  opening = match home.timing(today) {
    :first_visit => "A grinder! We've not seen one since the autumn."
    :early => "You're early. We hadn't looked for you yet."
    :on_time => "Just when you said! There's something extra for that."
    :late => "You gave us your word. We'd already sent for Rook."
    :after_rival if home.would_accept(:lasting, today) =>
      return "Rook's edges don't last. Do the {tools} properly, and we'll say no more about it."
    :after_rival => return "Rook sees to our {tools} now. Try us when his edge has worn off."
  }

  complaint: Text = match home.grievance(today) {
    :blunt_in_rush => " Blunt {tools}, and in the thick of the {rush.title}!"
    :blunt => " We've been hacking away with blunt {tools}."
    :no_grievance if home.standing(today) is not :stranger and not home.has_worn_blades(today) =>
      " We've hardly used the {tools} since your last job."
    :no_grievance if rush.has(today) => " We'll pay well, what with the {rush.title}."
    :no_grievance => ""
  }

  opening + complaint
}
