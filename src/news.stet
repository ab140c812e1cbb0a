// Word on the road.
import ./calendar { Day }
import ./household { Household }
import ./trades { Trade }

pub type Tone = plain | good | bad
pub data News { day: Day, tone: Tone, text: Text }

// How many days' warning he gets of a trade's rush.
const notice = 14

pub fn of_the_morning(households: [Household], today: Day) -> List<News> {
  var items = List<News>()
  for trade in Trade.all {
    rush = trade.rush
    if today + notice == rush.first {
      text = "A fortnight to the {rush.title}, when {trade.plural} need you most."
      items.push(News { day: today, tone: :plain, text })
    } else if today == rush.first {
      text = "Now for the {rush.title}: {trade.plural} pay half as much again."
      items.push(News { day: today, tone: :good, text })
    }
  }

  for home in households {
    if home.standing(today) is :disappointed(due) and due + 1 == today {
      text = "{home.name} waited all of {calendar.short_date(due)}, and has now sent for Rook."
      items.push(News { day: today, tone: :bad, text })
    }
  }

  // These come last, since only the latest news is shown, and nothing else says who has lapsed.
  for home in households {
    if home.lapses_on(today) {
      text = "{home.name} hasn't had you in for ten weeks, and is no longer a regular."
      items.push(News { day: today, tone: :bad, text })
    }
  }

  items
}

pub fn of_a_job(home: Household, pay: household.Pence, today: Day, due: Day) -> News {
  text =
    "{home.name} paid {household.money(pay)}, and will look for you by {calendar.short_date(due)}."
  News { day: today, tone: :plain, text }
}

pub fn of_a_loss(home: Household, today: Day) -> News {
  News { day: today, tone: :bad, text: "Rook has taken over {home.name}'s {home.trade.tools}." }
}

pub fn of_a_shortcut(home: Household, neighbor: Household, today: Day) -> News {
  News {
    day: today,
    tone: :good,
    text: "{home.name} shows you a footpath to {neighbor.name}'s door!",
  }
}
