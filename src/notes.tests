import ./blades { Blades }
import ./trades { Work }

// A tailor who takes 2% a day off his shears, and 10% in his rush, from day 56 through day 90.
fn tailor() -> Household {
  tasks = List.filled_by(days_in_year, day => u8(if 56 <= day <= 90 { 10 } else { 2 }))
  Household.new("Pym", :tailor, Blades.new(Work { tasks, wear_per_task: 100 }, 5_000))
}

fn note_after_calls(days: [Day]) -> Note {
  var note = Note.new(tailor(), days[0])
  for day in days { note.update(tailor(), day) }
  note
}

test "at first there's only hearsay, and the forecast assumes a heavy hand" {
  note = note_after_calls([0, 6])
  expect note.pace(false) == :hearsay(113, 229)
  expect note.forecast(10_000, 6) == Forecast { blunt_on: 50, is_guess: true }
}

test "a week's work gives the household's own pace" {
  note = note_after_calls([0, 3, 7])
  expect note.pace(false) == :measured(200) and note.edge_seen == 3_600
  expect note.forecast(note.edge_seen, note.seen_on) == Forecast { blunt_on: 25, is_guess: false }
}

test "the rush has to be learned by itself" {
  before = note_after_calls([0, 50])
  expect before.pace(true) is :hearsay(_, _) and before.forecast(10_000, 50).is_guess

  during = note_after_calls([0, 63])
  expect during.pace(false) == :measured(200) and during.pace(true) == :measured(1_000)
  expect during.forecast(10_000, 86) == Forecast { blunt_on: 116, is_guess: false }
}

test "there's no date for blades that will see the year out" {
  note = note_after_calls([0, 7])
  expect note.forecast(10_000, 315) == Forecast { blunt_on: none, is_guess: false }
  expect note.forecast(10_000, 314).blunt_on == 364
  expect note.forecast(0, 20).blunt_on == 20
}
