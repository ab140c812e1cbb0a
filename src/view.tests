import random
import ./blades { Job }
import ./helpers/keys { down, escape, left, page_down, page_up, right, soonest, soonest_plus, up }
import ./helpers/players
import ./helpers/screens { Player, cells_of, lines_of, player_after, screen_after }
import ./round
import ./ways

test "resting brings the next morning" {
  expect screen_after("").contains("Mon 1 Mar 1830, 8 am")
  expect screen_after("rr").contains("Wed 3 Mar 1830, 8 am")
}

test "a walk goes on by itself" {
  var player = player_after("")
  player.type_ahead(right)
  expect player.shows("8 am")
  player.wait(step_time)
  expect player.shows("10 am")
}

test "a window that's too small says so" {
  var player = Player.at(App.unsaved(Game.new(1)))
  player.resize(each((79, 24), (80, 23), (24, 2)))
  expect player.shows("Needs an 80 by 24 window") and player.shows("Ctrl-C quits")
}

test "a village that's hemmed in by roads still has its name on the map" {
  expect map_view.draw(game.with_whole_map(74)).text().contains("Oxcott")
}

test "even the fullest map names each village, nearer to its own green than to another" {
  // In countryside 1617, the first clear ground is nearer to the next village.
  state = game.with_every_footpath(u32(each(List.filled_by(200, i => i + 1) + [1617])))
  lines = lines_of(map_view.draw(state))
  for village in state.land.villages {
    y = lines.find_where(line => line.contains(village.name)) else panic("no {village.name}")
    x = lines[y].cut_text(village.name).0.char_count() / 2 + 1
    expect state.land.village_near(ways.Spot { x, y }) == village
  }
}

// In countryside 8, he does a job for Oakley, and another on the day that he promised.
fn courting_oakley() -> Text {
  to_oakley = right + escape + up + up + left
  to_oakley + "2{soonest_plus(19)}\r" + "r".repeat(20) + "\r2\r"
}

test "the footpath's one step south to Pym's door doesn't look like the lane that it leaves" {
  screen = screen_after(courting_oakley(), 8)
  expect screen.contains("Thu 25 Mar 1830, 3 pm")
  expect screen.contains("Oakley shows you a footpath to Pym's door!")
  expect screen_after(courting_oakley() + "p", 8).contains("Sat 27 Mar 1830, 9 am")

  state = player_after(courting_oakley(), 8).current.state
  cells = cells_of(map_view.draw(state))
  (x, y) = (2 * state.at.x - 8, state.at.y)
  expect cells[y + 1][x].char == 'P'
  lane = cells[y][x + 1]
  expect lane.char == '─'
    and cells[y][x + 1..x + 8].all(cell => cell.style.color == lane.style.color)
  expect cells[y][x + 1..x + 9].all(cell => not cell.style.underline and cell.char != '┄')
  expect cells[y][x].style.underline and cells[y][x].style.color != lane.style.color
  expect screen_after("?").contains("one goes south from any spot that's underlined.")
}

// Reads each step off the map without its colors. Each spot shows its step east and its step south.
fn check_footpaths(state: Game, highlighted: [ways.Spot]) {
  cells = cells_of(map_view.draw(state, highlighted))
  for spot in ways.all_spots() {
    (first, second) = (cells[spot.y][2 * spot.x], cells[spot.y][2 * spot.x + 1])
    (east, south) = (state.map.network.step(spot, :east), state.map.network.step(spot, :south))
    expect (second.char == '┄') == (east?.way is :footpath)
    expect (first.char == '┆' or first.style.underline) == (south?.way is :footpath)
  }
}

test "in any countryside, just the steps of footpath look like one" (seed: u32) {
  check_footpaths(game.with_whole_map(seed), [])
  check_footpaths(game.with_every_footpath(seed), [])
}

test "they do wherever he and Rook stand, and when a walk is highlighted" {
  var state = game.with_every_footpath(u32(each(1..=8)))
  for shortcut in copy state.land.shortcuts {
    players.go_to(edit state, state.household_at(shortcut.start()) else panic("it's a door"))
    for next in shortcut.course[1..] {
      check_footpaths(state, shortcut.course)
      direction = ways.Direction.all.first_where(each => state.at.toward(each) == next)
      expect state.walk(direction else panic("they're neighbors"))
    }
  }
}

test "a walk ends at a door, which shows the blades and what each job would pay" {
  screen = screen_after("e")
  expect screen.contains("Ellery the ") and screen.contains("at Wick")
  expect screen.contains("1 quick    2 hrs  60%") and screen.contains("2 lasting  7 hrs  100%")
}

test "the arrows move the promise by days and weeks, but not into the past" {
  expect screen_after("e2").contains("back by Mon 10 May 1830")
  expect screen_after("e2{down}{left}").contains("back by Sun 16 May 1830")
  expect screen_after("e2{soonest}").contains("back by Tue 2 Mar 1830")
}

test "nothing is done or promised until the date is confirmed" {
  expect screen_after("e2{escape}{escape}").contains("10 am")
    and screen_after("e2{escape}{escape}").contains("Purse 0d")
  expect screen_after("e2\r").contains("5 pm") and not screen_after("e2\r").contains("Purse 0d")
}

test "the calendar names whoever else is promised that day" {
  expect screen_after("e1\rf1").contains("Also promised that day: Ellery")
}

// Promises these households one day, and returns the calendar's line about them at Pym's door.
fn also_promised(ids: [game.HouseholdId]) -> Text {
  var state = game.with_whole_map(1)
  for id in ids {
    players.go_to(edit state, id)
    state.serve(:quick, 300)
  }

  players.go_to(edit state, 15)
  screen = door_view.draw(state, app.Visit { id: 15, job: :quick, due: 300 }).text()
  screen.cut_text("Also promised that day: ").1?.trim() else ""
}

test "the calendar doesn't hide a household when many are promised one day" {
  expect also_promised([0, 1, 2, 3, 4, 5]) == "Abbot, Bunce and 4 more"

  // This is as long as the line gets.
  expect also_promised(List.filled_by(12, i => game.HouseholdId(3 + i)))
    == "Dimmock, Ellery and 10 more"
}

test "whoever is promised that day is named in full, or is counted" (is_promised: [Bool; 15]) {
  ids = List.filled_by(15, id => game.HouseholdId(id)).filter(id => is_promised[id])
  homes = Game.new(1).households
  said = also_promised(ids).replace(",", "").words().map(word => "{word}")
  named = ids.count(id => said.has(homes[id].name))
  expect named + said.sum(word => word.to_int() else 0) == ids.size
}

test "the sidebar counts down to each promise, and the news tells of one that's missed" {
  promised = "e2{soonest}{right}\r"
  expect screen_after(promised).contains("E Ellery    3 Mar      2")
  expect screen_after(promised).contains("Ellery paid 1s 5d, and will look for you by 3 Mar.")
  expect screen_after(promised + "rr").contains("E Ellery    3 Mar  today")
  expect not screen_after(promised + "rr").contains("Rook")
  expect screen_after(promised + "rrr").contains("E Ellery    3 Mar  late!")
  expect screen_after(promised + "rrr")
    .contains("Ellery waited all of 3 Mar, and has now sent for Rook.")

  later = screen_after(promised + "r".repeat(20))
  expect later.contains("Rook has taken over Ellery's knives.")
    and later.contains("E Ellery   with Rook")
}

test "a rush is announced a fortnight ahead, and as it begins" {
  expect screen_after("r".repeat(42)).contains("12 Apr  A fortnight to the Whitsun weddings")
  expect screen_after("r".repeat(56)).contains("26 Apr  Now for the Whitsun weddings")
}

test "a second call turns hearsay into the household's own pace" {
  expect screen_after("e").contains("21-44 days?")
  expect screen_after("e2").contains("They might be blunt as soon as 23 Mar.")

  again = screen_after("e2\r" + "r".repeat(18) + "e")
  expect again.contains(" 30 days") and not again.contains("21-44 days?")
}

// In countryside 53, it's 6 November.
fn meeting_ives() -> Text { "r".repeat(248) + left + escape + left }

fn promising_ives() -> Text { meeting_ives() + "2" + down.repeat(7) + "\r" }

test "a forecast that reaches the year's end by hearsay is marked as a guess" {
  door = screen_after(meeting_ives(), 53)
  expect door.contains("6 Nov 1830") and door.contains("Ives the reaper")
  expect door.contains("60%   14 Jan? ") and door.contains("100%  spring? ")
  expect screen_after(meeting_ives() + "2", 53)
    .contains("At a guess, the edge will see the year out.")
  expect screen_after(promising_ives() + "\t\t", 53).contains("spring?   5 Mar")
}

test "it's no guess once he has measured every season that's left" {
  back_again = promising_ives() + "r".repeat(93) + "\r"
  door = screen_after(back_again, 53)
  expect door.contains("8 Feb 1831") and door.contains(" 93 days") and door.contains("10-21 days?")
  expect door.contains("60%   spring ") and door.contains("100%  spring ")
  expect screen_after(back_again + "2", 53).contains("The edge should see the year out.")
}

// Whether a forecast that runs from today until the date in this cell takes in a season whose pace
// has a ? at the door.
fn rests_on_hearsay(state: Game, id: game.HouseholdId, door: [Text], cell: Str) -> Bool {
  for day in state.today()..calendar.days_in_year {
    if cell.replace("?", "") == calendar.short_date(day) { break }
    row = if state.households[id].trade.rush.has(day) { 12 } else { 11 }
    if door[row].contains("?") { return true }
  }

  false
}

fn cell_at(line: Str, column: Size) -> Text {
  line.char_list()[column..column + 8].map(char => "{char}").join("").trim()
}

fn check_guesses_at_door(state: Game, id: game.HouseholdId) {
  door = lines_of(door_view.draw(state, app.Visit { id, job: :quick }))
  for job in Job.all.filter(job => state.households[id].would_accept(job, state.today())) {
    until = cell_at(door[15 + Int(job)], 27)
    is_guess = rests_on_hearsay(state, id, door, until)
    expect until.ends_with("?") == is_guess
    for days_off in [2, 100] {
      visit = app.Visit { id, job, due: state.today() + days_off }
      outlook = lines_of(door_view.draw(state, visit))[15]
      expect (outlook.contains("At a guess") or outlook.contains("might")) == is_guess
    }
  }

  var page = paint.blank(80, 24)
  pages_view.draw_households(edit page, state)
  row = lines_of(page).first_where(line => line.contains(state.households[id].name)) else ""
  blunt_by = cell_at(row, 62)
  if blunt_by != "" {
    expect blunt_by.ends_with("?") == rests_on_hearsay(state, id, door, blunt_by)
  }
}

test "all year, a forecast is shown as a guess just if one of its days goes by hearsay" {
  seed = u32(each(1..=20))
  var state = game.with_whole_map(seed), rng = random.new(seed)
  loop {
    id = game.HouseholdId(rng.below(game.household_count))
    players.go_to(edit state, id)
    if state.is_over() { break }
    check_guesses_at_door(state, id)
    if state.households[id].would_accept(:lasting, state.today()) {
      state.serve(:lasting, state.today() + 300)
    }

    if not state.is_over() { check_guesses_at_door(state, id) }
  }
}

test "knocking again and again in one day doesn't make a regular" {
  job_and_promise_for_tomorrow = "1{soonest}\r"
  screen = screen_after("e" + (job_and_promise_for_tomorrow + "\r").repeat(3))
  expect screen.contains("Mon 1 Mar 1830, 4 pm") and screen.contains("Regulars 0 of 10")
  expect screen.contains("Ellery the butcher") and not screen.contains("♥♥♥♡")
  expect screen.contains("hardly used the knives") and not screen_after("e").contains("hardly")
}

test "Space walks the round, and s skips a stop" {
  two_customers = "e2\rf2\r"
  expect screen_after(" ").contains("Your round is empty")
  expect screen_after(two_customers).contains("Next: Ellery, 3 Mar")
  expect screen_after(two_customers + " ").contains("Ellery the butcher")
  expect screen_after(two_customers + "s ").contains("Finch the butcher")
}

test "for an old customer, the calendar starts the day after the round would be back" {
  screen = screen_after("e2\rf2\r 2")
  expect screen.contains("is back here on 5 Mar") and screen.contains("back by Sat 6 Mar 1830")
}

test "the calendar says so if the round's next stop is this door again" {
  screen = screen_after("e2\rf2\r\te{escape} 2")
  expect screen.contains("This door is the next stop on your round too.")
}

test "the sidebar marks a promise that the round might break" {
  expect screen_after("e2{soonest}\rf2\r").contains("E Ellery    2 Mar  late!")
  expect screen_after("e1{soonest}\rf2\rs").contains("E Ellery    2 Mar  today!")
  expect not screen_after("e1{soonest}\rf2\r").contains("today!")
}

test "the round's page gives each arrival, the days to spare and the length of a lap" {
  screen = screen_after("e2\rf1\r\t")
  expect screen.contains("E Ellery  L   2 Mar    69")
    and screen.contains("F Finch   Q   4 Mar    68")
  expect screen.contains("Once around: 2 days")
}

test "the notebook can be opened in the middle of a visit" {
  expect screen_after("e2{right}\t{escape}").contains("back by Tue 11 May 1830")
}

test "the households' page shows what he has learned, and no more" {
  screen = screen_after("e2\r\t\t")
  expect screen.contains(
    "E Ellery  butcher  ♥♥♡♡♡  21-44?    8 Nov-24 Dec    10-22?   23 Mar?   10 May"
  )
  expect screen.contains("F Finch   butcher  not met") and not screen.contains("Abbot")
}

test "the promises' page gives each exact date, and what came of it" {
  soon = "{soonest}\r"
  keys = "e2\r" + "e1" + soon + "rre1" + soon + "f2" + page_down.repeat(13) + "\r" + "r".repeat(30)
  screen = screen_after(keys + "\t\t\t")
  expect screen.contains("1   1 Mar  Ellery    Mon 10 May 1830    kept on 1 Mar")
  expect screen.contains("2   1 Mar  Ellery    Wed 3 Mar 1830     came late on 4 Mar")
  expect screen.contains("3   4 Mar  Ellery    Fri 5 Mar 1830     lost to Rook on ")
  expect screen.contains("4   4 Mar  Finch     Fri 4 Mar 1831     still waiting")
  expect screen.contains("1 kept, 2 broken, 1 open")
}

test "the oldest of many promises can be scrolled to" {
  keys = "e1\r".repeat(30) + "\t\t\t"
  first = "  1   1 Mar  Ellery    Mon 10 May 1830"
  expect screen_after(keys).contains("↓ 13 more") and not screen_after(keys).contains(first)
  expect screen_after(keys + page_down.repeat(5)).contains(first)
}

test "the year ends with a verdict, and the notebook can still be read" {
  year = "e2\r" + "r".repeat(365)
  expect not screen_after("r".repeat(364)).contains("Rook's country")
  expect screen_after(year + "e").contains("Rook's country")
  expect screen_after(year).contains("0 kept, 1 broken, 0 open")
  expect screen_after(year + "\t\t\t").contains("Mon 10 May 1830    lost to Rook")
}

test "help and the question about quitting go back to where he was" {
  expect screen_after("e2?").contains("Late costs")
    and screen_after("e2q").contains("Give up the round?")
  expect screen_after("e2" + each("?\r", "qn", "q\r")) == screen_after("e2")
}

type Keys = List<u8> where it.size <= 80

test "no keys make the screen fail, or end the game unasked" (seed: u8, choices: Keys) {
  var current = App.unsaved(Game.new(seed))
  keys: List<tui.Key> = [
    :enter,
    :enter,
    :enter,
    :escape,
    :tab,
    :up,
    :down,
    :left,
    :right,
    :page_up,
    :page_down,
    :delete,
  ]
  all_keys = keys + " srux12?qabcdefghé".char_list().map(char => tui.Key.char(char))
  current.press(:enter)
  for choice in choices {
    current.press(all_keys[choice % all_keys.size])
    expect draw(current).text().contains("Purse") and not current.has_quit
  }
}

test "the sidebar marks the households that are in their rush" {
  expect not screen_after("r".repeat(251)).contains("▲")
  expect screen_after("r".repeat(252)).contains("E Ellery ▲ a butcher")
}

// The round is Ellery (quick), who is promised this day of March, and then Finch (lasting), who is
// promised the 23rd. These keys end at Finch's door, at 1 pm on the 2nd.
fn promising_ellery(date: Int) -> Text { "e1{soonest_plus(date - 2)}\r" + "f2{soonest_plus(20)}\r" }

// Walks back to Ellery's door, and rests there until this day of March.
fn waiting_until(date: Int) -> Text { "e{escape}" + "r".repeat(date - 2) }

test "the timetable allows for the lasting job that Rook's customer insists on" {
  keys = promising_ellery(2) + waiting_until(23)
  expect screen_after(keys + " \r\r ").contains("Wed 24 Mar 1830, 9 am")
    and screen_after(keys + " \r\r ").contains("Finch the butcher")

  page = screen_after(keys + "\t")
  expect page.contains("E Ellery  Q  23 Mar  Rook") and page.contains("Once around: 2 days")
  expect page.contains("F Finch   L  24 Mar    -1")
  expect screen_after(keys).contains("F Finch    23 Mar  today!")
}

test "a day sooner, the lasting job still leaves him on time" {
  keys = promising_ellery(2) + waiting_until(22)
  expect screen_after(keys + "\t").contains("F Finch   L  23 Mar     0")
  expect screen_after(keys).contains("F Finch    23 Mar      1\n")
}

test "a household that has sent for Rook is allowed a lasting job, and may take a quick one" {
  keys = promising_ellery(2) + waiting_until(3)
  expect screen_after(keys + "\t").contains("F Finch   L   4 Mar    19")
  expect screen_after(keys + " \r\r ").contains("Wed 3 Mar 1830, 2 pm")
    and screen_after(keys + " \r\r ").contains("Finch the butcher")
}

test "a stop that's reached on its promised day counts the planned job" {
  page = screen_after(promising_ellery(23) + waiting_until(23) + "\t")
  expect page.contains("E Ellery  Q  23 Mar     0") and page.contains("F Finch   L  23 Mar     0")
}

test "a promise that will run out on the way there is allowed a lasting job" {
  keys = promising_ellery(2) + "\r1\r"
  expect screen_after(keys).contains("Tue 2 Mar 1830, 3 pm")
  page = screen_after(keys + "\t")
  expect page.contains("E Ellery  Q   3 Mar") and page.contains("F Finch   L   4 Mar")
}

test "the calendar allows for Rook's customers too" {
  screen = screen_after(promising_ellery(2) + waiting_until(23) + "f1")
  expect screen.contains("is back here on 25 Mar") and screen.contains("back by Fri 26 Mar 1830")
}

test "only a household's first stop is allowed a longer job than was planned" {
  page = screen_after(promising_ellery(2) + waiting_until(23) + "\t{down}e1f")
  for row, stop in ["Ellery  Q  23", "Finch   L  24", "Ellery  Q  25", "Finch   L  25"] {
    expect page.lines()[2 + row].contains("{stop} Mar")
  }
}

// Lasting jobs for Ellery on 1 and 8 March, each with a promise for a week later. These keys end on
// the calendar of a third, at 8 am on the 15th.
fn courting_ellery() -> Text { "e2" + (soonest_plus(6) + "\rrrrrrrr\r2").repeat(2) }

// The third job's promise is for 15 March 1831.
fn ellery_courted() -> Text { courting_ellery() + soonest_plus(364) + "\r" }

test "a household that he has left for over 70 days isn't a regular, though its promise stands" {
  expect screen_after(ellery_courted() + "r".repeat(70)).lines()[0].contains("24 May")
  expect screen_after(ellery_courted() + "r".repeat(70)).contains("Regulars 1 of 10")

  lapsed = screen_after(ellery_courted() + "r".repeat(71))
  expect lapsed.contains("Regulars 0 of 10") and lapsed.contains("E Ellery   15 Mar    294")

  ending = screen_after(ellery_courted() + "r".repeat(351))
  expect ending.contains("Regulars 0 of 10") and ending.contains(" 0, of the 10 that a shop needs")
  expect ending.contains("2 kept, 0 broken, 1 open") and ending.contains("0d, and 0 customers")
}

test "a knock doesn't make a lapsed household a regular again, but a job does" {
  knocking = ellery_courted() + "r".repeat(71) + "\r"
  expect screen_after(knocking).lines()[2].contains("♥♥♥♥♡")
  expect screen_after(knocking + escape).contains("Regulars 0 of 10")

  served = screen_after(knocking + "2" + soonest_plus(34) + "\r\r")
  expect served.contains("Ellery paid 3s 3d, and will look for you by 29 Jun.")
  expect served.lines()[2].contains("♥♥♥♡♡") and served.contains("Regulars 1 of 10")
}

test "a regular's 70 days count from the day that the job began, even if it ran overnight" {
  keys = ellery_courted() + "\r2" + soonest_plus(363) + "\r"
  for (nights, date, count) in [(0, "16 Mar", 1), (69, "24 May", 1), (70, "25 May", 0)] {
    screen = screen_after(keys + "r".repeat(nights))
    expect screen.lines()[0].contains(date) and screen.contains("Regulars {count} of 10")
  }
}

// Rests at Ellery's door until this day of December, does a lasting job and promises a week later.
// These keys end on the calendar of a second job that day, with 1 April chosen.
fn courting_ellery_in_december(date: Int) -> Text {
  "e{escape}{"r".repeat(274 + date)}\r2{soonest_plus(6)}\rrrrrrrr\r2{soonest_plus(114 - date)}"
}

test "a job on 21 December makes a regular at the year's end, and one on the 20th doesn't" {
  (date, count) = each((14, 1), (13, 0))
  keys = courting_ellery_in_december(date)
  expect screen_after(keys).contains("back by Fri 1 Apr 1831")

  ending = screen_after(keys + "\r" + "r".repeat(71))
  expect ending.contains("Regulars {count} of 10") and ending.contains(" {count}, of the 10 that")
}

test "the news tells once of a regular that lapses, on that morning" {
  news = "25 May  Ellery hasn't had you in for ten weeks, and is no longer a regular."
  expect not screen_after(ellery_courted() + "r".repeat(70)).contains("no longer a regular")
  expect screen_after(ellery_courted() + "r".repeat(71)).contains(news)
  expect screen_after(ellery_courted() + "r".repeat(73)).count("no longer a regular") == 1

  // This walk to Finch and back, and to Finch again, runs overnight.
  expect screen_after(ellery_courted() + "r".repeat(70) + "f{escape}e{escape}f").contains(news)
}

test "if the promise runs out on that same morning, the news tells only of that" {
  screen = screen_after(courting_ellery() + soonest_plus(69) + "\r" + "r".repeat(71))
  expect screen.contains("Ellery waited all of 24 May") and not screen.contains("no longer")
}

test "the calendar warns if a regular would lapse by the chosen day" {
  in_time = screen_after(courting_ellery() + soonest_plus(69))
  expect in_time.contains("back by Mon 24 May") and not in_time.contains("a regular")

  too_late = screen_after(courting_ellery() + soonest_plus(70))
  expect too_late.contains("back by Tue 25 May")
  expect too_late.contains("They'll be a regular only until 24 May.")
}

test "that warning goes by the hearts that the job will leave" {
  expect not screen_after("e2" + soonest_plus(each(0, 69, 70, 364))).contains("a regular")

  second_job = screen_after("e2" + soonest_plus(6) + "\rrrrrrrr\r2" + soonest_plus(70))
  expect second_job.contains("♥♥♡♡♡") and second_job.contains("a regular only until 17 May.")
}

test "the calendar doesn't warn of a lapse that's after the year's end" {
  expect not screen_after(courting_ellery_in_december(14)).contains("a regular")
  expect screen_after(courting_ellery_in_december(13)).contains("a regular only until 28 Feb.")
}

test "the welcome and the help say how long a regular lasts" {
  expect Player.at(App.unsaved(Game.new(1))).shows("last 70 days")
  expect screen_after("?").contains("last 70 days") and screen_after("?").contains("Footpaths")
}

test "a new customer's calendar starts 70 days ahead, and its next one 28" {
  expect screen_after("e2").contains("back by Mon 10 May 1830")
  expect screen_after("e2").contains("in 70 days")
  expect screen_after("e2\r\r2").contains("back by Mon 29 Mar 1830")
}

test "a new customer's calendar starts the day after the round is back, if that's later" {
  long_round = "e2\r\t" + "e".repeat(99)
  expect screen_after(long_round).contains("Once around: 70 days")

  screen = screen_after(long_round + "{escape}f2")
  expect screen.contains("is back here on 12 May") and screen.contains("back by Thu 13 May 1830")
}

test "if the round takes over a year, the calendar starts on the last day that he may promise" {
  var state = Game.new(1)
  for _ in 0..530 { state.circuit.insert(0, round.Stop { id: 4, job: :lasting }) }

  var player = Player.new(state)
  player.type_keys("f2")
  expect player.shows("in 365 days")
}

test "keys do nothing while the window is too small, and work again once it isn't" {
  var player = player_after("e2")
  before = player.screen
  expect before.contains("1 Mar 1830, 10 am") and before.contains("Purse 0d")

  player.resize(each((80, 23), (79, 24)))
  player.type_keys("\rr\t")
  player.resize((80, 24))
  expect player.screen == before

  player.type_keys("\r")
  expect player.shows("will look for you by 10 May")
}

// A window is often just on either side of 80 by 24.
const widths = [1, 30, 79, 80, 81, 200]
const heights = [1, 10, 23, 24, 25, 60]
type SizeChoice = Int where 0 <= it < 6

type Happening = resize(SizeChoice, SizeChoice) | key(u8) | wait
type Happenings = List<Happening> where it.size <= 40

test "the game goes just as it would in a large window, with only the keys that he could see" (
  opening: u8,
  happenings: Happenings,
) {
  openings = ["", "\r", "\r{up}", "\re", "\re2", "\re2\r\t", "\r?", "\rq"]
  keys = "\r\t{escape} srux12?qyef".char_list().map(char => "{char}") + [up, right, page_down]
  var player = Player.at(App.unsaved(Game.new(1))), twin = Player.at(App.unsaved(Game.new(1)))
  var can_see = true
  player.type_ahead(openings[opening % openings.size])
  twin.type_ahead(openings[opening % openings.size])
  expect player.screen == twin.screen

  for happening in happenings {
    match happening {
      :resize(across, high) => {
        player.resize((widths[across], heights[high]))
        can_see = widths[across] >= 80 and heights[high] >= 24
      }
      :key(choice) => {
        player.type_ahead(keys[choice % keys.size])
        if can_see { twin.type_ahead(keys[choice % keys.size]) }
      }
      :wait => {
        player.wait(step_time)
        twin.wait(step_time)
      }
    }

    expect player.shows("Purse") == can_see
    expect player.current == twin.current and player.has_quit() == twin.has_quit()
    if twin.has_quit() { return }
  }
}

test "Ctrl-Z is left for term_ui to suspend the game, unless the window is too small" {
  var current = App.unsaved(Game.new(1))
  expect not take_event(edit current, :key(:char('z'), :ctrl), 80, 24)
  expect take_event(edit current, :key(:char('z'), :ctrl), 79, 24)
}

test "a promise that has a ! can still be kept, so the help says only that it might be missed" {
  // Ellery has sent for Rook, and is allowed a lasting job. Finch is promised today, the 3rd.
  keys = "e1{soonest}\r" + "f2{soonest}\r" + waiting_until(3)
  expect screen_after(keys).contains("F Finch     3 Mar  today!")
  expect screen_after(keys + " \r\r \r\r\t\t\t").contains("Finch     Wed 3 Mar 1830     kept")
  expect screen_after("?").contains("A ! beside a promise means that the round might miss it.")
}

test "after a failed save, every screen says so, and still has the date and the purse" {
  var current = App.first_year(1)
  current.note_save(Moment.epoch(), has_worked: false)
  var player = Player.at(current)
  keys = each("", "\r", "\r2", "\t", "\t\t", "\t\t\t", "?", "q", "a", "f", "r".repeat(365))
  player.type_ahead("\re2\r" + keys)
  bar = player.screen.lines()[0]
  expect bar.contains("Not saved") and bar.contains(" 1 Mar 183") and bar.contains("Purse 1s 5d")

  player.resize((24, 2))
  expect player.shows("Not saved")
}

test "a year that isn't saved has no record at its ending" {
  ending = screen_after("r".repeat(365))
  expect ending.contains("number 1") and not ending.contains("Finished")
}

test "the map's line of keys and the help have u, and aren't cut short" {
  expect screen_after("").lines()[23].trim()
    == "←↑↓→ a-p walk Space next stop s skip r rest u undo Tab notebook ? help q quit"
  expect screen_after("\t").lines()[23].trim().ends_with("Tab page  Esc close")

  help = screen_after("?")
  expect help.contains("u takes back just your last walk or rest, until you do a job.")
  expect help.contains("An arrow follows a way") and help.contains("will show you at ♥♥♥.")
}
