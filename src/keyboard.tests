// Tests that play as a person does. Once the game is set up, they only type keys and read the
// screen, so they share no rule, date or sum with the program.
import extra/term_ui as ui
import ./app { App }
import ./blades { Job }
import ./game { Game }
import ./players
import ./sidebar
import ./view

const escape = "\x1b"
const left = "\x1b[D"
const right = "\x1b[C"

data Player { current: App, session: ui.Session, screen: Text = "" }

fn Player.new(take state: Game) -> Player {
  var player = Player { current: app.resuming(state), session: ui.Session.new((80, 24)) }
  player.type_keys("")
  player
}

// Types the keys, waits for any walk to end, and looks at the screen.
fn Player.type_keys(edit self, keys: Str) {
  @session.send_keys(keys, uses_alt: false)
  @screen = view.screen_of(edit @current, edit @session)
  if @current.walk is none { return }

  while @current.walk is not none { @current.take_step() }
  @screen = view.screen_of(edit @current, edit @session)
}

// Returns the words that follow this phrase on its line, if it's on the screen.
fn Player.words_after(self, phrase: Str) -> List<Str>? {
  (try @screen.cut_text(phrase).1).cut('\n').0.words().list()
}

// The words on each row of the list at the right, down to the first blank one.
fn Player.list_rows(self) -> List<List<Text>> {
  var rows = List<List<Text>>()
  for line in @screen.lines()[2..18] {
    var text = ""
    for column, char in line.char_list() {
      if column >= sidebar.left {
        text.push_char(if char == '▲' { ' ' } else { char })
      }
    }

    if text.is_blank() { break }
    rows.push(text.words().map(word => "{word}"))
  }

  rows
}

const months: [Str; 12] = [
  "Mar", "Apr", "May", "Jun", "Jul", "Aug", "Sep", "Oct", "Nov", "Dec", "Jan", "Feb",
]

const month_lengths = [31, 30, 31, 30, 31, 31, 30, 31, 30, 31, 31, 28]

// Counts the days since the last 1 March.
fn day_of_year(number: Str, month: Str) -> Int {
  earlier = months.find(month.first_bytes(3)) else panic("{month} isn't a month")
  month_lengths[..earlier].sum() + (number.to_int() else panic("{number} isn't a day")) - 1
}

// Reads a date such as "Mon 1 Mar 1830", as the days since that one.
fn full_date(words: [Str]) -> Int {
  year = words[3].first_bytes(4).to_int() else panic("{words[3]} isn't a year")
  marches = year - 1830 - if words[2] is "Jan" | "Feb" { 1 } else { 0 }
  365 * marches + day_of_year(words[1], words[2])
}

fn Player.today(self) -> Int { full_date(@screen.words().list()) }

// Reads a date such as "3 May", as the next one.
fn Player.next_date(self, number: Str, month: Str) -> Int {
  @today() + (day_of_year(number, month) - @today()).floor_mod(365)
}

fn Player.chosen_day(self) -> Int {
  full_date(@words_after("I'll be back by") else panic("the calendar isn't open"))
}

data ListedStop { name: Text, job: Text, day: Int }

fn Player.read_round(edit self) -> List<ListedStop> {
  @type_keys("\t")
  stops = @list_rows().map(row => ListedStop {
    name: row[1],
    job: if row[2] == "Q" { "quick" } else { "lasting" },
    day: @next_date(row[3], row[4]),
  })

  @type_keys(escape)
  stops
}

// Follows the round by Space and Enter, and reads the notebook again before each stop. He has to be
// in time for every date that the page, the sidebar or the calendar has given. With no
// `days_to_spare` he takes the calendar's own date, unless the round wouldn't be back by then.
fn Player.check_following_the_round(edit self, laps: Size, days_to_spare: Size?) {
  count = @read_round().size
  var deadlines = List.filled((laps + 1) * count, 999)
  for turn in 0..laps * count {
    stops = @read_round()
    for ahead, stop in stops {
      deadlines[turn + ahead] = min(deadlines[turn + ahead], stop.day)
    }

    next = @words_after("Next:") else panic("the sidebar names the next stop")
    expect next[0] == "{stops[0].name}," and @next_date(next[1], next[2]) == stops[0].day

    // A promise that has no "!" beside it will be kept.
    for row in @list_rows() {
      [_, name, number, month, days_left] = row else continue
      if days_left.contains("!") { continue }
      ahead = stops.find_where(stop => stop.name == name) else panic("{name} needs a !")
      deadlines[turn + ahead] = min(deadlines[turn + ahead], @next_date(number, month))
    }

    @type_keys(" ")
    expect @today() <= deadlines[turn]
    if @today() == 365 { return }
    expect @screen.contains(" {stops[0].name} the ")

    back = @make_call(stops[0].job, days_to_spare) else continue
    ahead = 1 + (stops[1..].find_where(stop => stop.name == stops[0].name) else count - 1)
    deadlines[turn + ahead] = min(deadlines[turn + ahead], back)
    if @today() == 365 { return }
  }
}

// Does the job that the door offers, or skips the stop if it wants none. Returns the day on which
// the calendar said that the round would be back, if it gave one.
fn Player.make_call(edit self, planned: Str, days_to_spare: Size?) -> Int? {
  offered = @words_after("▶") else panic("he isn't at a door")
  expect offered[1] == planned or @screen.contains("1 quick    2 hrs  not wanted")

  is_unwanted = @screen.contains("2 lasting  7 hrs  not wanted")
  @type_keys("\r")
  expect @screen.contains("They don't want that.") == is_unwanted
  if is_unwanted {
    @type_keys(escape + "s")
    return none
  }

  back = @words_after("is back here on").map(words => @next_date(words[0], words[1]))
  if back is some(day) {
    wanted = if days_to_spare is some(spare) { day + spare } else { max(day, @chosen_day()) }
    shift = wanted - @chosen_day()
    @type_keys(if shift < 0 { left.repeat(-shift) } else { right.repeat(shift) })
    expect @chosen_day() >= day
  }

  @type_keys("\r")
  back
}

type DaysToSpare = Int where 0 <= it <= 2

test "by Space and Enter, he's never later on any round than the screen said" (
  seed: u8,
  plan: game.Plan,
  rest: game.Days,
  days_to_spare: DaysToSpare?,
) {
  var player = Player.new(game.game_with(seed, plan, rest))
  player.check_following_the_round(2, days_to_spare)
}

type Customers = Int where 3 <= it <= 10

// His map is still growing, so he may see a better way in the middle of a walk.
test "nor is a newcomer, in a countryside that he has half explored" (
  seed: u32,
  customers: Customers,
  job: Job,
  absence: game.Days,
  days_to_spare: DaysToSpare?,
) {
  var state = Game.new(seed)
  players.explore(edit state, 2 + absence, job, customers)
  var player = Player.new(state)
  player.check_following_the_round(2, days_to_spare)
}
