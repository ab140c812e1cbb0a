// Tests that play as a person does. Once the game is set up, they only type keys and read the
// screen, so they share no rule, date or sum with the program.
import random
import ./blades { Job }
import ./game { Game }
import ./helpers/keys { delete, down, escape, left, page_down, page_up, right, up }
import ./helpers/players
import ./helpers/screens { Player }
import ./helpers/setups
import ./sidebar

// Returns the words that follow this phrase on its line, if it's on the screen.
fn Player.words_after(self, phrase: Str) -> List<Str>? {
  (try @screen.cut_text(phrase).1).cut('\n').0.words().list()
}

// The words on each row of the list at the right, down to the first blank one.
fn Player.list_rows(self) -> List<List<Text>> {
  var rows = List<List<Text>>()
  for line in @screen.lines()[2..18] {
    var text = ""
    for column, char in line.char_list() {
      if column >= sidebar.left {
        text.push_char(if char == '▲' { ' ' } else { char })
      }
    }

    if text.is_blank() { break }
    rows.push(text.words().map(word => "{word}"))
  }

  rows
}

const months: [Str; 12] = [
  "Mar", "Apr", "May", "Jun", "Jul", "Aug", "Sep", "Oct", "Nov", "Dec", "Jan", "Feb",
]

const month_lengths = [31, 30, 31, 30, 31, 31, 30, 31, 30, 31, 31, 28]

// Counts the days since the last 1 March.
fn day_of_year(number: Str, month: Str) -> Int {
  earlier = months.find(month.first_bytes(3)) else panic("{month} isn't a month")
  month_lengths[..earlier].sum() + (number.to_int() else panic("{number} isn't a day")) - 1
}

// Reads a date such as "Mon 1 Mar 1830", as the days since that one.
fn full_date(words: [Str]) -> Int {
  year = words[3].first_bytes(4).to_int() else panic("{words[3]} isn't a year")
  marches = year - 1830 - if words[2] is "Jan" | "Feb" { 1 } else { 0 }
  365 * marches + day_of_year(words[1], words[2])
}

fn Player.today(self) -> Int { full_date(@screen.words().list()) }

// Reads a date such as "3 May", as the next one.
fn Player.next_date(self, number: Str, month: Str) -> Int {
  @today() + (day_of_year(number, month) - @today()).floor_mod(365)
}

fn Player.chosen_day(self) -> Int {
  full_date(@words_after("I'll be back by") else panic("the calendar isn't open"))
}

// The day on which the calendar says that the round is back, if it gives one.
fn Player.day_back(self) -> Int? {
  @words_after("is back here on").map(words => @next_date(words[0], words[1]))
}

data ListedStop { name: Text, job: Text, day: Int }

fn Player.read_round(edit self) -> List<ListedStop> {
  @type_keys("\t")
  stops = @list_rows().map(row => ListedStop {
    name: row[1],
    job: if row[2] == "Q" { "quick" } else { "lasting" },
    day: @next_date(row[3], row[4]),
  })

  @type_keys(escape)
  stops
}

// Follows the round by Space and Enter, and reads the notebook again before each stop. He has to be
// in time for every date that the page, the sidebar or the calendar has given. With no
// `days_to_spare` he takes the calendar's own date.
fn Player.check_following_the_round(edit self, laps: Size, days_to_spare: Size?) {
  count = @read_round().size
  var deadlines = List.filled((laps + 1) * count, 999)
  for turn in 0..laps * count {
    stops = @read_round()
    for ahead, stop in stops {
      deadlines[turn + ahead] = min(deadlines[turn + ahead], stop.day)
    }

    next = @words_after("Next:") else panic("the sidebar names the next stop")
    expect next[0] == "{stops[0].name}," and @next_date(next[1], next[2]) == stops[0].day

    // A promise that has no "!" beside it will be kept.
    for row in @list_rows() {
      [_, name, number, month, days_left] = row else continue
      if days_left.contains("!") { continue }
      ahead = stops.find_where(stop => stop.name == name) else panic("{name} needs a !")
      deadlines[turn + ahead] = min(deadlines[turn + ahead], @next_date(number, month))
    }

    @type_keys(" ")
    expect @today() <= deadlines[turn]
    if @today() == 365 { return }
    expect @screen.contains(" {stops[0].name} the ")

    back = @make_call(stops[0].job, days_to_spare) else continue
    ahead = 1 + (stops[1..].find_where(stop => stop.name == stops[0].name) else count - 1)
    deadlines[turn + ahead] = min(deadlines[turn + ahead], back)
    if @today() == 365 { return }
  }
}

// Does the job that the door offers, or skips the stop if it wants none. Returns the day on which
// the calendar said that the round would be back, if it gave one.
fn Player.make_call(edit self, planned: Str, days_to_spare: Size?) -> Int? {
  offered = @words_after("▶") else panic("he isn't at a door")
  expect offered[1] == planned or @screen.contains("1 quick    2 hrs  not wanted")

  is_unwanted = @screen.contains("2 lasting  7 hrs  not wanted")
  @type_keys("\r")
  expect @screen.contains("They don't want that.") == is_unwanted
  if is_unwanted {
    @type_keys(escape + "s")
    return none
  }

  @promise(days_to_spare)
}

// Picks a day on the open calendar, and returns the one on which it said the round would be back.
fn Player.promise(edit self, days_to_spare: Size?) -> Int? {
  back = @day_back()
  if back is some(day) {
    expect @chosen_day() >= day
    wanted = if days_to_spare is some(spare) { day + spare } else { @chosen_day() }
    shift = wanted - @chosen_day()
    @type_keys(if shift < 0 { left.repeat(-shift) } else { right.repeat(shift) })
    expect @chosen_day() >= day
  }

  @type_keys("\r")
  back
}

type DaysToSpare = Int where 0 <= it <= 2

test "by Space and Enter, he's never later on any round than the screen said" (
  seed: u8,
  plan: setups.Plan,
  rest: setups.Days,
  days_to_spare: DaysToSpare?,
) {
  var player = Player.new(setups.game_with(seed, plan, rest))
  player.check_following_the_round(2, days_to_spare)
}

type Customers = Int where 3 <= it <= 10

// His map is still growing, so he may see a better way in the middle of a walk.
test "nor is a newcomer, in a countryside that he has half explored" (
  seed: u32,
  customers: Customers,
  job: Job,
  absence: setups.Days,
  days_to_spare: DaysToSpare?,
) {
  var state = Game.new(seed)
  players.explore(edit state, 2 + absence, job, customers)
  var player = Player.new(state)
  player.check_following_the_round(2, days_to_spare)
}

// A plan never has the last of these, so that one is always a new customer.
type Caller = Int where 0 <= it <= 4

test "what the calendar says of the round comes true, even out of turn or for a new customer" (
  seed: u8,
  plan: setups.Plan,
  rest: setups.Days,
  drops_a_stop: Bool,
  id: Caller,
  job: Job,
) {
  var player = Player.new(setups.game_with(seed, plan, rest))
  if drops_a_stop { player.type_keys("\tx" + escape) }
  player.type_keys("abcde"[id..id + 1])
  name = player.host()
  player.type_keys(if job is :quick { "1" } else { "2" })
  if player.screen.contains("They don't want that.") { return }

  says_never = player.screen.contains("doesn't bring you back")
  says_next = player.screen.contains("is the next stop")
  back = player.promise(0)

  // A single stop isn't a round yet.
  stops = player.read_round()
  ahead = if stops.size > 1 { stops.find_where(stop => stop.name == name) } else { none }
  expect says_never == (ahead is none) and says_next == (ahead == 0)

  count = ahead else return
  for stop in stops[..count] {
    player.type_keys(" ")
    _ = player.make_call(stop.job, 0)
  }

  player.type_keys(" ")
  expect player.host() == name and (says_next or (back is some(day) and player.today() <= day))
}

// A hundred more stops make a round 70 days longer.
type Tens = Int where 0 <= it <= 15

test "at any door, on a short round or a long one, the calendar starts on the right day" (
  seed: u8,
  plan: setups.Plan,
  more_stops: Tens,
  id: Caller,
) {
  var player = Player.new(setups.game_with(seed, plan, 0))
  player.type_keys("\t" + "a".repeat(10 * more_stops) + escape + "abcde"[id..id + 1])
  is_new = player.screen.contains("A grinder!")
  player.type_keys("\r")
  if player.screen.contains("They don't want that.") { return }

  after_round = player.day_back().map(day => day + 1) else (player.today() + 28)
  expect player.chosen_day() == max(after_round, if is_new { player.today() + 70 } else { 0 })
}

// Reads one part of a sum such as "£2 5s 3d". Any other word is worth nothing.
fn pence_in(word: Str) -> Int {
  if word.strip_prefix("£") is some(pounds) { return 240 * (pounds.to_int() else 0) }
  if word.strip_suffix("s") is some(shillings) { return 12 * (shillings.to_int() else 0) }
  word.strip_suffix("d")?.to_int() else 0
}

fn Player.purse(self) -> Int {
  words = @words_after("Purse") else panic("the header is missing")
  words[..words.size - 2].sum(word => pence_in(word))  // It ends with "of £18".
}

// The pay that the door shows beside the job that this key would choose.
fn Player.pay_offered(self, key: Str) -> Int? {
  line = try match key {
    "1" => @words_after("1 quick ")
    "2" => @words_after("2 lasting ")
    "\r" => @words_after("▶")
    else => none
  }

  line.sum(word => pence_in(word))
}

// The player's own note of a promise, from what he saw on the screen as he made it.
data Memo { name: Text, made: Int, due: Int, came_back: Int? = none }

// Every promise that's still good is listed with its date, and so isn't Rook's.
fn Player.check_sidebar(self, memos: [Memo]) {
  rows = @list_rows()
  for memo in memos.filter(each => each.came_back is none and @today() <= each.due) {
    row = rows.first_where(each => each[1] == memo.name) else panic("{memo.name} isn't listed")
    days_left = row[4].trim_suffix("!")
    expect day_of_year(row[2], row[3]) == memo.due % 365
    expect days_left == if memo.due == @today() { "today" } else { "{memo.due - @today()}" }
  }
}

// Scrolls through the promises' page, which has to list just these.
fn Player.check_promises_page(edit self, memos: [Memo]) {
  var listed = Map<Text, (Text, Int, Int, Bool)>()
  @type_keys("\t\t\t")
  for _ in 0..=memos.size / 15 {
    for line in @screen.lines()[4..21] {
      words = line.words().list()
      [number, day, month, name, _, _, _, _, outcome, ..] = words else continue
      listed[number] = (name, day_of_year(day, month), full_date(words[4..]), outcome == "kept")
    }

    @type_keys(page_down)
  }

  expected = memos.map(memo => {
    (copy memo.name, memo.made, memo.due, memo.came_back is some(day) and day <= memo.due)
  })

  expect listed.values().sorted() == expected.sorted()
}

// Types random keys until the year is over. Returns the promises that he made.
fn Player.type_for_a_year(edit self, seed: u32) -> List<Memo> {
  // In the notebook, a letter adds a stop and x drops one, so there are about as many of each.
  letters = "abcdefghijklmnop" + "x".repeat(16) + "\r".repeat(12) + "     \t1122rrsuu?qé"
  others = [escape, escape, escape, left, right, up, down, page_up, page_up, page_down, delete]
  keys = letters.char_list().map(char => "{char}") + others.map(key => "{key}")

  var rng = random.new(seed), memos = List<Memo>(), quoted = 0
  while @today() < 365 {
    key = keys[rng.below(keys.size)]
    quoted = @pay_offered(key) else quoted

    var purse = @purse()
    if key == "\r" and @screen.contains("I'll be back by") {
      name = @host()
      if edit memos.last_where(memo => memo.name == name) is some(met) { met.came_back = @today() }
      memos.push(Memo { name, made: @today(), due: @chosen_day() })
      purse += quoted
    }

    @type_impatiently(key, patience: rng.below(40))
    expect @purse() == purse and not @has_quit()
    if @screen.contains("days left") { @check_sidebar(memos) }
  }

  memos
}

test "through a whole year of random keys, he's paid what he was quoted and no promise is lost" {
  set_time_limit(120s)
  seed = u32(each(1..=4))
  var player = Player.new(if seed % 2 == 0 { game.with_whole_map(seed) } else { Game.new(seed) })
  memos = player.type_for_a_year(seed)
  expect memos.size >= 20
  player.check_promises_page(memos)
}
