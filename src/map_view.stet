// Draws the grinder's map. Each spot is two cells wide, so that it looks square.
import extra/tui { Color, Frame, Style }
import ./calendar
import ./country { Terrain }
import ./game { Game, HouseholdId }
import ./household
import ./paint
import ./ways { Direction, Spot, Way }

pub const width = 2 * ways.width

type Season = spring | summer | autumn | winter

table season_of(month: Int) -> Season {
  3..=5  => :spring
  6..=8  => :summer
  9..=11 => :autumn
  else   => :winter
}

// Two ways to draw the ground, and the numbers of its ink and its background.
table scenery(terrain: Terrain, season: Season) -> ([Str; 2], u8, u8) {
  :meadow | :spring => (["  ", "· "], 150, 22)
  :meadow | :summer => (["  ", ", "], 70, 22)
  :meadow | :autumn => (["  ", ", "], 100, 58)
  :meadow | :winter => (["  ", "· "], 255, 239)
  :field  | :spring => ([",,", ",,"], 76, 22)
  :field  | :summer => ([`""`, `""`], 178, 22)
  :field  | :autumn => (["..", ".."], 179, 58)
  :field  | :winter => (["..", ".."], 248, 239)
  :wood   | :spring => (["♣ ", " ♣"], 77, 22)
  :wood   | :summer => (["♣ ", " ♣"], 34, 22)
  :wood   | :autumn => (["♣ ", " ♣"], 208, 58)
  :wood   | :winter => (["♠ ", " ♠"], 109, 239)
  :hill   | :autumn => (["∩ ", " ∩"], 144, 58)
  :hill   | :winter => (["∩ ", " ∩"], 253, 239)
  :hill   | _       => (["∩ ", " ∩"], 108, 22)
  :river  | :winter => (["~ ", " ~"], 195, 60)
  :river  | _       => (["~ ", " ~"], 117, 24)
}

// Every meeting of no line (0), a thin one (1) and a thick one (2), in the order of a base-3 number
// whose digits are north, east, south and west.
const junctions = (
  " ╴╸╷╮┑╻┒┓╶─╾╭┬┭┎┰┱╺╼━┍┮┯┏┲┳" + "╵╯┙│┤┥╽┧┪╰┴┵├┼┽┟╁╅┕┶┷┝┾┿┢╆╈" + "╹┚┛╿┦┩┃┨┫┖┸┹┞╀╃┠╂╉┗┺┻┡╄╇┣╊╋"
).char_list()

const way_ink = Color.numbered(223)
const footpath_ink = Color.numbered(159)
const you = Style { color: :numbered(16), background: :numbered(226), bold: true }
const rook = Style { color: :numbered(231), background: :numbered(90), bold: true }

pub fn letter(id: HouseholdId) -> Char { Char(u8('A' + id)) }

pub fn draw(state: Game, highlighted: [Spot] = []) -> Frame {
  var frame = paint.blank(width, ways.height)
  season = season_of(calendar.date_of(state.today()).month)
  for spot in ways.all_spots() {
    if state.map.has_seen(spot) {
      draw_spot(edit frame, state, spot, season, highlighted.has(spot))
    } else if not state.map.network.exits(spot).is_empty() {
      put_at(edit frame, spot, "?", paint.faint)
    }
  }

  for village in state.land.villages {
    if state.map.has_seen(village.green) { draw_village(edit frame, state, village) }
  }

  for id, door in state.land.doors {
    if state.map.has_seen(door) {
      put_on_way(edit frame, state, door, letter(id), door_style(state, id))
    }
  }

  if state.map.has_seen(state.rook.at) { put_on_way(edit frame, state, state.rook.at, 'R', rook) }
  put_on_way(edit frame, state, state.at, '@', you)
  frame
}

fn put_at(edit frame: Frame, spot: Spot, text: Str, style: Style) {
  frame.put(2 * spot.x, spot.y, text, style)
}

// A step south has no cell of its own, and no junction has a dotted arm. So where a footpath goes
// south, whatever is drawn there is underlined, unless it's dotted already. A junction also takes
// the footpath's color, while a door or a grinder keeps its own.
fn put_on_way(edit frame: Frame, state: Game, spot: Spot, mark: Char, style: Style) {
  underline = mark != '┆' and state.map.network.step(spot, :south)?.way is :footpath
  color = if underline and junctions.has(mark) { footpath_ink } else { style.color }
  put_at(edit frame, spot, "{mark}", Style { ..style, color, underline })
}

// Which of its scenery's two looks a spot has. About one in five has the second. Squaring the index
// modulo a prime scatters those without stripes, and the same way each time that the map is drawn.
fn look_of(spot: Spot) -> Size {
  scattered = spot.index() * spot.index() % 47
  if scattered % 3 == 2 { 1 } else { 0 }
}

fn draw_spot(edit frame: Frame, state: Game, spot: Spot, season: Season, is_highlighted: Bool) {
  (looks, ink, background) = scenery(state.land.terrain_at(spot), season)
  ground = Style { color: :numbered(ink), background: :numbered(background) }
  put_at(edit frame, spot, looks[look_of(spot)], ground)

  exits = Direction.all.map(direction => state.map.network.step(spot, direction)?.way)
  if exits.all(way => way is none) { return }

  is_footpath = exits.all(way => way is none | some(:footpath))
  style = Style {
    ..ground,
    color: if is_footpath { footpath_ink } else { way_ink },
    reverse: is_highlighted,
  }

  frame.put(2 * spot.x + 1, spot.y, "{eastward(exits[Int(Direction.east)])}", style)
  put_on_way(edit frame, state, spot, junction(exits), style)
}

fn junction(exits: [Way?]) -> Char {
  match exits {
    [some(:footpath), none, some(:footpath), none] => '┆'
    [none, some(:footpath), none, some(:footpath)] => '┄'
    else => {
      var index = 0
      for way in exits { index = 3 * index + thickness(way) }
      junctions[index]
    }
  }
}

table thickness(way: Way?) -> Size {
  none                           => 0
  some(:lane) or some(:footpath) => 1
  some(:road)                    => 2
}

table eastward(way: Way?) -> Char {
  none            => ' '
  some(:footpath) => '┄'
  some(:lane)     => '─'
  some(:road)     => '━'
}

// Where a village's name may begin, counted from its green. The best places come first, which are
// just above and just below it.
const name_offsets = ways.all_spots()
  .map(spot => (spot.x - ways.width / 2, spot.y - ways.height / 2))
  .filter(((_, dy)) => dy != 0)
  .sorted_by(((dx, dy)) => (dx + 1).abs() + 3 * dy.abs())

// The name goes in the best place where it hides no way, and can't be taken for another village's.
fn draw_village(edit frame: Frame, state: Game, village: country.Village) {
  for (dx, dy) in name_offsets {
    start = ways.spot_at(village.green.x + dx, village.green.y + dy) else continue
    if suits_name(state, village, start) {
      return put_at(edit frame, start, village.name, Style { ..paint.plain, italic: true })
    }
  }

  panic("the ways never cover a village's whole quarter")
}

fn suits_name(state: Game, village: country.Village, start: Spot) -> Bool {
  for i in 0..village.name.size.ceil_div(2) {
    spot = ways.spot_at(start.x + i, start.y) else return false
    if state.map.network.has_way(spot) or state.land.village_near(spot) != village { return false }
  }

  true
}

pub fn door_style(state: Game, id: HouseholdId) -> Style {
  background: u8 = match state.households[id].standing(state.today()) {
    :stranger => 253
    :waiting(due) => if due - state.today() <= household.days_of_grace { 215 } else { 114 }
    :disappointed(_) => 203
    :with_rival => 140
  }

  Style { color: :numbered(16), background: :numbered(background), bold: true }
}
