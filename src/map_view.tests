// The map: its ground, its villages' names and its footpaths.
import crc
import ./helpers/keys { escape, left, right, soonest_plus, up }
import ./helpers/players
import ./helpers/screens { cells_of, lines_of, player_after, screen_after }

// A save has only its countryside's number, so that has to give the same map for good.
test "the first hundred countrysides' fullest maps are drawn as they always were" {
  var checksum: u32 = 0
  for seed in 1..=100 {
    checksum = crc.crc32(checksum, draw(game.with_every_footpath(u32(seed))).text())
  }

  expect checksum == 138_294_044
}

test "a village that's hemmed in by roads still has its name on the map" {
  expect draw(game.with_whole_map(74)).text().contains("Oxcott")
}

test "even the fullest map names each village, nearer to its own green than to another" {
  // In countryside 1617, the first clear ground is nearer to the next village.
  state = game.with_every_footpath(u32(each(List.filled_by(200, i => i + 1) + [1617])))
  lines = lines_of(draw(state))
  for village in state.land.villages {
    y = lines.find_where(line => line.contains(village.name)) else panic("no {village.name}")
    x = lines[y].cut_text(village.name).0.char_count() / 2 + 1
    expect state.land.village_near(ways.Spot { x, y }) == village
  }
}

// In countryside 8, he does a job for Oakley, and another on the day that he promised.
fn courting_oakley() -> Text {
  to_oakley = right + escape + up + up + left
  to_oakley + "2{soonest_plus(19)}\r" + "r".repeat(20) + "\r2\r"
}

test "the footpath's one step south to Pym's door doesn't look like the lane that it leaves" {
  screen = screen_after(courting_oakley(), 8)
  expect screen.contains("Thu 25 Mar 1830, 3 pm")
  expect screen.contains("Oakley shows you a footpath to Pym's door!")
  expect screen_after(courting_oakley() + "p", 8).contains("Sat 27 Mar 1830, 9 am")

  state = player_after(courting_oakley(), 8).app().state
  cells = cells_of(draw(state))
  (x, y) = (2 * state.at.x - 8, state.at.y)
  expect cells[y + 1][x].char == 'P'
  lane = cells[y][x + 1]
  expect lane.char == '─'
    and cells[y][x + 1..x + 8].all(cell => cell.style.color == lane.style.color)
  expect cells[y][x + 1..x + 9].all(cell => not cell.style.underline and cell.char != '┄')
  expect cells[y][x].style.underline and cells[y][x].style.color != lane.style.color
  expect screen_after("?").contains("one goes south from any spot that's underlined.")
}

// Reads each step off the map without its colors. Each spot shows its step east and its step south.
fn check_footpaths(state: Game, highlighted: [ways.Spot]) {
  cells = cells_of(draw(state, highlighted))
  for spot in ways.all_spots() {
    (first, second) = (cells[spot.y][2 * spot.x], cells[spot.y][2 * spot.x + 1])
    (east, south) = (state.map.network.step(spot, :east), state.map.network.step(spot, :south))
    expect (second.char == '┄') == (east?.way is :footpath)
    expect (first.char == '┆' or first.style.underline) == (south?.way is :footpath)
  }
}

test "in any countryside, just the steps of footpath look like one" (seed: u32) {
  check_footpaths(game.with_whole_map(seed), [])
  check_footpaths(game.with_every_footpath(seed), [])
}

test "they do wherever he and Rook stand, and when a walk is highlighted" {
  var state = game.with_every_footpath(u32(each(1..=8)))
  for shortcut in copy state.land.shortcuts {
    players.go_to(edit state, state.household_at(shortcut.start()) else panic("it's a door"))
    for next in shortcut.course[1..] {
      check_footpaths(state, shortcut.course)
      direction = ways.Direction.all.first_where(each => state.at.toward(each) == next)
      expect state.walk(direction else panic("they're neighbors"))
    }
  }
}
