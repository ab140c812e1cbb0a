// Years that no play could set up so quickly. They're here because they need game.stet's own
// rights.

// A new game in which he already knows every road and lane.
pub fn with_whole_map(seed: u32) -> Game {
  var game = Game.new(seed)
  for spot in ways.all_spots() { game.map.look_around(spot, game.land.network) }
  game
}

// The fullest that his map can get.
pub fn with_every_footpath(seed: u32) -> Game {
  var game = with_whole_map(seed)
  for shortcut in game.land.shortcuts { game.map.add_footpath(shortcut.course, game.land.network) }
  game
}
