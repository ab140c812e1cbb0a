// The grinder's own map. He can only walk the ways that are on it.
import ./ways { Direction, Spot, Ways }

// How many spots he can see in each direction.
const sight = 2

pub type Chart { seen: List<Bool>, pub readonly network: Ways = Ways.new() }

pub fn Chart.new() -> Chart { Chart { seen: List.filled(ways.spot_count, false) } }

pub fn Chart.has_seen(self, spot: Spot) -> Bool { @seen[spot.index()] }

// Copies down every spot that's in sight, with the ways that lead out of it.
pub fn Chart.look_around(edit self, from: Spot, real: Ways) {
  for dy in -sight..=sight {
    for dx in -sight..=sight {
      spot = ways.spot_at(from.x + dx, from.y + dy) else continue
      if @has_seen(spot) { continue }

      @seen[spot.index()] = true
      for step in Direction.all.filter_map(direction => real.step(spot, direction)) {
        @network.join(spot, step.to, step.way)
      }
    }
  }
}

// A household describes a footpath, and the country along it.
pub fn Chart.add_footpath(edit self, course: [Spot], real: Ways) {
  for spot in course { @look_around(spot, real) }
  @network.lay(course, :footpath)
}
