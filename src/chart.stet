// The grinder's own map. He can only walk the ways that are on it.
import ./ways { Direction, Spot, Ways }

// How many spots he can see in each direction.
const sight = 2

pub type Chart { seen: List<Bool>, pub readonly network: Ways = Ways.new() }
  claim @seen.size == ways.spot_count
  claim every method { @includes(old self) }

// Nothing is ever rubbed out.
pub spec fn Chart.includes(self, earlier: Chart) -> Bool {
  @network.includes(earlier.network) and every spot: Spot {
    if earlier.has_seen(spot) { @has_seen(spot) }
  }
}

// Whether it has all of the real ways that lead out of this spot.
pub spec fn Chart.has_exits(self, spot: Spot, real: Ways) -> Bool {
  every direction: Direction {
    if real.step(spot, direction) is not none { @network.step(spot, direction) is not none }
  }
}

pub spec fn Chart.misses_no_way(self, real: Ways) -> Bool {
  every spot: Spot {
    if @has_seen(spot) { @has_exits(spot, real) }
  }
}

pub fn Chart.new() -> Chart {
  claim every spot: Spot { not result.has_seen(spot) }

  Chart { seen: List.filled(ways.spot_count, false) }
}

pub fn Chart.has_seen(self, spot: Spot) -> Bool { @seen[spot.index()] }

// Copies down every spot that's in sight, with the ways that lead out of it.
pub fn Chart.look_around(edit self, from: Spot, real: Ways) {
  claim @has_seen(from), if (old self).misses_no_way(real) { @misses_no_way(real) }

  for dy in -sight..sight + 1 {
    invariant @includes(old self), if (old self).misses_no_way(real) { @misses_no_way(real) }

    for dx in -sight..sight + 1 {
      invariant dy < 0 or (dy == 0 and dx <= 0) or @has_seen(from)

      spot = ways.spot_at(from.x + dx, from.y + dy) else continue
      if not @has_seen(spot) { @copy_down(spot, real) }
    }
  }
}

fn Chart.copy_down(edit self, spot: Spot, real: Ways) {
  claim @has_seen(spot), if (old self).misses_no_way(real) { @misses_no_way(real) }

  for done, direction in Direction.all {
    invariant @network.includes(old @network)
    invariant every each in Direction.all[..done] {
      if real.step(spot, each) is not none { @network.step(spot, each) is not none }
    }

    if real.step(spot, direction) is some(step) { @network.join(spot, step.to, step.way) }
  }

  @seen[spot.index()] = true
}

// A household describes a footpath, and the country along it.
pub fn Chart.add_footpath(edit self, course: [Spot], real: Ways) {
  claim if (old self).misses_no_way(real) { @misses_no_way(real) }

  for spot in course { @look_around(spot, real) }

  @network.lay(course, :footpath)
}
