// Makes a countryside: a river, four villages on a ring road, and farms at the ends of lanes.
import random { Rng }
import ./ways { Direction, Spot, Way, Ways }

part proofs/country

// `effort` is how much the people who made the ways disliked crossing it.
pub table Terrain | effort: u8 {
  meadow          | 4
  field           | 6
  wood            | 10
  hill            | 14
  river           | 30
}

pub data Village { name: Text, green: Spot }

// A footpath from one door to another, which only the household at its start can show.
pub data Shortcut { course: List<Spot> } where course.size >= 2

pub fn Shortcut.start(self) -> Spot { @course[0] }

pub fn Shortcut.end(self) -> Spot { @course[@course.size - 1] }

pub type Country {
  pub readonly terrain: List<Terrain>,
  pub readonly network: Ways = Ways.new(),
  pub readonly villages: List<Village> = [],
  // Two for each village, in the villages' order, and then the farms.
  pub readonly doors: List<Spot> = [],
  // These aren't part of `network`.
  pub readonly shortcuts: List<Shortcut> = [],
}

// Every household has a door to itself, which the roads and lanes lead to from every village.
pub spec fn Country.has_every_door_in_reach(self) -> Bool {
  @villages.size == 4
    and @doors.size == village_door_count + farm_count
    and are_apart(@doors)
    and every village in @villages, door in @doors { @network.connects(village.green, door) }
}

pub spec fn are_apart(doors: [Spot]) -> Bool {
  every i in 0..doors.size, j in 0..i { doors[i] != doors[j] }
}

pub const village_door_count = 8
pub const farm_count = 8
const back_lane_count = 2

// A back lane or a footpath has to save this many hours.
const least_saving = 12

const village_names: [Str; 8] = [
  "Ashby", "Thorne", "Wick", "Elmley", "Oxcott", "Marden", "Coombe", "Hatton",
]

pub fn Country.new(edit rng: Rng) -> Country {
  claim result.has_every_door_in_reach()

  var land = Country { terrain: draw_terrain(edit rng) }

  // Ways bend around the rough ground, which keeps them from being straight.
  effort = land.terrain.map(terrain => u32(terrain.effort + rng.below(7)))
  land.add_villages(effort, edit rng)
  for farms in 0..farm_count {
    invariant land.is_joined_up() and land.doors.size == village_door_count + farms

    land.add_farm(effort, edit rng)
  }

  proof doors_are_in_reach(land)

  for farm in land.doors[village_door_count..].first_items(back_lane_count) {
    if best_link(land.network, land.doors, farm, :lane) is some(course) {
      spec before = land.network
      land.network.lay(course, :lane)
      proof ways.connections_are_kept(before, land.network)
    }
  }

  land.add_shortcuts()
  land
}

pub fn Country.terrain_at(self, spot: Spot) -> Terrain { @terrain[spot.index()] }

pub fn Country.village_near(self, spot: Spot) -> read Village {
  @villages.min_by(village => village.green.distance(spot)) else panic("there are four villages")
}

fn draw_terrain(edit rng: Rng) -> List<Terrain> {
  spots = ways.all_spots()
  var terrain = List.filled(ways.spot_count, Terrain.meadow)
  for (kind, patches) in [(Terrain.field, 12), (:hill, 4), (:wood, 8)] {
    for _ in 0..patches {
      middle = spots[rng.below(spots.size)]
      for spot in spots {
        if spot.distance(middle) <= 1 + rng.below(3) { terrain[spot.index()] = kind }
      }
    }
  }

  // The river wanders down the middle, between the eastern villages and the western ones.
  var x = rng.between(11, 15)
  for y in 0..ways.height {
    terrain[Spot { x, y }.index()] = :river
    x = (x + rng.between(-1, 1)).clamp(11, 15)
    terrain[Spot { x, y }.index()] = :river
  }

  terrain
}

fn Country.add_villages(edit self, effort: [u32], edit rng: Rng) {
  proved require @doors.is_empty() and @villages.is_empty()
  proved require every spot: Spot { not @network.touches(spot) }
  claim @is_joined_up() and @doors.size == village_door_count

  for corner, name in rng.sample(village_names, 4) {
    invariant @villages.size == corner and @has_streets() and @has_no_stray_way()

    x = rng.between(5, 8) + corner % 2 * 13
    y = rng.between(3, 6) + corner / 2 * 9
    street = [Spot { x: x - 1, y }, Spot { x, y }, Spot { x: x + 1, y }]
    spec before = self
    @network.lay(street, :road)
    @villages.push(Village { name, green: street[1] })
    @doors.extend([street[0], street[2]])
    proof ways.connections_are_kept(before.network, @network)
  }

  // The road runs clockwise from the northwest.
  @add_road(1, 2, effort)
  @add_road(3, 7, effort)
  @add_road(6, 5, effort)
  @add_road(4, 0, effort)
  proof ring_joins_the_villages(self)
}

// Lays a road between two doors. It avoids the others, so that they make a ring.
fn Country.add_road(edit self, from: Size, to: Size, effort: [u32]) {
  require from < @doors.size, to < @doors.size
  proved require @has_streets() and @has_no_stray_way()
  claim @has_streets() and @has_no_stray_way(), @doors == old @doors, @villages == old @villages
  claim @network.connects(@doors[from], @doors[to])
  claim every one: Spot, other: Spot {
    if (old @network).connects(one, other) { @network.connects(one, other) }
  }

  course = ways.cheapest_course(
    @doors[from],
    spot => spot == @doors[to],
    (at, direction) => {
      next = try at.toward(direction)
      if @network.has_way(next) { 200 } else { effort[next.index()] }
    },
  )

  @network.lay(course else panic("any ground can be crossed"), :road)
  proof ways.connections_are_kept(old @network, @network)
}

fn Country.distance_to_a_door(self, spot: Spot) -> Size {
  @doors.map(door => door.distance(spot)).min() else panic("the villages are built first")
}

// Puts a farm somewhere lonely, and runs a lane from it to the nearest way.
fn Country.add_farm(edit self, effort: [u32], edit rng: Rng) {
  proved require @is_joined_up()
  claim @is_joined_up() and @doors.size == old @doors.size + 1

  sites = ways.all_spots().filter(spot => {
    0 < spot.x < ways.width - 1
      and 0 < spot.y < ways.height - 1
      and @terrain_at(spot) is not :river
      and not @network.has_way(spot)
  })

  farm = rng.sample(sites, 12).max_by(site => @distance_to_a_door(site))
    else panic("the ways never cover the whole map")

  course = ways.cheapest_course(
    farm,
    spot => @network.has_way(spot),
    (at, direction) => { effort[(try at.toward(direction)).index()] },
  ) else panic("any ground can be crossed")

  @network.lay(course, :lane)
  proof lane_joins_up(old @network, @network, @doors[0], course)
  @doors.push(farm)
}

// Each shortcut saves time even for someone who knows all the earlier ones.
fn Country.add_shortcuts(edit self) {
  var known = copy @network
  for door in @doors.reversed() {
    course = best_link(known, @doors, door, :footpath) else continue
    shortcut = Shortcut { course }
    var improved = copy known
    improved.lay(course, :footpath)
    if hours_between(improved, door, shortcut.end()) < hours_between(known, door, shortcut.end()) {
      known = improved
      @shortcuts.push(shortcut)
    }
  }
}

fn hours_between(network: Ways, door: Spot, other: Spot) -> Size {
  ways.hours_for(network.route(door, other) else panic("every door is on the ways"))
}

// Returns a direct course from this door to the nearby one that it would save the most time to, or
// none if there's little to save.
fn best_link(network: Ways, doors: [Spot], from: Spot, way: Way) -> List<Spot>? {
  neighbors = doors.filter(door => door != from).sorted_by(door => door.distance(from))
  savings = neighbors.first_items(5).map(to => {
    (hours_between(network, from, to) - from.distance(to) * way.hours, to)
  })

  (saving, to) = try savings.max_by(((hours, _)) => hours)
  if saving < least_saving { return none }

  // Each step has to bring it nearer. Of such courses, it takes one that keeps off the other ways.
  ways.cheapest_course(
    from,
    spot => spot == to,
    (at, direction) => {
      next = try at.toward(direction)
      if next.distance(to) > at.distance(to) { return none }
      if network.exits(next).is_empty() { effort_off_the_ways(next) } else { 9 }
    },
  )
}

// On open ground, every direct course is as long as the next. This settles where one bends, by
// making every third column the cheapest to go north or south in. Any other rule would move the
// lanes and footpaths under the years that players have saved.
fn effort_off_the_ways(spot: Spot) -> u32 { u32(1 + spot.x % 3) }
