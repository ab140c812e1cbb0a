// Places on the map, the ways that join them, and the quickest routes along those ways.
import graph

part proofs/ways

pub const width = 27
pub const height = 19
pub const spot_count = width * height

pub type Column = Int where 0 <= it < width
pub type Row = Int where 0 <= it < height
pub data Spot { x: Column, y: Row }

pub table Direction | dx: Int | dy: Int {
  north             | 0       | -1
  east              | 1       | 0
  south             | 0       | 1
  west              | -1      | 0
}

pub table opposite(direction: Direction) -> Direction {
  :north => :south
  :east  => :west
  :south => :north
  :west  => :east
}

pub fn spot_at(x: Int, y: Int) -> Spot? { Spot { x: try Column.of(x), y: try Row.of(y) } }

pub fn all_spots() -> List<Spot> { List.filled_by(spot_count, index => spot_of(index)) }

fn spot_of(index: Int) -> Spot { Spot { x: index % width, y: index / width } }

pub fn Spot.index(self) -> Size { @y * width + @x }

pub fn Spot.toward(self, direction: Direction) -> Spot? {
  spot_at(@x + direction.dx, @y + direction.dy)
}

fn direction_between(from: Spot, to: Spot) -> Direction {
  Direction.all.first_where(each => from.toward(each) == to) else panic("they aren't neighbors")
}

// The number of steps between two spots, if nothing were in the way.
pub fn Spot.distance(self, other: Spot) -> Size { (@x - other.x).abs() + (@y - other.y).abs() }

// `hours` is how long one step takes, pushing the wheel.
pub table Way | hours: u8 {
  road        | 2
  lane        | 3
  footpath    | 2
}

// A step onto a neighboring spot.
pub data Step { direction: Direction, to: Spot, way: Way }

// Each way is listed from both of its ends.
pub type Ways { links: Map<(Spot, Direction), Way> = Map() }
  claim every (from, direction), way in @links {
    from.toward(direction) is some(to) and @links.get((to, opposite(direction))) == way
  }

  claim every method { @includes(old self) }

// Whether every one of the other ways is here too, and is of the same kind.
pub spec fn Ways.includes(self, other: Ways) -> Bool {
  every from: Spot, direction: Direction {
    if other.step(from, direction) is some(step) { @step(from, direction) == step }
  }
}

// Whether there's any walk from one spot to the other that takes no more than this many hours.
pub spec fn Ways.can_walk(self, from: Spot, to: Spot, hours: Int) -> Bool {
  decreases hours

  if hours < 0 { return false }
  from == to or any direction: Direction {
    @step(from, direction) is some(step) and @can_walk(step.to, to, hours - step.way.hours)
  }
}

// Whether the quickest walk takes just this many hours.
pub spec fn Ways.takes(self, from: Spot, to: Spot, hours: Int) -> Bool {
  opaque

  @can_walk(from, to, hours) and not @can_walk(from, to, hours - 1)
}

// A proof's hours have no limit, unlike an Int that `any` ranges over.
pub spec data Time { hours: Int }

pub spec fn Ways.connects(self, from: Spot, to: Spot) -> Bool {
  any time: Time { @can_walk(from, to, time.hours) }
}

// Whether these steps can be taken in turn, and end at `to`.
pub spec fn Ways.leads(self, from: Spot, steps: [Step], to: Spot) -> Bool {
  spot_after(from, steps, steps.size) == to
    and every i, step in steps { @step(spot_after(from, steps, i), step.direction) == step }
}

pub spec fn spot_after(from: Spot, steps: [Step], count: Int) -> Spot {
  if 0 < count <= steps.size { steps[count - 1].to } else { from }
}

pub fn Ways.new() -> Ways { Ways {} }

pub fn Ways.step(self, from: Spot, direction: Direction) -> Step? {
  Step { direction, way: try @links.get((from, direction)), to: try from.toward(direction) }
}

pub fn Ways.exits(self, from: Spot) -> List<Direction> {
  Direction.all.filter(direction => @links.has((from, direction)))
}

pub fn Ways.has_way(self, spot: Spot) -> Bool {
  claim result == @touches(spot)

  not @exits(spot).is_empty()
}

// Whether any way leads out of this spot.
pub spec fn Ways.touches(self, spot: Spot) -> Bool {
  any direction: Direction { @step(spot, direction) is not none }
}

// Joins two neighbors, unless there's a way between them already.
pub fn Ways.join(edit self, from: Spot, to: Spot, way: Way) {
  claim @can_walk(from, to, 3)
  claim every spot: Spot {
    @touches(spot) == ((old self).touches(spot) or spot == from or spot == to)
  }

  direction = direction_between(from, to)
  if @links.has((from, direction)) { return }
  @links[(from, direction)] = way
  @links[(to, opposite(direction))] = way
}

pub fn Ways.lay(edit self, course: [Spot], way: Way) {
  claim every spot in course { @connects(course[0], spot) }
  claim every spot: Spot {
    @touches(spot) == ((old self).touches(spot) or (course.size > 1 and course.has(spot)))
  }

  if course.size > 0 {
    proof a_walk_connects(self, course[0], course[0], 0)
  }

  for i in 1..course.size {
    spec before = self
    @join(course[i - 1], course[i], way)
    proof connections_are_kept(before, self)
    proof connections_chain(self, course[0], course[i - 1], course[i])
  }
}

// Returns the steps of a quickest route, or none if the ways don't lead there. The search is a
// library's, and isn't proved, so its answer is checked.
pub fn Ways.route(self, from: Spot, to: Spot) -> List<Step>? {
  claim match result {
    some(steps) => @leads(from, steps, to) and @takes(from, to, hours_for(steps))
    none => not @connects(from, to)
  }

  var search = graph.Search.new(spot_count)
  course = search_for_course(
    edit search,
    from,
    spot => spot == to,
    (at, direction) => { u32((try @step(at, direction)).way.hours) },
  )

  steps = course.map(spots => @steps_along(spots))
  hours = steps.map(all => hours_for(all))
  if not @has_no_walk_under(hours, from, to, search.paths) { panic("the search missed a way") }
  proof no_walk_under(self, hours, from, to, search.paths)
  if steps is some(all) {
    proof steps_are_a_walk(self, from, all, to)
  }

  steps
}

fn Ways.steps_along(self, course: [Spot]) -> List<Step> {
  require course.size > 0
  claim @leads(course[0], result, course[course.size - 1])

  List.filled_by(course.size - 1, i => {
    @step(course[i], direction_between(course[i], course[i + 1]))
      else panic("the course follows the ways")
  })
}

// Whether a search's hours show that no walk takes less than `limit`, or that there's none at all
// if there's no limit. They do if he starts at 0, no step gets anywhere sooner than they say, and
// they don't reach `to` in time.
fn Ways.has_no_walk_under(
  self,
  limit: Size?,
  from: Spot,
  to: Spot,
  found: graph.ShortestPaths,
) -> Bool {
  found.cost(from.index()) == 0
    and not (found.cost(to.index()) is some(hours) and is_under(hours, limit))
    and @links.all(((at, direction), way) => {
      if found.cost(at.index()) is some(hours) and is_under(hours + way.hours, limit) {
        at.toward(direction) is some(next)
          and found.cost(next.index()) is some(best)
          and best <= hours + way.hours
      } else {
        true
      }
    })
}

fn is_under(hours: Int, limit: Size?) -> Bool { not (limit is some(most) and hours >= most) }

pub fn hours_for(route: [Step]) -> Size { route.sum(step => Int(step.way.hours)) }

// Returns the spots from `from` to the cheapest goal, including both. `cost` gives the cost of a
// step from a spot, or none if it can't be taken.
pub fn cheapest_course(
  from: Spot,
  is_goal: fn(Spot) -> Bool,
  cost: fn(Spot, Direction) -> u32?,
) -> List<Spot>? {
  var search = graph.Search.new(spot_count)
  search_for_course(edit search, from, is_goal, cost)
}

fn search_for_course(
  edit search: graph.Search,
  from: Spot,
  is_goal: fn(Spot) -> Bool,
  cost: fn(Spot, Direction) -> u32?,
) -> List<Spot>? {
  require search.paths.node_count == spot_count

  claim if result is some(course) {
    course.first() == from and course.last() is some(end) and is_goal(end)
  }

  search.start([graph.Step { to: from.index(), cost: 0 }])
  while search.next() is some((index, _)) {
    at = spot_of(index)
    if is_goal(at) {
      course = (try search.paths.path(index)).nodes.map(node => spot_of(node))
      if course.first() != from or course.last() != at { panic("the search lost its way") }
      return course
    }

    for direction in Direction.all {
      if at.toward(direction) is some(next) and cost(at, direction) is some(price) {
        _ = search.relax(graph.Step { to: next.index(), cost: price })
      }
    }
  }

  none
}
