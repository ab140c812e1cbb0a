// Places on the map, the ways that join them, and the quickest routes along those ways.
import graph

pub const width = 27
pub const height = 19
pub const spot_count = width * height

pub type Column = Int where 0 <= it < width
pub type Row = Int where 0 <= it < height
pub data Spot { x: Column, y: Row }

pub table Direction | dx: Int | dy: Int {
  north             | 0       | -1
  east              | 1       | 0
  south             | 0       | 1
  west              | -1      | 0
}

pub table opposite(direction: Direction) -> Direction {
  :north => :south
  :east  => :west
  :south => :north
  :west  => :east
}

pub fn spot_at(x: Int, y: Int) -> Spot? { Spot { x: try Column.of(x), y: try Row.of(y) } }

pub fn all_spots() -> List<Spot> { List.filled_by(spot_count, index => spot_of(index)) }

fn spot_of(index: Int) -> Spot { Spot { x: index % width, y: index / width } }

pub fn Spot.index(self) -> Size { @y * width + @x }

pub fn Spot.toward(self, direction: Direction) -> Spot? {
  spot_at(@x + direction.dx, @y + direction.dy)
}

// The number of steps between two spots, if nothing were in the way.
pub fn Spot.distance(self, other: Spot) -> Size { (@x - other.x).abs() + (@y - other.y).abs() }

// `hours` is how long one step takes, pushing the wheel.
pub table Way | hours: u8 {
  road        | 2
  lane        | 3
  footpath    | 2
}

// A step onto a neighboring spot.
pub data Step { direction: Direction, to: Spot, way: Way }

// Each way is listed from both of its ends.
pub type Ways { links: Map<(Spot, Direction), Way> = Map() }

pub fn Ways.new() -> Ways { Ways {} }

pub fn Ways.step(self, from: Spot, direction: Direction) -> Step? {
  Step { direction, way: try @links.get((from, direction)), to: try from.toward(direction) }
}

pub fn Ways.exits(self, from: Spot) -> List<Direction> {
  Direction.all.filter(direction => @links.has((from, direction)))
}

// Joins two neighbors, unless there's a way between them already.
pub fn Ways.join(edit self, from: Spot, to: Spot, way: Way) {
  direction = Direction.all.first_where(each => from.toward(each) == to)
    else panic("only neighbors are joined")
  if @links.has((from, direction)) { return }
  @links[(from, direction)] = way
  @links[(to, opposite(direction))] = way
}

pub fn Ways.lay(edit self, course: [Spot], way: Way) {
  for i in 1..course.size { @join(course[i - 1], course[i], way) }
}

// Returns the steps of a quickest route, or none if the ways don't lead there.
pub fn Ways.route(self, from: Spot, to: Spot) -> List<Step>? {
  course = try cheapest_course(
    from,
    spot => spot == to,
    (at, direction) => { u32((try @step(at, direction)).way.hours) },
  )

  List.filled_by(course.size - 1, i => {
    Direction.all
        .filter_map(direction => @step(course[i], direction))
        .first_where(step => step.to == course[i + 1])
      else panic("the course follows the ways")
  })
}

pub fn hours_for(route: [Step]) -> Size { route.sum(step => Int(step.way.hours)) }

// Returns the spots from `from` to the cheapest goal, including both. `cost` gives the cost of a
// step from a spot, or none if it can't be taken.
pub fn cheapest_course(
  from: Spot,
  is_goal: fn(Spot) -> Bool,
  cost: fn(Spot, Direction) -> u32?,
) -> List<Spot>? {
  var search = graph.Search.new(spot_count)
  search.start([graph.Step { to: from.index(), cost: 0 }])
  while search.next() is some((index, _)) {
    at = spot_of(index)
    if is_goal(at) {
      return (try search.paths.path(index)).nodes.map(node => spot_of(node))
    }

    for direction in Direction.all {
      if at.toward(direction) is some(next) and cost(at, direction) is some(price) {
        _ = search.relax(graph.Step { to: next.index(), cost: price })
      }
    }
  }

  none
}
