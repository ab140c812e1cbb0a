fn course(points: [(Column, Row)]) -> List<Spot> { points.map(((x, y)) => Spot { x, y }) }

const origin = Spot { x: 0, y: 0 }

test "the map has edges" {
  expect origin.toward(:north) is none and origin.toward(:west) is none
  expect Spot { x: 26, y: 18 }.toward(:east) is none
    and origin.toward(:south) == Spot { x: 0, y: 1 }
}

test "a longer road can be quicker than a lane" {
  var ways = Ways.new()
  ways.lay(course([(0, 0), (1, 0), (2, 0), (3, 0), (4, 0), (5, 0)]), :lane)
  ways.lay(course([(0, 0), (0, 1), (1, 1), (2, 1), (3, 1), (4, 1), (5, 1), (5, 0)]), :road)
  route = ways.route(Spot { x: 5, y: 0 }, origin) else panic("they're joined")
  expect route.size == 7 and hours_for(route) == 14
}

test "ways that run side by side aren't joined" {
  var ways = Ways.new()
  ways.lay(course([(0, 0), (1, 0)]), :lane)
  ways.lay(course([(0, 1), (1, 1)]), :lane)
  expect ways.route(origin, Spot { x: 0, y: 1 }) is none
  expect ways.route(origin, origin) is some(route) and route.is_empty()
}

test "a lane doesn't replace the road that it follows" {
  var ways = Ways.new()
  ways.lay(course([(0, 0), (1, 0)]), :road)
  ways.lay(course([(1, 0), (0, 0)]), :lane)
  expect ways.step(origin, :east)?.way == :road
}

type Near = Int where 0 <= it <= 2

test "a route is as quick as any" (links: List<(Near, Near, Direction, Way)>) {
  var ways = Ways.new()
  for (x, y, direction, way) in links {
    if Spot { x, y }.toward(direction) is some(to) { ways.join(Spot { x, y }, to, way) }
  }

  // No route on this corner of the map has more than 16 steps.
  var best = Map.of_pairs([(origin, 0)])
  for _ in 0..16 {
    for from, hours in copy best {
      for step in Direction.all.filter_map(direction => ways.step(from, direction)) {
        edit known = best.get_or_insert(step.to, 999)
        known = min(known, hours + step.way.hours)
      }
    }
  }

  for x in 0..4 {
    for y in 0..4 {
      to = Spot { x, y }
      expect ways.route(origin, to).map(route => Int(hours_for(route))) == best.get(to)
    }
  }
}
