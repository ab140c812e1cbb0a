// Lemmas about walks.
part of ways

proof fn steps_are_a_walk(network: Ways, from: Spot, steps: [Step], to: Spot) {
  require network.leads(from, steps, to)
  claim network.can_walk(from, to, steps.sum(step => Int(step.way.hours)))

  if steps.size > 0 { steps_are_a_walk(network, steps[0].to, steps[1..], to) }
}

proof fn no_walk_under(
  network: Ways,
  limit: Size?,
  from: Spot,
  to: Spot,
  found: graph.ShortestPaths,
) {
  require network.has_no_walk_under(limit, from, to, found)
  claim match limit {
    some(hours) => not network.can_walk(from, to, hours - 1)
    none => not network.connects(from, to)
  }

  if limit is some(hours) {
    no_walk_in(network, limit, from, to, found, from, hours - 1)
  } else {
    prove every time: Time { not network.can_walk(from, to, time.hours) } by {
      no_walk_in(network, limit, from, to, found, from, time.hours)
    }
  }
}

proof fn no_walk_in(
  network: Ways,
  limit: Size?,
  from: Spot,
  to: Spot,
  found: graph.ShortestPaths,
  at: Spot,
  hours: Int,
) {
  require network.has_no_walk_under(limit, from, to, found)
  decreases hours
  claim if found.cost(at.index()) is some(spent)
      and not (limit is some(most) and spent + hours >= most) {
    not network.can_walk(at, to, hours)
  }

  if hours >= 0 {
    prove every direction: Direction {
      if network.step(at, direction) is some(step)
          and found.cost(at.index()) is some(spent)
          and not (limit is some(most) and spent + hours >= most) {
        not network.can_walk(step.to, to, hours - step.way.hours)
      }
    } by {
      if network.step(at, direction) is some(step) and hours >= step.way.hours {
        no_walk_in(network, limit, from, to, found, step.to, hours - step.way.hours)
      }
    }
  }
}
