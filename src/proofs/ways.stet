// Lemmas about walks.
part of ways

proof fn steps_are_a_walk(network: Ways, from: Spot, steps: [Step], to: Spot) {
  require network.leads(from, steps, to)
  claim network.can_walk(from, to, steps.sum(step => Int(step.way.hours)))

  if steps.size > 0 { steps_are_a_walk(network, steps[0].to, steps[1..], to) }
}

proof fn no_walk_under(
  network: Ways,
  limit: Size?,
  from: Spot,
  to: Spot,
  found: graph.ShortestPaths,
) {
  require network.has_no_walk_under(limit, from, to, found)
  claim match limit {
    some(hours) => not network.can_walk(from, to, hours - 1)
    none => not network.connects(from, to)
  }

  if limit is some(hours) {
    no_walk_in(network, limit, from, to, found, from, hours - 1)
  } else {
    prove every time: Time { not network.can_walk(from, to, time.hours) } by {
      no_walk_in(network, limit, from, to, found, from, time.hours)
    }
  }
}

proof fn no_walk_in(
  network: Ways,
  limit: Size?,
  from: Spot,
  to: Spot,
  found: graph.ShortestPaths,
  at: Spot,
  hours: Int,
) {
  require network.has_no_walk_under(limit, from, to, found)
  decreases hours
  claim if found.cost(at.index()) is some(spent)
      and not (limit is some(most) and spent + hours >= most) {
    not network.can_walk(at, to, hours)
  }

  if hours >= 0 {
    prove every direction: Direction {
      if network.step(at, direction) is some(step)
          and found.cost(at.index()) is some(spent)
          and not (limit is some(most) and spent + hours >= most) {
        not network.can_walk(step.to, to, hours - step.way.hours)
      }
    } by {
      if network.step(at, direction) is some(step) and hours >= step.way.hours {
        no_walk_in(network, limit, from, to, found, step.to, hours - step.way.hours)
      }
    }
  }
}

// A walk can still be made with more ways, or more time.
pub proof fn walk_still_fits(
  fewer: Ways,
  more: Ways,
  from: Spot,
  to: Spot,
  hours: Int,
  longer: Int,
) {
  require more.includes(fewer), hours <= longer
  decreases hours
  claim if fewer.can_walk(from, to, hours) { more.can_walk(from, to, longer) }

  if hours >= 0 {
    prove every direction: Direction {
      if fewer.step(from, direction) is some(step)
          and fewer.can_walk(step.to, to, hours - step.way.hours) {
        more.can_walk(from, to, longer)
      }
    } by {
      if fewer.step(from, direction) is some(step) and hours >= step.way.hours {
        walk_still_fits(fewer, more, step.to, to, hours - step.way.hours, longer - step.way.hours)
      }
    }
  }
}

proof fn walks_chain(network: Ways, from: Spot, via: Spot, to: Spot, first: Int, second: Int) {
  require network.can_walk(via, to, second)
  decreases first
  claim if network.can_walk(from, via, first) { network.can_walk(from, to, first + second) }

  if first >= 0 {
    walk_still_fits(network, network, via, to, second, first + second)
    prove every direction: Direction {
      if network.step(from, direction) is some(step)
          and network.can_walk(step.to, via, first - step.way.hours) {
        network.can_walk(from, to, first + second)
      }
    } by {
      if network.step(from, direction) is some(step) and first >= step.way.hours {
        walks_chain(network, step.to, via, to, first - step.way.hours, second)
      }
    }
  }
}

proof fn walks_reverse(network: Ways, from: Spot, to: Spot, hours: Int) {
  decreases hours
  claim if network.can_walk(from, to, hours) { network.can_walk(to, from, hours) }

  if hours >= 0 {
    prove every direction: Direction {
      if network.step(from, direction) is some(step)
          and network.can_walk(step.to, to, hours - step.way.hours) {
        network.can_walk(to, from, hours)
      }
    } by {
      if network.step(from, direction) is some(step) and hours >= step.way.hours {
        walks_reverse(network, step.to, to, hours - step.way.hours)
        prove network.step(step.to, opposite(direction)) is some(back)
          and back.to == from
          and back.way == step.way
        walks_chain(network, to, step.to, from, hours - step.way.hours, step.way.hours)
      }
    }
  }
}

pub proof fn a_walk_connects(network: Ways, from: Spot, to: Spot, hours: Int) {
  require network.can_walk(from, to, hours)
  claim network.connects(from, to)
}

pub proof fn connections_are_kept(before: Ways, after: Ways) {
  require after.includes(before)
  claim every from: Spot, to: Spot {
    if before.connects(from, to) { after.connects(from, to) }
  }

  prove every from: Spot, to: Spot, time: Time {
    if before.can_walk(from, to, time.hours) { after.can_walk(from, to, time.hours) }
  } by {
    walk_still_fits(before, after, from, to, time.hours, time.hours)
  }
}

pub proof fn connections_reverse(network: Ways, from: Spot, to: Spot) {
  claim network.connects(from, to) == network.connects(to, from)

  prove every time: Time {
    network.can_walk(from, to, time.hours) == network.can_walk(to, from, time.hours)
  } by {
    walks_reverse(network, from, to, time.hours)
  }
}

pub proof fn connections_chain(network: Ways, from: Spot, via: Spot, to: Spot) {
  claim if network.connects(from, via) and network.connects(via, to) { network.connects(from, to) }

  prove every first: Time, second: Time {
    if network.can_walk(from, via, first.hours) and network.can_walk(via, to, second.hours) {
      network.connects(from, to)
    }
  } by {
    walks_chain(network, from, via, to, first.hours, second.hours)
  }
}

pub proof fn a_step_can_be_retraced(network: Ways, from: Spot, direction: Direction) {
  claim if network.step(from, direction) is some(step) {
    every to: Spot {
      if network.connects(from, to) { network.connects(step.to, to) }
    }
  }

  if network.step(from, direction) is some(step) {
    a_walk_connects(network, from, step.to, step.way.hours)
    connections_reverse(network, from, step.to)
    prove every to: Spot {
      if network.connects(from, to) { network.connects(step.to, to) }
    } by {
      connections_chain(network, step.to, from, to)
    }
  }
}

pub proof fn quickest_is_no_slower(
  fewer: Ways,
  more: Ways,
  from: Spot,
  to: Spot,
  hours: Int,
  least: Int,
) {
  require more.includes(fewer), fewer.can_walk(from, to, hours), more.takes(from, to, least)
  claim least <= hours

  if hours < least { walk_still_fits(fewer, more, from, to, hours, least - 1) }
}

// After the first step of a quickest route, the rest fits in the time that's left.
pub proof fn first_step_is_on_the_way(network: Ways, from: Spot, steps: [Step], to: Spot) {
  require network.leads(from, steps, to), steps.size > 0, network.takes(from, to, hours_for(steps))
  claim every hours: Int {
    if network.can_walk(from, to, hours) {
      network.can_walk(steps[0].to, to, hours - steps[0].way.hours)
    }
  }

  steps_are_a_walk(network, steps[0].to, steps[1..], to)
  prove every hours: Int {
    if network.can_walk(from, to, hours) {
      network.can_walk(steps[0].to, to, hours - steps[0].way.hours)
    }
  } by {
    quickest_is_no_slower(network, network, from, to, hours, hours_for(steps))
    walk_still_fits(
      network,
      network,
      steps[0].to,
      to,
      hours_for(steps) - steps[0].way.hours,
      hours - steps[0].way.hours,
    )
  }
}
