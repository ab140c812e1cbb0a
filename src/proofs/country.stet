// Why every door can be reached. The ring road joins the four streets, and each farm's lane ends on
// a way that's joined already.
part of country

// Each village has a street in its own corner of the map, with a door at either end.
spec fn Country.has_streets(self) -> Bool {
  @doors.size == 2 * @villages.size and every corner, village in @villages {
    green = village.green
    west = @doors[2 * corner]
    east = @doors[2 * corner + 1]
    green.x / 13 == corner % 2
      and green.y / 9 == corner / 2
      and 2 <= green.x % 13 <= 10
      and west.x == green.x - 1
      and east.x == green.x + 1
      and west.y == green.y
      and east.y == green.y
      and @network.touches(west)
      and @network.touches(east)
      and @network.touches(green)
      and @network.connects(west, east)
  }
}

spec fn Country.has_no_stray_way(self) -> Bool {
  every spot: Spot {
    if @network.touches(spot) {
      any door in @doors { @network.connects(door, spot) }
    }
  }
}

spec fn all_leads_from(network: Ways, hub: Spot) -> Bool {
  every spot: Spot {
    if network.touches(spot) { network.connects(hub, spot) }
  }
}

// The ways are all one piece, and every door and green is on them.
spec fn Country.is_joined_up(self) -> Bool {
  @villages.size == 4
    and @doors.size > 0
    and are_apart(@doors)
    and all_leads_from(@network, @doors[0])
    and (every door in @doors { @network.touches(door) })
    and every village in @villages { @network.touches(village.green) }
}

proof fn ring_joins_the_villages(land: Country) {
  spec doors = land.doors
  spec network = land.network

  require land.villages.size == 4, land.has_streets(), land.has_no_stray_way()
  require network.connects(doors[1], doors[2]), network.connects(doors[3], doors[7])
  require network.connects(doors[6], doors[5])

  claim land.is_joined_up()

  // The streets join the doors in pairs, and three of the roads join the pairs.
  prove network.connects(doors[0], doors[1]) and network.connects(doors[2], doors[3])
  prove network.connects(doors[4], doors[5]) and network.connects(doors[6], doors[7])
  ways.connections_reverse(network, doors[4], doors[5])
  ways.connections_chain(network, doors[0], doors[1], doors[2])
  ways.connections_chain(network, doors[0], doors[2], doors[3])
  ways.connections_chain(network, doors[0], doors[3], doors[7])
  ways.connections_chain(network, doors[0], doors[7], doors[6])
  ways.connections_chain(network, doors[0], doors[6], doors[5])
  ways.connections_chain(network, doors[0], doors[5], doors[4])
  prove every door in doors, spot: Spot {
    if network.connects(door, spot) { network.connects(doors[0], spot) }
  }

  prove every i in 0..8 {
    network.touches(doors[i])
      and doors[i].y == land.villages[i / 2].green.y
      and doors[i].x == land.villages[i / 2].green.x + 2 * (i % 2) - 1
  }

  prove are_apart(doors)
}

proof fn lane_joins_up(before: Ways, after: Ways, hub: Spot, course: [Spot]) {
  require after.includes(before), all_leads_from(before, hub)
  require course.size > 0, before.touches(course[course.size - 1])
  require every spot in course { after.connects(course[0], spot) }
  require every spot: Spot {
    if after.touches(spot) { before.touches(spot) or course.has(spot) }
  }

  claim all_leads_from(after, hub)

  spec end = course[course.size - 1]
  ways.connections_are_kept(before, after)
  ways.connections_reverse(after, course[0], end)
  ways.connections_chain(after, hub, end, course[0])
}

proof fn doors_are_in_reach(land: Country) {
  require land.is_joined_up(), land.doors.size == village_door_count + farm_count
  claim land.has_every_door_in_reach()

  prove every village in land.villages, door in land.doors {
    land.network.connects(village.green, door)
  } by {
    ways.connections_reverse(land.network, land.doors[0], village.green)
    ways.connections_chain(land.network, village.green, land.doors[0], door)
  }
}
