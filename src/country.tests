fn country_from(seed: u32) -> Country {
  var rng = random.new(seed)
  Country.new(edit rng)
}

test "every door has a spot of its own on dry land, and can be reached" (seed: u32) {
  land = country_from(seed)
  expect Set.of(land.doors + land.villages.map(village => village.green)).size == 16 + 4
  for door in land.doors {
    expect land.terrain_at(door) is not :river
    expect land.network.route(land.villages[0].green, door) is not none
  }
}

test "a seed always makes the same countryside, and the next seed another" {
  expect country_from(7) == country_from(7) and country_from(7) != country_from(8)
}

test "a shortcut joins two doors, and is quicker than the lanes" (seed: u32) {
  land = country_from(seed)
  for shortcut in land.shortcuts {
    expect land.doors.has(shortcut.start()) and land.doors.has(shortcut.end())
    var network = copy land.network
    network.lay(shortcut.course, :footpath)
    expect hours_between(network, shortcut.start(), shortcut.end())
      < hours_between(land.network, shortcut.start(), shortcut.end())
  }
}
