// Ten tasks on every day but Sunday, which take 10% off the edge.
fn busy_blades(edge: Edge) -> Blades {
  tasks = List.filled_by(days_in_year, day => u8(if day % 7 == 6 { 0 } else { 10 }))
  Blades.new(Work { tasks, wear_per_task: 100 }, edge)
}

test "blades dull on working days, until they're blunt" {
  blades = busy_blades(8_500)
  expect blades.edge_on(0) == 8_500 and blades.edge_on(1) == 7_500
  expect blades.edge_on(6) == 2_500 and blades.edge_on(7) == 2_500
  expect blades.edge_on(9) == 500 and blades.edge_on(10) == 0 and blades.edge_on(365) == 0
}

test "a lasting job outlasts a quick one" {
  var quick = busy_blades(0), lasting = busy_blades(0)
  quick.grind(:quick, 7)
  lasting.grind(:lasting, 7)
  expect quick.edge_on(7) == 6_000 and lasting.edge_on(7) == 10_000
  expect quick.edge_on(14) == 0 and lasting.edge_on(14) == 4_000
}

test "a quick job doesn't spoil a better edge" {
  var blades = busy_blades(10_000)
  blades.grind(:quick, 1)
  expect blades.edge_on(1) == 9_000
}

test "only days that were worked with no edge count as blunt" {
  blades = busy_blades(4_000)
  expect blades.blunt_days(4).is_empty()
  expect blades.blunt_days(8) == [4, 5, 7]
}

test percent {
  0      => 0
  1      => 1
  6_000  => 60
  10_000 => 100
}
