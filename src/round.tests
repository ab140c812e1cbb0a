// Three doors in a row along a road, with two steps of two hours each between neighbors.
const doors = [Spot { x: 0, y: 0 }, Spot { x: 2, y: 0 }, Spot { x: 4, y: 0 }]

fn road() -> Ways {
  var network = Ways.new()
  network.lay(List.filled_by(5, x => Spot { x, y: 0 }), :road)
  network
}

fn round_of(ids: [HouseholdId]) -> Round {
  Round { stops: ids.map(id => Stop { id, job: :lasting }) }
}

test "new customers join the round in the order that they're met" {
  var round = Round.new()
  for id in [2, 0, 1] { round.update_for_call(Stop { id, job: :lasting }, true) }
  expect round == round_of([2, 0, 1])
}

test "serving the next stop moves the round on, and remembers the job" {
  var round = round_of([2, 0, 1])
  round.update_for_call(Stop { id: 2, job: :quick }, false)
  expect round.stops.map(stop => stop.id) == [0, 1, 2] and round.stops[2].job == :quick
}

test "a call out of turn changes nothing" {
  var round = round_of([2, 0])
  round.update_for_call(Stop { id: 0, job: :quick }, each(false, true))
  round.update_for_call(Stop { id: 1, job: :quick }, false)
  expect round == round_of([2, 0])
}

test "the timetable counts each walk, and each job before it" {
  var round = round_of([1, 2, 1, 0])
  round.set_job(1, :quick)
  timetable = round.timetable(road(), doors, doors[0], 100, (_, _) => false)
  expect timetable.map(arrival => arrival.hour) == [104, 115, 121, 132]
  expect round.lap_hours(road(), doors) == 16 + 23 and Round.new().lap_hours(road(), doors) == 0
}
