test "a car waits at the junction until its driver signals" {
  var trip = Trip(streets.lane_around(0, :east), 710)
  expect trip.roll(15) is none
  expect (trip.leg(), trip.along) == (0, 720)

  trip.signal = :south
  expect trip.roll(15) is none
  expect (trip.lane(), trip.along, trip.signal) == (streets.lane_around(0, :south), 15, none)
}

test "a car carries its speed through a junction" {
  var trip = Trip(streets.lane_around(0, :east), 715)
  trip.signal = :east
  _ = trip.roll(15)
  expect (trip.lane(), trip.along) == (streets.lane_around(1, :east), 10)
}

test "a car that starts partway along a curb meets only the spaces ahead of it" {
  var trip = Trip(streets.lane_around(0, :east), streets.along_of(4)), met = List<Int>()
  for _ in 0..60 {
    if trip.roll(12) is some(space) { met.push(space) }
  }

  expect met == [5, 6]
}
