const lane = streets.lane_around(17, :east)

fn road_with(places: [Along], in_lane: Lane) -> Road {
  var road = Road()
  for along in places { road.add(Trip(in_lane, along)) }
  road
}

fn at_the_line(signal: Heading) -> Trip {
  var trip = Trip(lane, pitch)
  trip.signal = signal
  trip
}

test "crossing streets are never green together, and each gets its turn" (block: streets.Block) {
  junction = streets.lane_around(block, :east).from
  ticks = List.filled_by(light_cycle, now => now)
  expect not ticks.any(now => is_green(junction, :east, now) and is_green(junction, :north, now))
  expect ticks.count(now => is_green(junction, :west, now)) == 36
  expect ticks.count(now => is_green(junction, :south, now)) == 36
}

test "a car keeps its distance from the nearest one ahead, and ignores those behind" {
  expect road_with([100, 600, 300, 400], lane).room_ahead(Trip(lane, 300), 0) == 26
}

test "a red light stops every car but one that's turning right" {
  (green, red) = (0, 44)
  expect Road().room_ahead(at_the_line(:east), green) > 0
  expect Road().room_ahead(at_the_line(:east), red) == 0
  expect Road().room_ahead(at_the_line(:north), red) == 0
  expect Road().room_ahead(at_the_line(:south), red) > 0
}

test "a car waits for a full lane, and doesn't block the junction" {
  queue: List<Along> = List.filled_by(7, k => pitch - k * gap)
  expect road_with(queue, lane.turn(:south)).room_ahead(at_the_line(:south), 0) == 0
  expect road_with(queue[..6], lane.turn(:south)).room_ahead(at_the_line(:south), 0) == 276
}
