import ./helpers { shopping, visitor }
import ./streets { Heading, Space }
import ./trip { Look }

// Drives to the end of the lane, whose spaces all look alike.
fn drive_lane(edit trip: Trip, look: Look) {
  for _ in 0..72 {
    if trip.roll(10) is some(space) { trip.note(space, look) }
  }
}

fn trip_past(block: streets.Block, look: Look) -> Trip {
  var trip = Trip(streets.lane_around(block, :east), 0)
  drive_lane(edit trip, look)
  trip
}

// This space is 72 m short of the shop's door.
fn offer(price: Price = 0) -> Sighting {
  Sighting { space: streets.space_at(16, :east, 3), leg: 0, look: :empty(price) }
}

test "the same space is passed up after an empty street, and taken after a full one" {
  expect judge(shopping, trip_past(15, :empty(0)), offer()) == :hoping_for_closer
  expect judge(shopping, trip_past(15, :taken(0)), offer()) == :good_enough
}

test "a driver near the end of their budget takes what they can get" {
  expect judge(shopping, trip_past(15, :empty(0)), offer(price: 200)) == :good_enough
  expect judge(shopping, trip_past(15, :empty(0)), offer(price: 201)) == :too_dear
}

test "the space at the door is always taken, and one beyond a driver's walk never is" {
  trip = trip_past(15, :empty(0))
  expect judge(shopping, trip, Sighting { ..offer(), space: shopping.door }) == :good_enough
  expect judge(Errand { ..shopping, tolerance: 719 }, trip, offer()) == :too_far
}

test "a space behind the door's block is a walk around that block, and not through it" {
  behind = Sighting { ..offer(), space: streets.space_at(17, :west, 3) }
  expect judge(shopping, trip_past(15, :taken(0)), behind) == :too_far
  expect shopping.walk_from(behind.space) == 360 + 720 + 360
}

test "a driver who finds nothing goes once around the block" {
  var trip = trip_past(17, :taken(0)), turns = List<Heading>()
  for _ in 0..3 {
    turns.push(turn_to_circle(shopping, trip).heading)
    trip.signal = turns.last()
    drive_lane(edit trip, :taken(0))
  }

  expect turns == [:south, :west, :north]
}

test "a driver doesn't go around a block that they can't afford" {
  expect turn_to_circle(shopping, trip_past(17, :empty(800))).block() != 17
}

test "gardens leave a driver's idea of a block's price as it was, when they choose a turn" {
  price: Price = each(200, 201)
  var trip = trip_past(17, :taken(price))
  trip.signal = :south
  drive_lane(edit trip, :garden)
  expect (turn_to_circle(shopping, trip).block() == 17) == (price == 200)
}

test "a driver has no more hope of a closer space after gardens than after a full street" {
  var trip = trip_past(14, :empty(0))
  for _ in 0..2 {
    trip.signal = :east
    drive_lane(edit trip, :garden)
  }

  expect share_usable(shopping, trip) == 1.0 / 18.0
}

test "two curbs that cost too much price a driver out, whether or not they have room" (
  is_empty: Bool,
) {
  price: Price = each(200, 201)
  look: Look = if is_empty { :empty(price) } else { :taken(price) }
  var trip = trip_past(16, look)
  expect not is_priced_out(shopping, trip)
  trip.signal = :east
  drive_lane(edit trip, look)
  expect is_priced_out(shopping, trip) == (price == 201)
}

test "a driver finds any door from any entrance" (door: Space, gate: u8, number: u8) {
  errand = Errand { ..shopping, door }
  var trip = Trip(streets.entrances[gate % 28], 0)
  while not is_door_street(errand, trip.lane()) {
    expect trip.leg() <= 14
    trip.signal = turn_toward_door(visitor(errand, number: number), errand, trip).heading
    _ = trip.roll(pitch + 1)
  }
}

test "a driver finds any exit from any space" (space: Space, gate: u8, number: u8) {
  driver = Driver { ..visitor(none, number: number), exit: streets.entrances[gate % 28].opposite() }
  var trip = Trip(streets.lane_of(space), 0)
  while trip.lane() != driver.exit {
    expect trip.leg() <= 16
    trip.signal = turn_toward_exit(driver, trip).heading
    _ = trip.roll(pitch + 1)
  }
}

test "a driver who has been around the block across the street comes back to the door's own" {
  var trip = Trip(streets.lane_around(10, :west), 0), blocks = List<Int?>()
  for _ in 0..8 {
    drive_lane(edit trip, :taken(0))
    lane = turn_to_circle(shopping, trip)
    blocks.push(lane.block())
    trip.signal = lane.heading
  }

  expect blocks[..4].all(block => block == 10)
  expect trip.route[5].opposite().block() == 17
}
