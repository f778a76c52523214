// The rules of the road: traffic lights, and keeping a distance from the car in front.
import ./clock { Tick }
import ./streets { Along, Heading, Junction, Lane, pitch }
import ./town { Car }
import ./trip { Trip }

// Cars in a queue are this far apart, from middle to middle.
pub const gap = 74

// One more car than this would have to wait in the junction behind.
const cars_per_lane = (pitch - 2 * streets.stop_line) / gap + 1

// Downtown's lanes hold 1,148 cars, and if they all filled up, nobody could ever move again.
const most_cars = 700

// Half of the cycle is about the time that a block takes, and neighboring lights alternate. So a
// car that goes straight on rides a green wave.
const light_cycle = 88
const green_ticks = 36

pub fn is_green(junction: Junction, heading: Heading, now: Tick) -> Bool {
  turn = junction.column + junction.row + Int(heading)
  (now + turn * light_cycle / 2).floor_mod(light_cycle) < green_ticks
}

// Where the cars are in each lane, as of the start of a tick.
pub type Road { lanes: List<List<Along>>, car_count: Int = 0 }

// The grid has a ring of junctions outside downtown.
const grid_columns = streets.columns + 3
const grid_rows = streets.rows + 3

fn index_of(lane: Lane) -> Int {
  ((lane.from.row + 1) * grid_columns + lane.from.column + 1) * 4 + Int(lane.heading)
}

pub fn Road.new() -> Road {
  Road { lanes: List.filled(grid_columns * grid_rows * 4, []) }
}

pub fn Road.survey(edit self, cars: [Car]) {
  for edit lane in @lanes { lane.clear() }
  @car_count = 0
  for car in cars {
    if car.is_driving() { @add(car.trip) }

    // The cars behind also keep their distance from its space, so none can take that too soon.
    if car.is_pulling_out() { @lanes[index_of(car.trip.lane())].push(car.trip.start) }
  }
}

// A car that joins a lane is added at once, so that no other takes the same opening.
pub fn Road.add(edit self, trip: Trip) {
  @lanes[index_of(trip.lane())].push(trip.along)
  @car_count += 1
}

pub fn Road.can_admit(self, entrance: Lane) -> Bool {
  @car_count < most_cars and @room_to_enter(entrance) > 0
}

pub fn Road.is_full(self, lane: Lane) -> Bool { @lanes[index_of(lane)].size >= cars_per_lane }

// Returns how far a car could drive into the lane from its start.
pub fn Road.room_to_enter(self, lane: Lane) -> Int {
  if @is_full(lane) { return 0 }
  max((@lanes[index_of(lane)].min() else pitch) - gap, 0)
}

// A parked car can nose out between two that are queuing, or a jam would trap it for good.
pub fn Road.can_pull_out(self, lane: Lane, along: Along) -> Bool {
  @lanes[index_of(lane)].all(other => (other - along).abs() > gap / 3)
}

// Returns how far a car can go before it has to stop. Anyone may turn right on red.
pub fn Road.room_ahead(self, trip: Trip, now: Tick) -> Int {
  lane = trip.lane()
  var room = pitch - trip.along
  if trip.signal is some(heading) {
    if heading == lane.heading.right() or is_green(lane.to(), lane.heading, now) {
      room += @room_to_enter(lane.turn(heading))
    }
  }

  for other in @lanes[index_of(lane)] {
    if other > trip.along { room = min(room, other - trip.along - gap) }
  }

  max(room, 0)
}
