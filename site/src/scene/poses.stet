// Where a car is drawn. The rules only say how far along a lane it is, so this rounds its turns and
// steers it in and out of its space.
import shading { Vec2, mix, saturate, smoothstep }
import ../rules/streets
import ../rules/town { Car, Stay }
import ../rules/trip { Trip }
import ./layout { forward, lane_offset, parking_offset }

// The first part of each lane crosses a junction. This is its length, in the rules' decimeters.
const crossing = F32(2 * streets.stop_line)

const ticks_to_pull_in: F32 = 12

pub data Pose { at: Vec2, facing: Vec2 }

// A frame shows the moment `lag` of a tick before `now`, so that cars glide between ticks.
pub fn pose_of(car: Car, now: Int, lag: F32) -> Pose {
  if car.stage is :parked(stay) {
    progress = saturate((F32(now - stay.since) + 1 - lag) / ticks_to_pull_in)
    return pulling_in(car, stay, progress)
  }

  along = F32(car.trip.along) - F32(car.speed) * lag
  facing = (point_on(car.trip, along + 14) - point_on(car.trip, along - 14)).normalize_or_zero()
  Pose { at: point_on(car.trip, along), facing }
}

fn pulling_in(car: Car, stay: Stay, progress: F32) -> Pose {
  heading = car.trip.lane().heading
  (ahead, right) = (forward(heading), forward(heading.right()))
  space = layout.beside(stay.space, parking_offset)
  if progress == 1 { return Pose { at: space, facing: ahead } }

  run_up = F32(streets.along_of(stay.space) - car.trip.along + car.speed) / 10
  sideways = (parking_offset - lane_offset) * smoothstep(1, 0, progress)
  Pose {
    at: space - ahead * (run_up * (1 - progress).powi(2)) - right * sideways,
    facing: (ahead + right * (progress * (1 - progress) * 2)).normalize_or_zero(),
  }
}

// Returns the point that's `along` the trip's present lane, which may be a little before its start.
fn point_on(trip: Trip, along: F32) -> Vec2 {
  lane = trip.lane()
  before = trip.route[max(trip.leg() - 1, 0)].heading
  junction = layout.meters(lane.from.point())
  (reach, distance) = (crossing / 20, (along - crossing / 2) / 10)
  (old_side, new_side) = (forward(before.right()), forward(lane.heading.right()))

  if along <= 0 {
    return junction + forward(before) * distance + old_side * lane_offset
  }

  if along >= crossing or before == lane.heading {
    return junction + forward(lane.heading) * distance + new_side * offset(trip, along)
  }

  entry = junction - forward(before) * reach + old_side * lane_offset
  corner = junction + (old_side + new_side) * lane_offset
  exit = junction + forward(lane.heading) * reach + new_side * lane_offset
  t = along / crossing
  entry.mix(corner, t).mix(corner.mix(exit, t), t)
}

// Only a trip that began in a space starts partway along its first lane.
fn offset(trip: Trip, along: F32) -> F32 {
  if trip.leg() > 0 or trip.start == 0 { return lane_offset }
  mix(parking_offset, lane_offset, smoothstep(0, F32(streets.merging), along - F32(trip.start)))
}
