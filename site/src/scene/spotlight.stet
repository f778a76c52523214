// Shows the town as one driver knows it: the way they've come, the spaces they've passed, their
// door and how far from it they'll walk. Everything else is dimmed.
import shading { Rgb, Vec2, srgb, vec2, white }
import ../rules/driver { Errand }
import ../rules/streets
import ../rules/town { Car }
import ../rules/trip { Sighting, Trip }
import ./cars
import ./layout { forward, lane_offset }
import ./marks { Mark }
import ./poses { Pose }
import ./view
import ./walkers

const taken = srgb(0x8b93a7)
const usable = srgb(0x5cf29a)
const too_far = srgb(0x2f6fe0)
const too_dear = srgb(0xff5c9e)
const goal = srgb(0xffe066)

pub fn marks_for(car: Car, now: Int, lag: F32) -> List<Mark> {
  color = cars.color_of(car) else return []
  pose = poses.pose_of(car, now, lag)
  var all: List<Mark> = [
    Mark { center: pose.at, half_size: vec2(3000, 3000), color: view.backdrop.with_alpha(0.86) },
  ]
  all.append(route(car.trip, pose, if car.is_driving() { color } else { white }))
  if car.driver.errand is some(errand) {
    all.append(reach(errand))
    all.append(destination(errand))
    all.append(car.trip.sightings.map(seen => sighting(seen, errand)))
  }

  all.push(Mark {
    center: pose.at,
    half_size: vec2(2.8, 1.4),
    color: white.opaque(),
    corner: 0.9,
    facing: pose.facing,
  })

  all.push(Mark { ..marks.dot(pose.at, 6.5, white), line: 0.8 })
  if walkers.place_of(car, now, lag) is some(at) { all.push(marks.dot(at, 1.6, white)) }
  all
}

// The line runs from corner to corner, and ends at the car.
fn route(trip: Trip, pose: Pose, color: Rgb) -> List<Mark> {
  first = trip.route[0]
  var corners: List<Vec2> = [
    layout.meters(first.point(trip.start)) + forward(first.heading.right()) * lane_offset,
  ]
  for leg in 1..trip.route.size {
    if leg == trip.leg() and trip.along < streets.stop_line { break }
    (before, after) = (trip.route[leg - 1].heading, trip.route[leg].heading)
    aside =
      forward(after.right()) + (if before == after { Vec2.zero() } else { forward(before.right()) })
    corners.push(layout.meters(trip.route[leg].from.point()) + aside * lane_offset)
  }

  corners.push(pose.at)
  List.filled_by(
    corners.size - 1,
    k => marks.line(corners[k], corners[k + 1], 1.1, color.with_alpha(0.7)),
  )
}

// A line runs along the sidewalk, beside each space that's within the driver's walk.
fn reach(errand: Errand) -> List<Mark> {
  var lines = List<Mark>()
  for space in 0..streets.space_count {
    if errand.walk_from(space) > errand.tolerance { continue }
    lines.push(Mark {
      center: layout.beside(space, layout.sidewalk_offset),
      half_size: vec2(layout.space_length / 2, 0.4),
      color: goal.with_alpha(0.6),
      facing: forward(streets.lane_of(space).heading),
    })
  }

  lines
}

fn destination(errand: Errand) -> List<Mark> {
  door = layout.beside(errand.door, layout.sidewalk_offset + 3)
  [marks.dot(door, 2.4, goal), Mark { ..marks.dot(door, 4.2, goal), line: 0.6 }]
}

// A later sighting of a space covers an earlier one.
fn sighting(seen: Sighting, errand: Errand) -> Mark {
  color = match seen.look {
    :taken(_) | :garden => taken
    :empty(price) if not errand.can_afford(price) => too_dear
    :empty(_) if errand.walk_from(seen.space) > errand.tolerance => too_far
    :empty(_) => usable
  }

  Mark {
    center: layout.beside(seen.space, layout.parking_offset),
    half_size: vec2(2.6, 1.25),
    color: color.opaque(),
    corner: 0.8,
    facing: forward(streets.lane_of(seen.space).heading),
  }
}
