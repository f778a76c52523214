// People on foot, between their cars and their doors. They have no state, since a car's stay says
// where its driver is.
import shading { Rgb, Vec2, srgb }
import ../rules/streets { Space }
import ../rules/town { Car }
import ./layout { forward, sidewalk_offset }
import ./marks { Mark }

const meters_per_tick: F32 = 0.24

// A driver gets out once the car has pulled in.
const ticks_to_get_out = 16

const coats: List<Rgb> = [0xfff2c2, 0xffffff, 0xbff0dc, 0xffd0c4].map(hex => srgb(u32(hex)))

pub fn all_walkers(cars: [Car], now: Int, lag: F32) -> List<Mark> {
  cars.filter_map(
    car => marks.dot(try place_of(car, now, lag), 0.8, coats[car.driver.number % coats.size])
  )
}

// Returns where a car's driver is, if they're on their way to their door or back.
pub fn place_of(car: Car, now: Int, lag: F32) -> Vec2? {
  :parked(stay) = car.stage else return none
  errand = try car.driver.errand
  walked = min(F32(now - stay.since - ticks_to_get_out) - lag, F32(stay.until - now) + lag)
    * meters_per_tick

  // Most drivers are indoors, and this spares working out their paths. A path can be longer than
  // the walk that the rules count, but not by more than a block.
  if walked < 0 or walked > F32(errand.tolerance) / 10 + layout.pitch { return none }
  along_path(path(stay.space, errand.door), walked)
}

// The path leaves the car, follows sidewalks, and steps in at the door.
fn path(space: Space, door: Space) -> [Vec2; 6] {
  (start, end) = (layout.beside(space, sidewalk_offset), layout.beside(door, sidewalk_offset))
  (first_way, last_way) =
    (forward(streets.lane_of(space).heading), forward(streets.lane_of(door).heading))
  is_another_parallel_street =
    first_way.dot(last_way) != 0 and (end - start).cross(first_way).abs() > 20

  // Between parallel streets, it cuts across by the cross street that's nearest to halfway.
  cut = if is_another_parallel_street { cross_street(start.mix(end, 0.5)) } else { end }
  [
    layout.beside(space, layout.curb_offset),
    start,
    start + first_way * (cut - start).dot(first_way),
    end + first_way * (cut - end).dot(first_way),
    end,
    layout.beside(door, sidewalk_offset + 2.5),
  ]
}

// Returns the corner of the sidewalk that's nearest to this place.
fn cross_street(at: Vec2) -> Vec2 {
  local = layout.within_block(at)
  at - local + local.map(x => if x < 0 { -1 } else { 1 }) * (layout.pitch / 2 - sidewalk_offset)
}

fn along_path(corners: [Vec2], distance: F32) -> Vec2? {
  var left = distance
  for k in 1..corners.size {
    length = (corners[k] - corners[k - 1]).length()
    if left < length { return corners[k - 1].mix(corners[k], left / length) }
    left -= length
  }

  none
}
