import ./helpers { shopping }
import ./streets { Heading, Point, pitch }

// Every space and every junction is a whole number of these decimeters from the next.
const stride = 6

// Paces out the streets from one place, and returns how far it was to each other place on them.
fn paced_from(start: Point) -> Map<Point, Int> {
  var paced = Map<Point, Int>(), frontier = Deque<(Point, Int)>()
  frontier.push_back((start, 0))
  while frontier.pop_front() is some((at, walked)) {
    is_on_street = at.x % pitch == 0 or at.y % pitch == 0
    is_downtown = 0 <= at.x <= 7 * pitch and 0 <= at.y <= 5 * pitch
    if not is_on_street or not is_downtown or paced.has(at) { continue }
    paced[at] = walked
    for way in Heading.all {
      next = Point { x: at.x + way.dx * stride, y: at.y + way.dy * stride }
      frontier.push_back((next, walked + stride))
    }
  }

  paced
}

test "a walk is the shortest way along the streets, from any space to any door" (door: Space) {
  set_time_limit(2m)
  (errand, paced) = (Errand { ..shopping, door }, paced_from(streets.point_of(door)))
  for space in 0..streets.space_count {
    expect paced.get(streets.point_of(space)) == errand.walk_from(space)
  }
}
