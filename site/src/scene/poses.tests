import ../rules/downtown { Downtown }
import ../rules/driver { Driver, Errand }
import ../rules/helpers { shopping, visitor }
import ../rules/study { Study }

test "no car ever jumps, whether it's turning, parking or pulling out" {
  var study = Study(1)
  for _ in 0..3000 {
    before = study.yours.town.cars.map(car => (car.stage is :gone, pose_of(car, study.now, 0).at))
    study.step()
    for id, (was_gone, at) in before {
      car = study.yours.town.cars[id]
      if was_gone or car.stage is :gone { continue }
      expect (pose_of(car, study.now, 1).at - at).length() < 0.6
      expect (pose_of(car, study.now, 0).at - at).length() < 2.3
    }
  }
}

// Whether this place is inside the space's painted lines, which are 6.6 by 3 meters.
fn is_in_bay(at: Vec2, space: streets.Space) -> Bool {
  (local, ahead) =
    (at - layout.beside(space, parking_offset), forward(streets.lane_of(space).heading))
  local.dot(ahead).abs() < 3.3 and local.cross(ahead).abs() < 1.5
}

// A crowd comes for a few minutes at one door, so its curb has a queue and its spaces keep changing
// hands.
test "no two cars are ever drawn in one space" (door: streets.Space, seed: u8) {
  set_time_limit(3m)
  var downtown = Downtown()
  for now in 0..700 {
    driver = Driver {
      ..visitor(Errand { ..shopping, door, minutes: 2 + now % 7, tolerance: 400 }, number: now),
      entrance: streets.entrances[(now / 5 + seed) % 28],
    }

    downtown.step(now, if now % 5 == 0 { [driver].list() } else { [] })
    places = downtown.town.cars.filter_map(car => {
      if car.trip.lane() == streets.lane_of(door) { pose_of(car, now, 0).at } else { none }
    })

    for space in door / 7 * 7..door / 7 * 7 + 7 {
      expect places.count(at => is_in_bay(at, space)) <= 1
    }
  }

  expect downtown.outcomes.found_space > 7
}
