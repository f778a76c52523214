import ../rules/study { Study }

test "no car ever jumps, whether it's turning, parking or pulling out" {
  var study = Study(1)
  for _ in 0..3000 {
    before = study.yours.town.cars.map(car => (car.stage is :gone, pose_of(car, study.now, 0).at))
    study.step()
    for id, (was_gone, at) in before {
      car = study.yours.town.cars[id]
      if was_gone or car.stage is :gone { continue }
      expect (pose_of(car, study.now, 1).at - at).length() < 0.6
      expect (pose_of(car, study.now, 0).at - at).length() < 2.3
    }
  }
}
