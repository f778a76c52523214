test "the two downtowns stay alike until one is changed, and then only that one changes" {
  var study = Study(1, start: 9 * clock.ticks_per_hour), unchanged = copy study
  study.yours.meters.paint(8, 300)
  for _ in 0..clock.ticks_per_hour {
    study.step()
    unchanged.step()
  }

  expect unchanged.yours.town == unchanged.untouched.town
  expect study.untouched.town == unchanged.untouched.town
  expect study.yours.outcomes.takings > 0 and study.untouched.outcomes.takings == 0
}
