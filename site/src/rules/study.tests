import ./helpers { at_opening, city_hall }
import ./tally { Census, Outcomes }

test "the two downtowns stay alike until one is changed, and then only that one changes" {
  var study = Study(1, start: 9 * clock.ticks_per_hour), unchanged = copy study
  study.yours.meters.paint(city_hall, 300)
  for _ in 0..clock.ticks_per_hour {
    study.step()
    unchanged.step()
  }

  expect unchanged.yours.town == unchanged.untouched.town
  expect study.untouched.town == unchanged.untouched.town
  expect study.yours.outcomes.takings > 0 and study.untouched.outcomes.takings == 0
}

// How the errands ended in each downtown, and the percentage of your driving that was circling.
data Day { yours: Outcomes, untouched: Outcomes, circling: F64 }

fn run_to_midnight(edit study: Study) -> Day {
  (yours, untouched) = (study.yours.outcomes, study.untouched.outcomes)
  var circling = 0, driving = 0
  while study.now < clock.ticks_per_day {
    study.step()
    census = Census.of(study.yours.town)
    circling += census.circling
    driving += census.driving()
  }

  Day {
    yours: study.yours.outcomes.since(yours),
    untouched: study.untouched.outcomes.since(untouched),
    circling: 100.0 * F64(circling) / F64(driving),
  }
}

test "by midnight, automatic prices price out under 350, and the twin is as it always was" {
  set_time_limit(5m)
  var study = at_opening()
  for block in 0..35 { study.yours.meters.automate(block) }
  day = run_to_midnight(edit study)
  expect day.yours.priced_out < 350 and day.yours.found_space > 1950
  expect day.circling.to_fixed(0) == "13"
  expect (day.untouched.found_space, day.untouched.gave_up) == (2261, 81)
}

test "at $8 everywhere, those who remember free spaces see the price and leave" {
  set_time_limit(5m)
  var study = at_opening()
  for block in 0..35 { study.yours.meters.paint(block, 800) }
  day = run_to_midnight(edit study)
  expect day.yours.gave_up < 15 and day.circling < 3.0
}
