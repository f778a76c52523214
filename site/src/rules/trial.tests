import ./helpers { everywhere, garden_plan, shopping }
import ./study { Study }

// Returns how many found a space, gave up, were priced out and were still looking.
fn endings(plan: Plan) -> (Int, Int, Int, Int) {
  trial = Trial.of(plan)
  outcomes = trial.outcomes
  expect trial.by_means.map(share => share.errands) == [1142, 1105, 689]
  expect trial.by_destination.map(share => share.errands) == [343, 639, 180, 304, 1470]
  expect trial.by_means.sum(share => share.found) == outcomes.found_space
  expect trial.by_destination.sum(share => share.found) == outcomes.found_space
  expect outcomes.found_space + outcomes.gave_up + outcomes.priced_out + trial.looking == 2936
  (outcomes.found_space, outcomes.gave_up, outcomes.priced_out, trial.looking)
}

test "a plan that's left alone meets the same day as the running town's twin" {
  set_time_limit(10m)
  expect endings(plan.left_alone) == (2831, 92, 0, 13)

  var running = Study(study.page_seed)
  while running.now < clock.ticks_per_day { running.step() }
  expect Trial.of(plan.left_alone).outcomes == running.untouched.outcomes
}

test "a flat price and automatic prices each send some drivers home" {
  set_time_limit(10m)
  expect endings(everywhere(:painted(200))) == (1787, 0, 1137, 12)
  expect endings(everywhere(:automatic)) == (2542, 23, 359, 12)
}

test "in a town that's all gardens, those who never got in are counted too" {
  set_time_limit(10m)
  expect endings(garden_plan()) == (0, 2562, 0, 374)
}

// The errand takes an hour and a half.
expect [299, 300, 749, 750].map(budget => Means.of(Errand { ..shopping, budget }))
  == [:low, :middling, :middling, :high]
