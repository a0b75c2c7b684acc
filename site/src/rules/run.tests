import ./samples { gun, steady_run }

test "the official time runs from the start reading to the finish reading" {
  expected = OfficialTime { seconds: 12_658, is_from_gun: false }
  expect steady_run(1, delay: 90).official_time() == expected
  expect steady_run(1, delay: 90, missing: [1, 4, 5, 8]).official_time() == expected
}

test "an estimated start isn't used: the runner is timed from the gun" {
  run = steady_run(1, delay: 90, missing: [0])
  expect run.crossings[0] is :estimated(guess) and guess.at == gun + 90
  expect run.official_time() == OfficialTime { seconds: 12_748, is_from_gun: true }
}

test "an estimated finish gives a projection, and no official time" {
  run = steady_run(1, delay: 90, missing: [9])
  expect run.official_time() is none
  expect run.projected_seconds() == 12_658
}

test "a runner who stopped has neither" {
  run = steady_run(1, missing: [7, 8, 9])
  expect run.official_time() is none and run.projected_seconds() is none
  expect run.crossings[7] is :not_reached
}

test "whatever the readings, each mat before the last sighting has a time" (runner: Runner) {
  last = sightings(runner).last()?.mat else return
  run = Run(runner)
  expect run.crossings[..last].all(crossing => crossing.best_time() is not none)
}
