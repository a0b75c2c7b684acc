import ./samples { gun, hand_timed, steady, steady_run }

test "the official time runs from the start reading to the finish reading" {
  expected = OfficialTime { seconds: 12_658, is_from_gun: false }
  expect steady_run(1, delay: 90).official_time() == expected
  expect steady_run(1, delay: 90, missing: [1, 4, 5, 8]).official_time() == expected
}

test "an estimated start isn't used: the runner is timed from the gun" {
  run = steady_run(1, delay: 90, missing: [0])
  expect run.crossings[0] is :estimated(guess) and guess.at == gun + 90
  expect run.official_time() == OfficialTime { seconds: 12_748, is_from_gun: true }
}

test "a hand time gives an official time, and estimates for the mats on the way to it" {
  run = Run(hand_timed(steady(1, delay: 90, missing: [8, 9]), gun + 90 + 10_500 + 7195))
  expect run.official_time()
    == OfficialTime { seconds: 17_695, is_from_gun: false, is_by_hand: true }
  expect run.crossings[8].estimate()?.at == gun + 90 + 10_500 + 5000
}

test "a hand time never replaces a reading" (at: Time) {
  expect Run(hand_timed(steady(1), at)).crossings == steady_run(1).crossings
}

test "whatever the readings, each mat before the last sighting has a time" (runner: Runner) {
  last = sightings(runner).last()?.mat else return
  run = Run(runner)
  expect run.crossings[..last].all(crossing => crossing.best_time() is not none)
}
