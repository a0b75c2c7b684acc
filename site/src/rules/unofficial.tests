import ./samples { gun, hand_timed, steady, steady_run }

test "only a runner who's timed from the gun has a time from their estimated start" {
  expect from_estimated_start(steady_run(1, delay: 90, missing: [0])) == 12_658
  expect from_estimated_start(steady_run(1, delay: -400, missing: [0])) == 12_658
  by_hand = Run(hand_timed(steady(1, delay: 90, missing: [0, 9]), gun + 13_000))
  expect from_estimated_start(by_hand) == 12_910
  expect from_estimated_start(steady_run(1, delay: 90, missing: [1])) is none
  expect from_estimated_start(steady_run(1, delay: 90, missing: [0, 9])) is none
}

test "an estimated finish gives a projection, and no official time" {
  run = steady_run(1, delay: 90, missing: [9])
  expect run.official_time() is none
  expect to_estimated_finish(run) == 12_658
}

test "a runner who stopped has no projection, and no official time" {
  run = steady_run(1, missing: [7, 8, 9])
  expect run.official_time() is none and to_estimated_finish(run) is none
  expect run.crossings[7] is :not_reached
}

test "a hand time leaves nothing to guess, if the start was read" {
  run = Run(hand_timed(steady(1, delay: 90, missing: [8, 9]), gun + 90 + 10_500 + 7195))
  expect to_estimated_finish(run) is none and likely_chip_time(run) is none
}
