import ./samples { gun, shifted, steady, steady_run }

// A steady runner passes 10K in the middle of this.
const down = Outage { mat: 2, from: gun + 2900, to: gun + 3100 }

fn stretch_after_shift(mat: Mat, seconds: Int, pace: Int = 300) -> OddStretch? {
  concerns(Run(shifted(steady(1, pace: pace), mat, seconds)), []).stretch
}

test "an even run isn't flagged, and nor is stopping" {
  expect not concerns(steady_run(1), []).is_flagged()
  expect not concerns(steady_run(1, missing: [6, 7, 8, 9]), []).is_flagged()
}

test "a missed reading is flagged, unless that mat was down at the time" {
  expect not concerns(steady_run(1, missing: [2]), [down]).is_flagged()
  expect concerns(steady_run(1, missing: [2]), []).is_flagged()
  expect concerns(steady_run(1, missing: [2, 3]), [down]).unexplained == [3]
}

test "a runner is excused for as long as they could have met the outage" {
  // Nobody covers 5 km in under 800 seconds, so these two could be 700 ahead of their estimates.
  expect concerns(steady_run(1, delay: 800, missing: [2]), [down]).unexplained == []
  expect concerns(steady_run(1, delay: 801, missing: [2]), [down]).unexplained == [2]
}

test "an outage doesn't hide a shortcut" {
  found = concerns(Run(shifted(steady(1, delay: 700, missing: [2]), 3, -1500)), [down])
  expect found.unexplained == []
  expect found.stretch == OddStretch { from: 1, to: 3, pace: 150, oddity: :too_fast }
}

test "a surge takes under three quarters of the runner's average so far" {
  expect stretch_after_shift(7, -375) is none
  expect stretch_after_shift(7, -380)
    == OddStretch { from: 6, to: 7, pace: 224, oddity: :surge(300) }
}

test "2:40 and 20:00 a kilometer are the limits" {
  expect stretch_after_shift(1, -100, pace: 180) is none
  expect stretch_after_shift(1, -101, pace: 180)?.oddity == :too_fast
  expect stretch_after_shift(9, 1976) is none
  expect stretch_after_shift(9, 1977)?.oddity == :stall
}

test "starting on the gun is fine, and a second before it isn't" {
  expect concerns(steady_run(1), []).seconds_early is none
  expect concerns(steady_run(1, delay: -1), []).seconds_early == 1
}
