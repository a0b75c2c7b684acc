import ./concern { Concerns, concerns }
import ./runner { Runner }
import ./samples { gun, shifted, steady, steady_run }

test "a gap goes to the nearest outage that the runner could have met" {
  outages = [0, 400].map(from => Outage { mat: 2, from: gun + 3000 + from, to: gun + 3100 + from })
  (mat, ahead, behind, expected) = each(
    (2, 700, 700, some(outages[1])),
    (2, 700, 99, outages[0]),
    (2, 199, 99, none),
    (3, 700, 700, none),
  )
  at = gun + 3000 + 300
  guess = Estimate { at, earliest: at - ahead, latest: at + behind }
  expect nearest_excuse(outages, steady_run(1), none, mat, guess) == expected
}

test "a runner is excused for as long as they could have met the outage" {
  down = Outage { mat: 2, from: gun + 2900, to: gun + 3100 }

  // Nobody covers 5 km in under 800 seconds, so these two could be 700 ahead of their estimates.
  expect concerns(steady_run(1, delay: 800, missing: [2]), [down]).unexcused() == []
  expect concerns(steady_run(1, delay: 801, missing: [2]), [down]).unexcused() == [2]
}

test "whoever crosses a mat while it's down is excused there, however long they stopped for" {
  (mat, stop) = (each(0..=9), each(1..=9))
  runner = shifted(steady(1, delay: 60), stop, each(1977, 4000, 10 * 3600))
  at = runner.readings[mat].at
  seen = Runner { ..runner, readings: runner.readings.filter(it => it.mat != mat) }
  expect concerns(Run(seen), [Outage { mat, from: at - 30, to: at + 30 }]).unexcused() == []
}

test "an unread finish is excused by a Finish outage that ends once they could have got there" {
  run = steady_run(1, pace: each(160, 300, 1199), missing: [9])
  at_40k = run.crossings[8].recorded_time() else panic("40K read them")

  // The last 2,195 m take 351 s at 2:40/km, and 2,634 s at 20:00/km.
  (mat, seconds) = (each(8, 9), each(-1, 350, 351, 2634, 2695, 7200))
  late = Outage { mat, from: at_40k + seconds - 60, to: at_40k + seconds }
  expect concerns(run, [late]).is_flagged() != (mat == 9 and seconds >= 351)
}

test "an early starter's unread start is excused by any Start outage that was long before it" {
  long_before = Outage { mat: start, from: gun - 1800, to: gun - 1700 }
  (delay, pace) = each((-400, 300), (-590, 250))
  run = steady_run(1, delay: delay, pace: pace, missing: [0])
  expect concerns(run, []).early_start is not none and concerns(run, []).unexcused() == [0]
  found = concerns(run, [long_before])
  expect found == Concerns { ..concerns(run, []), gaps: found.gaps } and found.unexcused() == []
  expect concerns(run, [Outage { ..long_before, mat: 1 }]).unexcused() == [0]
}

test "a Start outage before the gun excuses no other mat, and nobody who isn't flagged as early" {
  long_before = Outage { mat: start, from: gun - 1800, to: gun - 1700 }
  expect concerns(steady_run(1, delay: -120, missing: [0]), [long_before]).unexcused() == [0]
  expect concerns(steady_run(1, delay: -121, missing: [0]), [long_before]).unexcused() == []
  expect concerns(steady_run(1, delay: -400, missing: [0, 3]), [long_before]).unexcused() == [3]
}

test "an early starter isn't excused by an outage that began once they must have set off" {
  // One was at 5K 660 s after the gun, and one at 10K after 1,460 s. Both had left 140 s before it.
  run = each(
    steady_run(1, delay: -590, pace: 250, missing: [0]),
    steady_run(1, delay: -540, pace: 200, missing: [0, 1]),
  )
  lag = each(0, 1)
  found = concerns(run, [Outage { mat: start, from: gun - 140 + lag, to: gun - 60 }])
  expect found.early_start == :certain(140) and found.unexcused().has(start) == (lag == 1)
}

test "an early start is put down to the nearest outage that could have taken it" {
  run = steady_run(1, delay: -400, missing: [0])
  outages = [-1800, -700, -100].map(at => Outage { mat: start, from: gun + at, to: gun + at + 90 })
  expect concerns(run, outages).gaps[0].outage == outages[1]
}
