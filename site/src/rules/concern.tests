import ./runner { Runner }
import ./samples { gun, shifted, sped_up, steady, steady_run }

// A steady runner passes 10K in the middle of this.
const down = Outage { mat: 2, from: gun + 2900, to: gun + 3100 }

fn stretch_after_shift(mat: Mat, seconds: Int, pace: Int = 300) -> OddStretch? {
  concerns(Run(shifted(steady(1, pace: pace), mat, seconds)), []).stretches.first()
}

test "an even run isn't flagged, and nor is stopping" {
  expect not concerns(steady_run(1), []).is_flagged()
  expect not concerns(steady_run(1, missing: [6, 7, 8, 9]), []).is_flagged()
}

test "a missed reading is flagged, unless that mat was down at the time" {
  expect not concerns(steady_run(1, missing: [2]), [down]).is_flagged()
  expect concerns(steady_run(1, missing: [2]), []).is_flagged()
  expect concerns(steady_run(1, missing: [2, 3]), [down]).unexcused() == [3]
}

test "an outage doesn't hide a shortcut" {
  found = concerns(Run(shifted(steady(1, delay: 700, missing: [2]), 3, -1500)), [down])
  expect found.unexcused() == []
  expect found.stretches.first() == OddStretch { from: 1, to: 3, pace: 150, oddity: :too_fast }
}

test "a surge takes under three quarters of the runner's average so far" {
  expect stretch_after_shift(7, -375) is none
  expect stretch_after_shift(7, -380)
    == OddStretch { from: 6, to: 7, pace: 224, oddity: :surge(300) }
}

test "2:40 and 20:00 a kilometer are the limits" {
  expect stretch_after_shift(1, -100, pace: 180) is none
  expect stretch_after_shift(1, -101, pace: 180)?.oddity == :too_fast
  expect stretch_after_shift(9, 1976) is none
  expect stretch_after_shift(9, 1977)?.oddity == :stall
}

test "starting on the gun is fine, and a second before it isn't" {
  expect concerns(steady_run(1), []).early_start is none
  expect concerns(steady_run(1, delay: -1), []).early_start == :certain(1)
}

// The start mat is down from the previous wave's gun until two minutes after this one's.
const start_down = Outage { mat: 0, from: gun - 600, to: gun + 120 }

fn without_start(mat: Mat, seconds: Int) -> Concerns {
  concerns(Run(shifted(steady(1, delay: 60, missing: [0]), mat, seconds)), [start_down])
}

test "an outage at the start doesn't hide a surge" {
  // 30K–35K is at 2:50. Even with an 800 s first 5K, the 30 km before it took 8,300 s.
  found = without_start(7, -650)
  expect found.unexcused() == []
  expect found.stretches.first() == OddStretch { from: 6, to: 7, pace: 170, oddity: :surge(277) }
}

test "with no start reading, a surge has to be one whenever the runner started" {
  halves = Halves { first: 6389, second: 5869 }
  found = without_start(7, -460)
  expect found == Concerns { fast_second_half: halves, gaps: found.gaps }
  expect found.unexcused() == []
  expect without_start(7, -465).stretches.first()?.pace == 207
}

test "an outage at the start doesn't hide a runner who can't have waited for the gun" {
  // At 4:10 they take 1,250 s to 5K, and nobody takes under 800.
  early = each(450, 451, 590)
  found = concerns(steady_run(1, delay: -early, pace: 250, missing: [0]), [start_down])
  expect found.unexcused() == []
  expect found.early_start
    == if early == 450 { none } else { some(EarlyStart.certain(early - 450)) }
}

test "a start that looks early is flagged only if the mat worked for as long as they could wait" {
  run = steady_run(1, delay: -400, missing: [0])
  before_gun = Outage { mat: 0, from: gun - 450, to: gun - 350 }
  found = concerns(run, [before_gun])
  expect found == Concerns { early_start: :probable(400), gaps: found.gaps }
  expect found.unexcused() == []

  // They were at 5K 1,100 s after the gun, so they could have left up to 300 s after it.
  from = each(300, 301)
  after_gun = Outage { mat: 0, from: gun + from, to: gun + 400 }
  expect concerns(run, [before_gun, after_gun]).is_flagged() == (from == 301)
}

test "a runner who loses a reading to an outage and drops out later isn't flagged" {
  // If 10K was the last mat that they crossed, nothing shows that they got there.
  last = each(2..=7)
  var runner = steady(1, missing: [2])
  runner.readings.retain(reading => reading.mat <= last)
  expect not concerns(Run(runner), [down]).is_flagged()
  expect concerns(Run(runner), []).is_flagged() == (last > 2)
}

test "one who drops out after 40K is asked about the finish alone" {
  found = concerns(steady_run(1, missing: [2, 9]), [down])
  expect found == Concerns { gaps: found.gaps } and found.unexcused() == [9]
}

test "a Finish outage doesn't excuse a long stop that was recorded" {
  later = Outage { mat: 9, from: gun + 9 * 3600, to: gun + 10 * 3600 }
  expect concerns(Run(shifted(steady(1), 9, 1977)), [later]).stretches.first()?.oddity == :stall
  found = concerns(Run(shifted(steady(1, missing: [9]), 8, 4501)), [later])
  expect found.stretches.first()?.oddity == :stall and found.unexcused() == []
}

test "a fast second half flags a run by itself" {
  found = concerns(Run(sped_up(steady(1), 361)), [])
  halves = Halves { first: 6329, second: 5968 }
  expect found == Concerns { fast_second_half: halves }
  expect found.is_flagged()
}

test "an outage at Half doesn't flag a runner whose estimate there is too late" {
  // They lose five minutes just after Half, and an even pace puts three of them before it.
  real = sped_up(shifted(steady(1), 5, 300), 600)
  seen = Run(Runner { ..real, readings: real.readings.filter(it => it.mat != 4) })
  expect not concerns(Run(real), []).is_flagged()
  expect concerns(seen, []).fast_second_half is not none
  expect not concerns(seen, [Outage { mat: 4, from: gun + 6320, to: gun + 6620 }]).is_flagged()
}

test "a fast second half ranks after an odd stretch, and before an early start or a miss" {
  runners = [
    shifted(steady(1), 7, -800),
    shifted(steady(2), 7, -400),
    shifted(steady(3, pace: 1100), 2, 600),
    sped_up(steady(4, delay: -1, missing: [2]), 361),
    steady(5, delay: -1, missing: [2]),
    steady(6, missing: [2]),
  ]
  found = runners.map(runner => concerns(Run(runner), []))
  expect found[..4].all(it => it.fast_second_half is not none)
  expect found.map(it => it.rank()) == [0, 1, 2, 3, 4, 5]
}
