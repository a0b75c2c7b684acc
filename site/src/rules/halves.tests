import ./runner { Runner }
import ./samples { gun, hand_timed, shifted, sped_up, steady, steady_run }

// At 5:00/km, each half takes 6,329 s.
test "the halves run from the start reading to Half, and from there to the finish" {
  expect halves(Run(shifted(steady(1, delay: 90), 5, -100))) == Halves { first: 6329, second: 6229 }
}

test "the gun stands in for an unread start, an estimate for Half, and a hand time for the finish" {
  expect halves(steady_run(1, delay: 90, missing: [0])) == Halves { first: 6419, second: 6329 }

  // Of the 100 s that they gained from 15K to 25K, an even pace puts 61 before Half.
  expect halves(Run(shifted(steady(1, missing: [4]), 5, -100)))
    == Halves { first: 6268, second: 6290 }
  expect halves(Run(hand_timed(steady(1, missing: [9]), gun + 12_700)))
    == Halves { first: 6329, second: 6371 }
}

test "someone with no official time has no halves" {
  expect halves(steady_run(1, missing: [9])) is none
  expect halves(steady_run(1, missing: [5, 6, 7, 8, 9])) is none
}

fn is_fast(runner: Runner, outages: List<Outage> = []) -> Bool {
  fast_second_half(Run(runner), outages) is not none
}

test "a second half may be exactly six minutes quicker, or any amount slower" {
  gain = each(-3000, 0, 360, 361, 3000)
  expect is_fast(sped_up(steady(1, delay: 90), gain)) == (gain > 360)
}

test "the wait after the gun counts against a runner whose unread start isn't excused" {
  // One outage is over before the gun, and the other is at 5K.
  outages: List<Outage> = [
    Outage { mat: 0, from: gun - 600, to: gun - 1 },
    Outage { mat: 1, from: gun, to: gun + 2000 },
  ]
  gain = each(160, 161)
  expect is_fast(sped_up(steady(1, delay: 200, missing: [0]), gain), outages: outages)
    == (gain == 161)
}

test "an excused start may have been at its estimate, or as late as an outage and 5K allow" {
  // They really left 200 s after the gun, and couldn't have made 5K if it had been over 900 s.
  (back_up, latest) = each((100, 200), (250, 250), (1200, 900))
  outages: List<Outage> = [
    Outage { mat: 0, from: gun, to: gun + 30 },
    Outage { mat: 0, from: gun + 40, to: gun + back_up },
  ]
  over = each(0, 1)
  runner = sped_up(steady(1, delay: 200, missing: [0]), 360 + (latest - 200) + over)
  expect is_fast(runner, outages: outages) == (over == 1)
}

test "an excused wave jumper's first half is never longer than it is from the gun" {
  gain = each(760, 761)
  runner = sped_up(steady(1, delay: -400, missing: [0]), gain)
  expect is_fast(runner, outages: [Outage { mat: 0, from: gun - 600, to: gun - 300 }])
    == (gain == 761)
}

test "an excused Half may have been at its estimate, or as early as an outage and 15K allow" {
  // The estimate is 6,329 s after the gun, and 2:40/km from 15K would make it 5,475 s.
  (went_down, earliest) = each((6400, 6329), (6200, 6200), (5000, 5475))
  outages: List<Outage> = [
    Outage { mat: 4, from: gun + went_down, to: gun + 6500 },
    Outage { mat: 4, from: gun + 6510, to: gun + 6600 },
  ]
  over = each(0, 1)
  gain = 360 + 2 * (6329 - earliest) + over
  runner = shifted(steady(1, missing: [4]), 9, -gain)
  expect is_fast(runner, outages: outages) == (over == 1)
  expect is_fast(runner) == (gain > 360)
}

test "an outage lets off nobody whom the start and Half did read" {
  outages = List.filled_by(10, mat => Outage { mat, from: gun, to: gun + 20_000 })
  expect is_fast(sped_up(steady(1, missing: [1, 3, 5]), 361), outages: outages)
}
