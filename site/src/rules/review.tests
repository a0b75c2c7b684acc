import random
import ../invent/race
import ./awards
import ./runner { Division, Reading }
import ./samples { gun, steady, steady_run }
import ./unofficial { likely_chip_time }

test "an entry has a gap for each miss, and a split for each segment, up to where they stopped" {
  var runners = List.filled_by(5, i => steady(i, delay: i * 20, missing: [2]))
  runners.push(steady(9, delay: 30, missing: [0, 2, 6, 7, 8, 9]))
  entry = Review(runners).entries[5]
  expect entry.gaps() == [
    Gap { mat: 0, at: gun + 30, outage: none },
    Gap { mat: 2, at: gun + 3030, outage: Outage { mat: 2, from: gun + 2999, to: gun + 3081 } },
  ]
  expect entry.splits.map(it => it.is_estimated) == [true, true, true, false, false]
  expect entry.splits.all(it => it.pace == 300)
}

test "repeating and shuffling a race's readings changes nothing in its review" {
  plain = race.invent(1).runners
  var noisy = copy plain, rng = random.new(1)
  for edit runner in noisy {
    repeats = runner.readings.map(it => Reading { mat: it.mat, at: it.at + rng.below(90) })
    runner.readings.append(repeats)
    rng.shuffle(edit runner.readings)
  }

  (expected, found) = (Review(plain), Review(noisy))
  expect found.outages == expected.outages
  for i, entry in found.entries {
    twin = expected.entries[i]
    expect entry.run.crossings == twin.run.crossings and entry.concerns == twin.concerns
    expect entry.gaps() == twin.gaps() and entry.splits == twin.splits
  }
}

// A model of hand times, which gives the runner a finish reading and keeps the outages.
fn as_if_read(review: Review, times: HandTimes) -> List<Entry> {
  review.entries.map(entry => {
    var runner = entry.run.runner
    if times.get(entry.bib) is some(at) { runner.readings.push(Reading { mat: 9, at }) }
    judged(Run(runner), review.outages)
  })
}

fn expect_judged_as_if_read(review: Review, times: HandTimes) {
  (found, expected) = (review.with_hand_times(times), as_if_read(review, times))
  for i, entry in found {
    twin = expected[i]
    expect entry.run.is_hand_timed() == times.has(entry.bib)
    expect entry.run.crossings[..9] == twin.run.crossings[..9]
    expect entry.run.official_time()?.seconds == twin.run.official_time()?.seconds
    expect entry.concerns == twin.concerns and entry.gaps() == twin.gaps()
    expect entry.splits == twin.splits and likely_chip_time(entry.run) == likely_chip_time(twin.run)
    expect awards.takes_verdict(entry) == awards.takes_verdict(twin)
  }

  for division in Division.all {
    expect awards.podium(found, Map(), division) == awards.podium(expected, Map(), division)
  }
}

test "a hand timed run is judged as if the finish mat had read it, whichever mats missed it" {
  pattern = each(0..512)
  missing = List.filled_by(10, mat => Mat(mat)).filter(mat => mat == 9 or (pattern >> mat) & 1 == 1)
  field = List.filled_by(5, i => steady(i, delay: i * 20, missing: [0, 8, 9]))
  review = Review(field + [steady(9, delay: 30, missing: missing)])

  // They come in at an impossible pace, with a surge, with a gain, steadily, or after a long stop.
  for seconds in [12_031, 12_450, 12_550, 12_688, 30_000] {
    expect_judged_as_if_read(review, Map.of([9], bib => (bib, Time(gun + seconds))))
  }
}

test "so is everyone whom the finish mat missed in an invented race" {
  number = each(1, 35, 180, 895)
  review = Review(race.invent(number).runners)
  var times = HandTimes(), rng = random.new(number)
  for entry in review.entries {
    if entry.run.official_time() is not none { continue }
    last = entry.run.crossings.filter_map(it => it.recorded_time()).max() else panic("it's read")
    times[entry.bib] = last + 1 + rng.below(4000)
  }

  expect times.size >= 20
  expect_judged_as_if_read(review, times)
}

test "a saved time that would have been refused is ignored" {
  review = Review([steady(1), steady(2, missing: [9])])
  times =
    Map.of([(1, gun + 13_000), (2, gun + 12_000), (3, gun + 13_000)], it => (it.0, Time(it.1)))
  expect review.with_hand_times(times) == review.entries
}

test "a runner who vanished isn't counted in a Finish outage that they'd have had to stop for" {
  // At 20:00 a kilometer, they were due at the last moment that their bounds allow.
  run = steady_run(1, pace: 1200, missing: [8, 9])
  (at_40k, due, lag) = (gun + 48_000, gun + 50_634, each(0, 1))
  outages = [
    Outage { mat: 8, from: at_40k - 30, to: at_40k + 30 },
    Outage { mat: 9, from: due + lag, to: due + 100 },
  ]
  expect hiding(outages, run) == outages[..2 - lag]
}
