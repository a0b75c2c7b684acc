import random
import ../invent/race
import ./runner { Reading }
import ./samples { gun, steady }

test "an entry has a gap for each miss, and a split for each segment, up to where they stopped" {
  var runners = List.filled_by(5, i => steady(i, delay: i * 20, missing: [2]))
  runners.push(steady(9, delay: 30, missing: [0, 2, 6, 7, 8, 9]))
  entry = Review(runners).entries[5]
  expect entry.gaps == [
    Gap { mat: 0, at: gun + 30, outage: none },
    Gap { mat: 2, at: gun + 3030, outage: Outage { mat: 2, from: gun + 2999, to: gun + 3081 } },
  ]
  expect entry.splits.map(it => it.is_estimated) == [true, true, true, false, false]
  expect entry.splits.all(it => it.pace == 300)
}

test "repeating and shuffling a race's readings changes nothing in its review" {
  plain = race.invent(1).runners
  var noisy = copy plain, rng = random.new(1)
  for edit runner in noisy {
    repeats = runner.readings.map(it => Reading { mat: it.mat, at: it.at + rng.below(90) })
    runner.readings.append(repeats)
    rng.shuffle(edit runner.readings)
  }

  (expected, found) = (Review(plain), Review(noisy))
  expect found.outages == expected.outages
  for i, entry in found.entries {
    twin = expected.entries[i]
    expect entry.run.crossings == twin.run.crossings and entry.concerns == twin.concerns
    expect entry.gaps == twin.gaps and entry.splits == twin.splits
  }
}
