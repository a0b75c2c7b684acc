// Compares the two halves of a run.
import ./course { Mat, finish, half, start }
import ./outage { Outage }
import ./run { Run }

// A second half may be this many seconds quicker than the first, and no more.
pub const allowed_gain = 6 * 60

// The seconds that each half took.
pub data Halves { first: Int, second: Int }

// The first half runs from the start reading, or else the gun, to the crossing of Half, which may
// be an estimate. The second runs from there to the finish reading or the hand time.
pub spec fn are_halves_of(run: Run, found: Halves) -> Bool {
  run.crossings[half].best_time() is some(halfway)
    and run.crossings[finish].known_time() is some(finished)
    and found.first == halfway - (run.crossings[start].recorded_time() else run.runner.wave.gun)
    and found.second == finished - halfway
}

pub fn halves(run: Run) -> Halves? {
  claim (result is none) == (run.official_time() is none)
  claim if result is some(found) {
    are_halves_of(run, found) and run.official_time()?.seconds == found.first + found.second
  }

  time = try run.official_time()
  second = (try run.crossings[finish].known_time()) - (try run.crossings[half].best_time())
  Halves { first: time.seconds - second, second }
}

// The second half is over six minutes quicker if they set off and passed Half at these times.
pub spec fn is_too_quick(run: Run, started: Int, halfway: Int) -> Bool {
  run.crossings[finish].known_time() is some(finished)
    and finished - halfway + 360 < halfway - started
}

// The times that a crossing is tried at. There's the one that the halves go by, and if an outage
// meets its estimate's bounds, that estimate and every moment of the outage within them.
spec fn is_tried(run: Run, outages: [Outage], mat: Mat, at: Int) -> Bool {
  match run.crossings[mat] {
    :recorded(time) | :by_hand(time) => at == time
    :estimated(guess) => at == (if mat == start { Int(run.runner.wave.gun) } else { guess.at })
      or any down in outages {
        down.meets(mat, guess)
          and (at == guess.at or max(down.from, guess.earliest) <= at <= min(down.to, guess.latest))
      }
    :not_reached => false
  }
}

// Returns the halves if the second is too quick, unless an outage could be the reason. That takes
// one that meets the bounds of the estimate at the start or at Half. An outage that only excuses an
// early starter, from outside those bounds, gives no allowance.
pub fn fast_second_half(run: Run, outages: [Outage]) -> Halves? {
  claim if result is some(found) {
    are_halves_of(run, found) and found.first - found.second > 360
  }

  // It holds at every time that's tried, and nobody for whom it does is let off.
  claim if result is not none {
    every started: Int {
      every halfway: Int {
        if is_tried(run, outages, start, started) and is_tried(run, outages, half, halfway) {
          is_too_quick(run, started, halfway)
        }
      }
    }
  }

  claim if result is none
      and run.official_time() is not none
      and every down in outages { down.from <= down.to } {
    any started: Int {
      any halfway: Int {
        is_tried(run, outages, start, started)
          and is_tried(run, outages, half, halfway)
          and not is_too_quick(run, started, halfway)
      }
    }
  }

  found = try halves(run)

  // An earlier Half both shortens the first half and lengthens the second.
  doubt = doubt_at_start(run, outages) + 2 * doubt_at_half(run, outages)
  proof {
    // Of the times that are tried, these two are the kindest to the runner.
    started =
      (run.crossings[start].recorded_time() else run.runner.wave.gun) + doubt_at_start(run, outages)
    halfway = (run.crossings[half].best_time() else 0) - doubt_at_half(run, outages)
    prove if every down in outages { down.from <= down.to } {
      is_tried(run, outages, start, started) and is_tried(run, outages, half, halfway)
    }
  }

  if found.first - found.second - doubt > allowed_gain { found } else { none }
}

// How long after the gun a runner may have set off, if an outage could have taken their start.
fn doubt_at_start(run: Run, outages: [Outage]) -> Int {
  :estimated(guess) = run.crossings[start] else return 0
  last = outages.filter(it => it.meets(start, guess)).max_by(it => it.to) else return 0
  max(0, max(guess.at, min(last.to, guess.latest)) - run.runner.wave.gun)
}

// How long before their estimate a runner may have passed Half, if an outage could have taken it.
fn doubt_at_half(run: Run, outages: [Outage]) -> Int {
  :estimated(guess) = run.crossings[half] else return 0
  first = outages.filter(it => it.meets(half, guess)).min_by(it => it.from) else return 0
  max(0, guess.at - max(first.from, guess.earliest))
}
