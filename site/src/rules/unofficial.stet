// The times, in seconds, that rest on an estimate. None of them is ever official.
import ./course { finish, start }
import ./run { Run, was_seen_from_30k }
import ./runner { Runner, recorded_at }

// For a runner who's timed from the gun, the time from their estimated start to their finish.
pub fn from_estimated_start(run: Run) -> Int? {
  claim (result is not none) == (run.official_time() is some(time) and time.is_from_gun)
  claim if result is some(seconds) {
    run.crossings[start] is :estimated(guess)
      and run.runner.known_at(finish) is some(finished)
      and seconds == finished - guess.at
  }

  (try run.crossings[finish].known_time()) - (try run.crossings[start].estimate()).at
}

// For a runner whose finish is estimated, what their official time would be if that were a reading.
pub fn to_estimated_finish(run: Run) -> Int? {
  :estimated(guess) = run.crossings[finish] else return none
  guess.at - (run.crossings[start].recorded_time() else run.runner.wave.gun)
}

// What their chip would likely have given, for anyone who may have finished but whose start or
// finish isn't known. It never runs from the gun. Podiums wait by it, and it's never shown.
pub fn likely_chip_time(run: Run) -> Int? {
  claim (result is not none) == (was_seen_from_30k(run.runner) and not has_both_ends(run.runner))

  if run.crossings[start] is :recorded(_) and run.crossings[finish].known_time() is not none {
    return none
  }

  finished = try (run.due_at(finish)?.at else run.crossings[finish].best_time())
  finished - (try run.crossings[start].best_time())
}

spec fn has_both_ends(runner: Runner) -> Bool {
  recorded_at(runner.readings, start) is not none and runner.known_at(finish) is not none
}
