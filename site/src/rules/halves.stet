// Compares the two halves of a run.
import ./course { finish, half, start }
import ./run { Run }

// The seconds that each half took.
pub data Halves { first: Int, second: Int }

// The first half runs from the start reading, or else the gun, to the crossing of Half, which may
// be an estimate. The second runs from there to the finish reading or the hand time.
pub spec fn are_halves_of(run: Run, found: Halves) -> Bool {
  run.crossings[half].best_time() is some(halfway)
    and run.crossings[finish].known_time() is some(finished)
    and found.first == halfway - (run.crossings[start].recorded_time() else run.runner.wave.gun)
    and found.second == finished - halfway
}

pub fn halves(run: Run) -> Halves? {
  claim (result is none) == (run.official_time() is none)
  claim if result is some(found) {
    are_halves_of(run, found) and run.official_time()?.seconds == found.first + found.second
  }

  time = try run.official_time()
  second = (try run.crossings[finish].known_time()) - (try run.crossings[half].best_time())
  Halves { first: time.seconds - second, second }
}
