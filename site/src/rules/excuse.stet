// Decides whether a missed reading is excused, and by which outage. Nothing else does.
import ./course { Mat, finish, mat_count, start }
import ./early_start { EarlyStart }
import ./estimate { Estimate, usual_error }
import ./outage { Outage }
import ./run { Run }

// A missed reading: where it was, when it's estimated to have been, and the outage that excuses it.
pub data Gap { mat: Mat, at: Int, outage: Outage? }

// Whether the gap is put down to an outage only because that can't be ruled out.
pub fn Gap.is_long_shot(self) -> Bool { @outage is some(down) and down.distance(@at) > usual_error }

// Finds each of a run's misses, with its excuse if it has one.
pub fn gaps(run: Run, outages: [Outage], early: EarlyStart?) -> List<Gap> {
  proved require early == early_start.judge(run, outages)
  claim are_gaps_of(run, outages, result)

  var found = List<Gap>()
  for mat in 0..mat_count {
    :estimated(guess) = run.crossings[mat] else continue

    // The code's rule is the one that the claims state.
    prove every down in outages {
      excuses(down, run, early, mat, guess) == is_excused_by(down, run, outages, mat)
    }

    found.push(Gap { mat, at: guess.at, outage: nearest_excuse(outages, run, early, mat, guess) })
  }

  found
}

fn nearest_excuse(
  outages: [Outage],
  run: Run,
  early: EarlyStart?,
  mat: Mat,
  guess: Estimate,
) -> Outage? {
  claim (result is none) == every down in outages { not excuses(down, run, early, mat, guess) }
  claim if result is some(down) { outages.has(down) and excuses(down, run, early, mat, guess) }

  outages.filter(it => excuses(it, run, early, mat, guess)).min_by(it => it.distance(guess.at))
}

// The rule. A guess can be minutes out, so the runner gets the benefit of the doubt, and it's
// enough that they could have been at the mat while it was down.
fn excuses(down: Outage, run: Run, early: EarlyStart?, mat: Mat, guess: Estimate) -> Bool {
  claim if down.meets(mat, guess) { result }

  if down.mat != mat { return false }

  // They can take any length of time to finish.
  if mat == finish { return guess.earliest <= down.to }

  // Someone who's flagged for an early start could have set off at any earlier time.
  if mat == start
      and early is not none
      and run.latest_start() is some(latest)
      and down.from <= latest {
    return true
  }

  down.meets(mat, guess)
}

// There's one gap for each estimated crossing, in course order, and no other.
pub spec fn are_gaps_of(run: Run, outages: [Outage], found: [Gap]) -> Bool {
  is_in_order = every j in 0..found.size {
    every i in 0..j { found[i].mat < found[j].mat }
  }

  has_them_all = every mat in 0..mat_count {
    if run.crossings[mat] is :estimated(_) {
      any gap in found { gap.mat == mat }
    }
  }

  is_in_order and has_them_all and every gap in found { is_gap_of(run, outages, gap) }
}

// The gap has its estimate's time, and names an outage that excuses it if any does.
spec fn is_gap_of(run: Run, outages: [Outage], gap: Gap) -> Bool {
  run.crossings[gap.mat] is :estimated(guess) and gap.at == guess.at and match gap.outage {
    some(down) => outages.has(down) and is_excused_by(down, run, outages, gap.mat)
    none => every down in outages { not is_excused_by(down, run, outages, gap.mat) }
  }
}

// The rule as the claims state it, apart from the code that they check.
spec fn is_excused_by(down: Outage, run: Run, outages: [Outage], mat: Mat) -> Bool {
  :estimated(guess) = run.crossings[mat] else return false
  is_in_bounds = guess.earliest <= down.to and (mat == finish or down.from <= guess.latest)
  could_have_taken_early_start = mat == start
    and early_start.judge(run, outages) is not none
    and run.latest_start() is some(latest)
    and down.from <= latest
  down.mat == mat and (is_in_bounds or could_have_taken_early_start)
}
