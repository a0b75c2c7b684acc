// Finds the times when a mat was down. Those are its suspect silences, less their echoes.
import ./course { Mat, mat_count, start }
import ./echo { is_stray, takes_over, takes_over_itself, takes_over_part, without_echoes }
import ./estimate { Estimate }
import ./run { Run }
import ./silence { is_amid, is_unbroken, suspect_silences }

// The mat recorded nobody after `from` and before `to`.
pub data Outage { mat: Mat, from: Int, to: Int }

pub fn Outage.spans(self, at: Int) -> Bool { @from < at < @to }

// How many seconds outside the outage a time is.
pub fn Outage.distance(self, at: Int) -> Int { max(0, max(@from - at, at - @to)) }

// Whether the mat was down between the guess's bounds. Evidence about a mat goes by this, since a
// runner who'd have had to stop for a long time says nothing about when it failed. An excuse
// takes less, and excuse.stet has that rule.
pub fn Outage.meets(self, mat: Mat, guess: Estimate) -> Bool {
  @mat == mat and guess.earliest <= @to and @from <= guess.latest
}

pub spec fn falls_in(run: Run, silence: Outage) -> Bool {
  run.due_at(silence.mat) is some(guess) and silence.from < guess.at < silence.to
}

// For a minute or more the mat recorded nobody, while five or more runners should have passed.
pub spec fn is_suspect(runs: [Run], silence: Outage) -> Bool {
  silence.to - silence.from >= 60
    and runs.count(run => falls_in(run, silence)) >= 5
    and every run in runs {
      if run.crossings[silence.mat] is :recorded(at) { at <= silence.from or silence.to <= at }
    }
}

// The silence isn't padded out with time before the mat's first runner or after its last.
pub spec fn is_amid_traffic(runs: [Run], silence: Outage) -> Bool {
  has_begun = any run in runs {
    run.crossings[silence.mat].best_time() is some(at) and at <= silence.from + 1
  }

  has_begun and any run in runs {
    run.crossings[silence.mat].best_time() is some(at) and at >= silence.to - 1
  }
}

// Everyone who was due in the silence is excused by `down`, and all but four at most were due
// within two minutes of it. Past the start, `down` has at least as many runners due in it.
pub spec fn accounts_for(down: Outage, runs: [Run], silence: Outage) -> Bool {
  excuses_all = every run in runs {
    if run.due_at(silence.mat) is some(guess) and silence.from < guess.at < silence.to {
      down.meets(silence.mat, guess)
    }
  }

  is_no_smaller =
    runs.count(run => falls_in(run, down)) >= runs.count(run => falls_in(run, silence))
  excuses_all and count_strays(down, runs, silence) < 5 and (silence.mat == start or is_no_smaller)
}

spec fn count_strays(down: Outage, runs: [Run], silence: Outage) -> Int {
  runs.count(run => run.due_at(silence.mat) is some(guess) and is_stray(down, silence, guess))
}

// Returns the likely outages, in course order and then by time.
pub fn detect(runs: [Run]) -> List<Outage> {
  // A hand time says nothing about the mats.
  proved require every run in runs { run.runner.hand_time is none }

  // No mat is blamed without cause, and no cause is overlooked.
  claim every down in result { is_suspect(runs, down) }
  claim every silence: Outage {
    if is_suspect(runs, silence) and is_amid_traffic(runs, silence) {
      any down in result { accounts_for(down, runs, silence) }
    }
  }

  var outages = List<Outage>()
  for mat in 0..mat_count { outages.append(outages_at(runs, mat)) }
  outages
}

fn outages_at(runs: [Run], mat: Mat) -> List<Outage> {
  proved require every run in runs { run.crossings[mat] is not :by_hand(_) }
  claim every down in result { is_suspect(runs, down) }
  claim every silence: Outage {
    if silence.mat == mat and is_suspect(runs, silence) and is_amid_traffic(runs, silence) {
      any down in result { accounts_for(down, runs, silence) }
    }
  }

  recorded = runs.filter_map(run => run.crossings[mat].recorded_time().map(at => Int(at)))
  guesses = guesses_at(runs, mat)
  estimated = guesses.map(guess => guess.at)
  silences = suspect_silences(mat, recorded, estimated)
  outages = without_echoes(silences, guesses)

  // Any suspect silence is part of one that was found, which either stayed or was taken over.
  prove every silence: Outage {
    if silence.mat == mat
        and is_unbroken(silence, recorded, estimated)
        and is_amid(silence, recorded, estimated) {
      any down in outages { takes_over(down, silence, guesses) }
    }
  } by {
    if silences.first_where(it => it.from <= silence.from and silence.to <= it.to) is some(whole) {
      if outages.has(whole) {
        takes_over_itself(whole, guesses)
        takes_over_part(whole, whole, silence, guesses)
      } else if outages.first_where(it => takes_over(it, whole, guesses)) is some(down) {
        takes_over_part(down, whole, silence, guesses)
      }
    }
  }

  outages
}

// When each runner whom the mat didn't read was due there.
fn guesses_at(runs: [Run], mat: Mat) -> List<Estimate> {
  claim every run in runs {
    if run.due_at(mat) is some(guess) { result.has(guess) }
  }

  claim every down: Outage {
    every silence: Outage {
      if silence.mat == mat {
        result.count(guess => is_stray(down, silence, guess)) == count_strays(down, runs, silence)
      }
    }
  }

  claim every silence: Outage {
    if silence.mat == mat {
      result.count(it => silence.spans(it.at)) == runs.count(run => falls_in(run, silence))
    }
  }

  var guesses = List<Estimate>()
  for run in runs {
    if run.due_at(mat) is some(guess) { guesses.push(guess) }
  }

  guesses
}
