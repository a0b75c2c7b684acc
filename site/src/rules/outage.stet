// Finds the times when a mat was down.
import ./course { Mat, mat_count, start }
import ./estimate { Estimate, usual_error }
import ./run { Run }

// A chip fails now and then by itself, and a mat is often quiet. It takes both a long silence and
// several runners who should have broken it to blame the mat.
pub const least_silence = 60
pub const least_gaps = 5

// The mat recorded nobody after `from` and before `to`.
pub data Outage { mat: Mat, from: Int, to: Int }

pub fn Outage.spans(self, at: Int) -> Bool { @from < at < @to }

// How many seconds outside the outage a time is.
pub fn Outage.distance(self, at: Int) -> Int { max(0, max(@from - at, at - @to)) }

// Whether the mat was down between the guess's bounds. Evidence about a mat goes by this, since a
// runner who'd have had to stop for a long time says nothing about when it failed. An excuse
// takes less, and excuse.stet has that rule.
pub fn Outage.meets(self, mat: Mat, guess: Estimate) -> Bool {
  @mat == mat and guess.earliest <= @to and @from <= guess.latest
}

// The outages that may be why a runner seems to have stopped. There's one for each mat in a row
// that was down about when they were due, from the first that didn't see them.
pub fn hiding(outages: [Outage], run: Run) -> List<Outage> {
  var found = List<Outage>()
  for mat in 0..mat_count {
    if run.crossings[mat] is not :not_reached { continue }
    due = run.due_at(mat) else break
    down = outages.filter(it => it.meets(mat, due)).min_by(it => it.distance(due.at)) else break
    if down.distance(due.at) > usual_error { break }
    found.push(down)
  }

  found
}

pub spec fn falls_in(run: Run, silence: Outage) -> Bool {
  run.due_at(silence.mat) is some(guess) and silence.from < guess.at < silence.to
}

// For a minute or more the mat recorded nobody, while five or more runners should have passed.
pub spec fn is_suspect(runs: [Run], silence: Outage) -> Bool {
  silence.to - silence.from >= 60
    and runs.count(run => falls_in(run, silence)) >= 5
    and every run in runs {
      if run.crossings[silence.mat] is :recorded(at) { at <= silence.from or silence.to <= at }
    }
}

// The silence isn't padded out with time before the mat's first runner or after its last.
pub spec fn is_amid_traffic(runs: [Run], silence: Outage) -> Bool {
  has_begun = any run in runs {
    run.crossings[silence.mat].best_time() is some(at) and at <= silence.from + 1
  }

  has_begun and any run in runs {
    run.crossings[silence.mat].best_time() is some(at) and at >= silence.to - 1
  }
}

// Everyone who was due in the silence is excused by `down`, and all but four at most were due
// within two minutes of it. Past the start, `down` has at least as many runners due in it.
pub spec fn accounts_for(down: Outage, runs: [Run], silence: Outage) -> Bool {
  excuses_all = every run in runs {
    if run.due_at(silence.mat) is some(guess) and silence.from < guess.at < silence.to {
      down.meets(silence.mat, guess)
    }
  }

  is_no_smaller =
    runs.count(run => falls_in(run, down)) >= runs.count(run => falls_in(run, silence))
  excuses_all and count_strays(down, runs, silence) < 5 and (silence.mat == start or is_no_smaller)
}

spec fn count_strays(down: Outage, runs: [Run], silence: Outage) -> Int {
  runs.count(run => run.due_at(silence.mat) is some(guess) and is_stray(down, silence, guess))
}

spec fn is_stray(down: Outage, silence: Outage, guess: Estimate) -> Bool {
  silence.from < guess.at < silence.to and not (down.from - 120 <= guess.at <= down.to + 120)
}

// Returns the likely outages, in course order and then by time.
pub fn detect(runs: [Run]) -> List<Outage> {
  // A hand time says nothing about the mats.
  proved require every run in runs { run.runner.hand_time is none }

  // No mat is blamed without cause, and no cause is overlooked.
  claim every down in result { is_suspect(runs, down) }
  claim every silence: Outage {
    if is_suspect(runs, silence) and is_amid_traffic(runs, silence) {
      any down in result { accounts_for(down, runs, silence) }
    }
  }

  var outages = List<Outage>()
  for mat in 0..mat_count { outages.append(outages_at(runs, mat)) }
  outages
}

fn outages_at(runs: [Run], mat: Mat) -> List<Outage> {
  proved require every run in runs { run.crossings[mat] is not :by_hand(_) }
  claim every down in result { is_suspect(runs, down) }
  claim every silence: Outage {
    if silence.mat == mat and is_suspect(runs, silence) and is_amid_traffic(runs, silence) {
      any down in result { accounts_for(down, runs, silence) }
    }
  }

  recorded = runs.filter_map(run => run.crossings[mat].recorded_time().map(at => Int(at)))
  guesses = guesses_at(runs, mat)
  estimated = estimated_times(runs, mat)
  silences = detect_at(mat, recorded, estimated)
  outages = without_echoes(silences, guesses)

  // Any suspect silence is part of one that was found, which either stayed or was taken over.
  prove every silence: Outage {
    if silence.mat == mat
        and is_unbroken(silence, recorded, estimated)
        and is_amid(silence, recorded, estimated) {
      any down in outages { takes_over(down, silence, guesses) }
    }
  } by {
    if silences.first_where(it => it.from <= silence.from and silence.to <= it.to) is some(whole) {
      if outages.has(whole) {
        takes_over_itself(whole, guesses)
        takes_over_part(whole, whole, silence, guesses)
      } else if outages.first_where(it => takes_over(it, whole, guesses)) is some(down) {
        takes_over_part(down, whole, silence, guesses)
      }
    }
  }

  outages
}

proof fn takes_over_itself(down: Outage, guesses: [Estimate]) {
  claim takes_over(down, down, guesses)
}

proof fn takes_over_part(down: Outage, whole: Outage, part: Outage, guesses: [Estimate]) {
  claim if takes_over(down, whole, guesses)
      and part.mat == whole.mat
      and whole.from <= part.from
      and part.to <= whole.to {
    takes_over(down, part, guesses)
  }
}

fn guesses_at(runs: [Run], mat: Mat) -> List<Estimate> {
  claim every run in runs {
    if run.due_at(mat) is some(guess) { result.has(guess) }
  }

  claim every down: Outage {
    every silence: Outage {
      if silence.mat == mat {
        result.count(guess => is_stray(down, silence, guess)) == count_strays(down, runs, silence)
      }
    }
  }

  claim every silence: Outage {
    if silence.mat == mat {
      result.count(it => silence.spans(it.at)) == runs.count(run => falls_in(run, silence))
    }
  }

  var guesses = List<Estimate>()
  for run in runs {
    if run.due_at(mat) is some(guess) { guesses.push(guess) }
  }

  guesses
}

fn estimated_times(runs: [Run], mat: Mat) -> List<Int> {
  claim every run in runs {
    if run.due_at(mat) is some(guess) { result.has(guess.at) }
  }

  claim every silence: Outage {
    if silence.mat == mat {
      result.count(at => silence.spans(at)) == runs.count(run => falls_in(run, silence))
    }
  }

  var times = List<Int>()
  for run in runs {
    if run.due_at(mat) is some(guess) { times.push(guess.at) }
  }

  times
}

// An echo is dropped only for a silence that stays, so that its runners still have their excuse.
fn without_echoes(silences: [Outage], guesses: [Estimate]) -> List<Outage> {
  claim every down in result { silences.has(down) }
  claim every silence in silences {
    result.has(silence) or any down in result { takes_over(down, silence, guesses) }
  }

  sources = silences.filter(it => not it.echoes_any(silences, guesses))
  var kept = List<Outage>()
  for place, silence in silences {
    invariant every done in silences[..place] {
      kept.has(done)
        or (not sources.has(done) and any source in sources { takes_over(source, done, guesses) })
    }

    if sources.has(silence) or not silence.echoes_any(sources, guesses) { kept.push(silence) }
  }

  kept
}

fn Outage.echoes_any(self, others: [Outage], guesses: [Estimate]) -> Bool {
  claim if result {
    any other in others { takes_over(other, self, guesses) }
  }

  for other in others {
    if @is_echo_of(other, guesses) { return true }
  }

  false
}

spec fn takes_over(kept: Outage, echo: Outage, guesses: [Estimate]) -> Bool {
  is_no_smaller = guesses.count(it => kept.spans(it.at)) >= guesses.count(it => echo.spans(it.at))
  (echo.mat == start or is_no_smaller)
    and guesses.count(guess => is_stray(kept, echo, guess)) < 5
    and every guess in guesses {
      if echo.spans(guess.at) { kept.meets(echo.mat, guess) }
    }
}

// Estimates spill over an outage's edges, and can make a lull beside it look like another. The lull
// has fewer estimates. The long one between two waves may not, so the start goes by fewer a minute.
fn Outage.is_echo_of(self, other: Outage, guesses: [Estimate]) -> Bool {
  claim if result { takes_over(other, self, guesses) }

  (own, others) = (guesses.count(it => @spans(it.at)), guesses.count(it => other.spans(it.at)))
  is_quieter = if @mat == start {
    own * (other.to - other.from) < others * (@to - @from)
  } else {
    own < others
  }

  // A few estimates are always far out, but it would take this many to blame the mat afresh.
  strays = guesses.count(it => @spans(it.at) and other.distance(it.at) > usual_error)
  is_quieter
    and strays < least_gaps
    and guesses.all(it => not @spans(it.at) or other.meets(@mat, it))
}

// These two are `is_suspect` and `is_amid_traffic`, for one mat's times.
spec fn is_unbroken(silence: Outage, recorded: [Int], estimated: [Int]) -> Bool {
  silence.to - silence.from >= 60
    and estimated.count(at => silence.spans(at)) >= 5
    and every at in recorded { not silence.spans(at) }
}

spec fn is_amid(silence: Outage, recorded: [Int], estimated: [Int]) -> Bool {
  (recorded.any(at => at <= silence.from + 1) or estimated.any(at => at <= silence.from + 1))
    and (recorded.any(at => at >= silence.to - 1) or estimated.any(at => at >= silence.to - 1))
}

fn detect_at(mat: Mat, recorded: [Int], estimated: [Int]) -> List<Outage> {
  // A mat is never blamed for a time when it was working, or for just a few chips.
  claim every outage in result {
    every at in recorded { not outage.spans(at) }
  }

  claim every outage in result {
    outage.to - outage.from >= 60 and estimated.count(at => outage.spans(at)) >= 5
  }

  claim every silence: Outage {
    if is_unbroken(silence, recorded, estimated) and is_amid(silence, recorded, estimated) {
      any outage in result { outage.from <= silence.from and silence.to <= outage.to }
    }
  }

  claim every outage in result { outage.mat == mat }

  edges = silence_edges(recorded, estimated)
  var outages = List<Outage>()
  for i in 1..edges.size {
    invariant every part: Outage {
      if is_unbroken(part, recorded, estimated)
          and is_amid(part, recorded, estimated)
          and part.to <= edges[i - 1] {
        any outage in outages { outage.from <= part.from and part.to <= outage.to }
      }
    }

    silence = Outage { mat, from: edges[i - 1], to: edges[i] }
    if silence.to - silence.from < least_silence { continue }
    if estimated.count(at => silence.spans(at)) >= least_gaps { outages.push(silence) }
  }

  outages
}

// The times between which a mat was silent, in order. If it came on late or never came back, no
// reading closes the silence, so the outermost estimate does.
fn silence_edges(recorded: [Int], estimated: [Int]) -> List<Int> {
  claim every at in recorded { result.has(at) }
  claim every i in 0..result.size {
    every j in i..result.size { result[i] <= result[j] }
  }

  claim every silence: Outage {
    if is_unbroken(silence, recorded, estimated) and is_amid(silence, recorded, estimated) {
      result.size > 0
        and result[0] <= silence.from
        and silence.to <= result[result.size - 1]
        and every edge in result { not silence.spans(edge) }
    }
  }

  var edges: List<Int> = recorded
  if estimated.min() is some(first) and recorded.all(at => first < at) { edges.push(first - 1) }
  if estimated.max() is some(last) and recorded.all(at => at < last) { edges.push(last + 1) }
  edges.sorted()
}
