// Finds the times when a mat was down.
import ./course { Mat, mat_count }
import ./estimate { Estimate, usual_error }
import ./run { Run }

// A chip fails now and then by itself, and a mat is often quiet. It takes both a long silence and
// several runners who should have broken it to blame the mat.
pub const least_silence = 60
pub const least_gaps = 5

// The mat recorded nobody after `from` and before `to`.
pub data Outage { mat: Mat, from: Int, to: Int }

pub fn Outage.spans(self, at: Int) -> Bool { @from < at < @to }

// How many seconds outside the outage a time is.
pub fn Outage.distance(self, at: Int) -> Int { max(0, max(@from - at, at - @to)) }

// A guess can be minutes out, so the runner gets the benefit of the doubt. It's enough that they
// could have been at the mat while it was down.
pub fn Outage.explains(self, mat: Mat, guess: Estimate) -> Bool {
  @mat == mat and guess.earliest <= @to and @from <= guess.latest
}

// The outage that a missed reading is put down to. If several could explain it, it's the nearest.
pub fn explaining(outages: [Outage], mat: Mat, guess: Estimate) -> Outage? {
  claim (result is none) == every outage in outages { not outage.explains(mat, guess) }
  claim if result is some(found) { outages.has(found) and found.explains(mat, guess) }

  outages.filter(outage => outage.explains(mat, guess)).min_by(outage => outage.distance(guess.at))
}

// Returns the likely outages, in course order and then by time.
pub fn detect(runs: [Run]) -> List<Outage> {
  var outages = List<Outage>()
  for mat in 0..mat_count {
    recorded = runs.filter_map(run => run.crossings[mat].recorded_time().map(at => Int(at)))
    guesses = runs.filter_map(run => run.crossings[mat].estimate())
    found = detect_at(mat, recorded, guesses.map(guess => guess.at))
    outages.append(without_echoes(found, guesses))
  }

  outages
}

// An echo is dropped only for a silence that stays, so that its runners still have their excuse.
fn without_echoes(silences: [Outage], guesses: [Estimate]) -> List<Outage> {
  sources = silences.filter(it => not silences.any(other => it.is_echo_of(other, guesses)))
  silences.filter(it => not sources.any(source => it.is_echo_of(source, guesses)))
}

// Estimates spill over an outage's edges, and can make a lull beside it look like another. The lull
// has fewer estimates a minute, but it needn't be shorter: the one between two waves often isn't.
fn Outage.is_echo_of(self, other: Outage, guesses: [Estimate]) -> Bool {
  (own, others) = (guesses.count(it => @spans(it.at)), guesses.count(it => other.spans(it.at)))
  is_quieter = own * (other.to - other.from) < others * (@to - @from)
  is_quieter
    and guesses.all(
      it => not @spans(it.at) or (other.distance(it.at) <= usual_error and other.explains(@mat, it))
    )
}

fn detect_at(mat: Mat, recorded: [Int], estimated: [Int]) -> List<Outage> {
  // A mat is never blamed for a time when it was working, or for just a few chips.
  claim every outage in result {
    every at in recorded { not outage.spans(at) }
  }

  claim every outage in result {
    outage.to - outage.from >= 60 and estimated.count(at => outage.spans(at)) >= 5
  }

  edges = silence_edges(recorded, estimated)
  var outages = List<Outage>()
  for i in 1..edges.size {
    silence = Outage { mat, from: edges[i - 1], to: edges[i] }
    if silence.to - silence.from < least_silence { continue }
    if estimated.count(at => silence.spans(at)) >= least_gaps { outages.push(silence) }
  }

  outages
}

// The times between which a mat was silent, in order. If it came on late or never came back, no
// reading closes the silence, so the outermost estimate does.
fn silence_edges(recorded: [Int], estimated: [Int]) -> List<Int> {
  claim every at in recorded { result.has(at) }
  claim every i in 0..result.size {
    every j in i..result.size { result[i] <= result[j] }
  }

  var edges: List<Int> = recorded
  if estimated.min() is some(first) and recorded.all(at => first < at) { edges.push(first - 1) }
  if estimated.max() is some(last) and recorded.all(at => at < last) { edges.push(last + 1) }
  edges.sorted()
}
