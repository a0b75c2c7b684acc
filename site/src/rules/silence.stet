// Finds the silences at one mat that too many runners should have broken.
import ./course { Mat }
import ./outage { Outage }

// A chip fails now and then by itself, and a mat is often quiet. It takes both a long silence and
// several runners who should have broken it to blame the mat.
pub const least_silence = 60
pub const least_due = 5

// These two are outage.stet's `is_suspect` and `is_amid_traffic`, for one mat's times.
pub spec fn is_unbroken(silence: Outage, recorded: [Int], estimated: [Int]) -> Bool {
  silence.to - silence.from >= 60
    and estimated.count(at => silence.spans(at)) >= 5
    and every at in recorded { not silence.spans(at) }
}

pub spec fn is_amid(silence: Outage, recorded: [Int], estimated: [Int]) -> Bool {
  (recorded.any(at => at <= silence.from + 1) or estimated.any(at => at <= silence.from + 1))
    and (recorded.any(at => at >= silence.to - 1) or estimated.any(at => at >= silence.to - 1))
}

// `recorded` has the times at which the mat read someone, and `estimated` those at which someone
// whom it didn't read was due.
pub fn suspect_silences(mat: Mat, recorded: [Int], estimated: [Int]) -> List<Outage> {
  // A mat is never blamed for a time when it was working, or for just a few chips.
  claim every outage in result {
    every at in recorded { not outage.spans(at) }
  }

  claim every outage in result {
    outage.to - outage.from >= 60 and estimated.count(at => outage.spans(at)) >= 5
  }

  claim every silence: Outage {
    if is_unbroken(silence, recorded, estimated) and is_amid(silence, recorded, estimated) {
      any outage in result { outage.from <= silence.from and silence.to <= outage.to }
    }
  }

  claim every outage in result { outage.mat == mat }

  edges = silence_edges(recorded, estimated)
  var outages = List<Outage>()
  for i in 1..edges.size {
    invariant every part: Outage {
      if is_unbroken(part, recorded, estimated)
          and is_amid(part, recorded, estimated)
          and part.to <= edges[i - 1] {
        any outage in outages { outage.from <= part.from and part.to <= outage.to }
      }
    }

    silence = Outage { mat, from: edges[i - 1], to: edges[i] }
    if silence.to - silence.from < least_silence { continue }
    if estimated.count(at => silence.spans(at)) >= least_due { outages.push(silence) }
  }

  outages
}

// The times between which a mat was silent, in order. If it came on late or never came back, no
// reading closes the silence, so the outermost estimate does.
fn silence_edges(recorded: [Int], estimated: [Int]) -> List<Int> {
  claim every at in recorded { result.has(at) }
  claim every i in 0..result.size {
    every j in i..result.size { result[i] <= result[j] }
  }

  claim every silence: Outage {
    if is_unbroken(silence, recorded, estimated) and is_amid(silence, recorded, estimated) {
      result.size > 0
        and result[0] <= silence.from
        and silence.to <= result[result.size - 1]
        and every edge in result { not silence.spans(edge) }
    }
  }

  var edges: List<Int> = recorded
  if estimated.min() is some(first) and recorded.all(at => first < at) { edges.push(first - 1) }
  if estimated.max() is some(last) and recorded.all(at => at < last) { edges.push(last + 1) }
  edges.sorted()
}
