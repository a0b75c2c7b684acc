// Looks for a stretch of a run that's hard to believe. It goes by known crossings alone, and a
// hand time counts here as a reading at the finish.
import ./course {
  Mat, fastest_human_pace, finish, mat_count, meters, pace, seconds_at, slowest_pace, start,
}
import ./estimate { usual_error }
import ./run { Run, sightings }
import ./split { rounded_pace }

// A surge holds the runner's average pace before it.
pub type Oddity = too_fast | surge(Int) | stall

pub data OddStretch { from: Mat, to: Mat, pace: Int, oddity: Oddity }

// Whether the readings at two mats make for under 2:40 or over 20:00 a kilometer.
spec fn is_beyond_belief(run: Run, from: Mat, to: Mat) -> Bool {
  distance = meters(to) - meters(from)
  run.crossings[from].known_time() is some(left)
    and run.crossings[to].known_time() is some(arrived)
    and not (distance * 160 / 1000 <= arrived - left <= distance * 1200 / 1000)
}

// Both mats read the runner, and their pace between them cuts over a quarter off their average from
// the start. There's no average before 5K.
spec fn is_surge(run: Run, from: Mat, to: Mat) -> Bool {
  from >= 1
    and run.crossings[from].known_time() is some(left)
    and run.crossings[to].known_time() is some(arrived)
    and run.latest_start() is some(started)
    and rounded_pace(arrived - left, meters(to) - meters(from)) * 4
      < rounded_pace(left - started, meters(from)) * 3
}

pub spec fn is_odd(run: Run, from: Mat, to: Mat) -> Bool {
  is_beyond_belief(run, from, to) or is_surge(run, from, to)
}

pub spec fn is_last_reading(run: Run, mat: Mat) -> Bool {
  mat < finish
    and run.crossings[mat].known_time() is not none
    and every later in mat + 1..finish { run.crossings[later].known_time() is none }
}

pub fn judge(run: Run, from: Mat, to: Mat) -> OddStretch? {
  require from < to
  claim if result is some(odd) { odd.from == from and odd.to == to }

  seconds = (try run.crossings[to].known_time()) - (try run.crossings[from].known_time())
  stretch_pace = pace(from, to, seconds)
  oddity: Oddity = if seconds < seconds_at(from, to, fastest_human_pace) {
    :too_fast
  } else if seconds > seconds_at(from, to, slowest_pace) {
    :stall
  } else if average_until(run, from) is some(average) and stretch_pace * 4 < average * 3 {
    :surge(average)
  } else {
    return none
  }

  OddStretch { from, to, pace: stretch_pace, oddity }
}

// If the start wasn't read, this is the best that the average can have been. So losing the start
// can't make a surge of an honest stretch.
fn average_until(run: Run, mat: Mat) -> Int? {
  claim (result is not none) == (mat >= 1 and run.crossings[mat].known_time() is not none)
  claim if result is some(average) {
    run.crossings[mat].known_time() is some(at)
      and run.latest_start() is some(set_off)
      and average == rounded_pace(at - set_off, meters(mat))
  }

  if mat == start { return none }
  started = try run.latest_start()
  pace(start, mat, (try run.crossings[mat].known_time()) - started)
}

// The odd stretches that a runner is flagged for. That's the fastest that ends before the finish,
// and then the last stretch if it's odd too. With no earlier one, it's the fastest to the finish.
pub fn to_name(run: Run) -> List<OddStretch> {
  claim result.is_empty() == every to in 0..mat_count {
    every from in 0..to { judge(run, from, to) is none }
  }

  claim every odd in result {
    odd.from < odd.to and judge(run, odd.from, odd.to) is not none
  }

  claim every to in 0..finish {
    every from in 0..to {
      if judge(run, from, to) is some(other) {
        result.first() is some(odd) and odd.to < finish and odd.pace <= other.pace
      }
    }
  }

  first = all_odd(run).min_by(odd => (odd.to == finish, odd.pace)) else return []
  if first.to < finish and judge_last(run) is some(last) { [first, last] } else { [first] }
}

// Every pair of mats is tried, and not only neighbors, so that losing a reading can't bring to
// light a stretch that wasn't judged before.
fn all_odd(run: Run) -> List<OddStretch> {
  claim every odd in result {
    odd.from < odd.to and judge(run, odd.from, odd.to) is not none
  }

  claim every to in 0..mat_count {
    every from in 0..to {
      if judge(run, from, to) is some(odd) { result.has(odd) }
    }
  }

  var found = List<OddStretch>()
  for to in 0..mat_count {
    invariant every end in 0..to {
      every from in 0..end {
        if judge(run, from, end) is some(odd) { found.has(odd) }
      }
    }

    spec earlier = found
    for from in 0..to {
      invariant every odd in earlier { found.has(odd) }
      invariant every done in 0..from {
        if judge(run, done, to) is some(odd) { found.has(odd) }
      }

      if judge(run, from, to) is some(stretch) { found.push(stretch) }
    }
  }

  found
}

// Judges the stretch from the runner's last reading before the finish to the finish.
fn judge_last(run: Run) -> OddStretch? {
  from = try run.crossings[..finish].find_last_where(it => it.known_time() is not none)
  judge(run, from, finish)
}

// A stretch across a missed mat, and the runner's average pace before it.
pub data BlurredStretch { from: Mat, to: Mat, pace: Int, average: Int }

// Both mats read the runner and none between them did, and they took over two minutes less than
// their average from the start would have. There's no average before 5K.
pub spec fn gains_across_miss(run: Run, from: Mat, to: Mat) -> Bool {
  from >= 1
    and to >= from + 2
    and run.crossings[from].known_time() is some(left)
    and run.crossings[to].known_time() is some(arrived)
    and (every mat in from + 1..to { run.crossings[mat].known_time() is none })
    and run.latest_start() is some(started)
    and arrived - left + 120
      < (meters(to) - meters(from)) * rounded_pace(left - started, meters(from)) / 1000
}

pub spec fn gains_across_any_miss(run: Run) -> Bool {
  any to in 0..mat_count {
    any from in 0..to { gains_across_miss(run, from, to) }
  }
}

// A missed mat averages a surge with an honest segment. This finds the first such stretch on which
// the runner gained over two minutes on their average. That may be two honest segments, so it's no
// reason to flag them.
pub fn blurred_gain(run: Run) -> BlurredStretch? {
  claim (result is not none) == gains_across_any_miss(run)
  claim if result is some(found) { gains_across_miss(run, found.from, found.to) }

  seen = sightings(run.runner)
  for i in 1..seen.size {
    invariant every done in seen[..min(i, seen.size)] {
      every from in 0..done.mat { not gains_across_miss(run, from, done.mat) }
    }

    (from, to, seconds) = (seen[i - 1].mat, seen[i].mat, Int(seen[i].at) - seen[i - 1].at)
    if to == from + 1 { continue }
    average = average_until(run, from) else continue
    if seconds_at(from, to, average) - seconds > usual_error {
      prove every mat in from + 1..to { run.crossings[mat].known_time() is none }
      prove gains_across_miss(run, from, to)
      return BlurredStretch { from, to, pace: pace(from, to, seconds), average }
    }
  }

  none
}
