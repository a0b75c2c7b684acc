// Looks for a stretch of a run that's hard to believe. It goes by known crossings alone, and a
// hand time counts here as a reading at the finish.
import ./course {
  Mat, fastest_human_pace, finish, mat_count, meters, pace, seconds_at, slowest_pace, start,
}
import ./estimate { usual_error }
import ./run { Run, sightings }
import ./split { rounded_pace }

// A surge holds the runner's average pace before it.
pub type Oddity = too_fast | surge(Int) | stall

pub data OddStretch { from: Mat, to: Mat, pace: Int, oddity: Oddity }

// Both mats read the runner, and their pace between them cuts over a quarter off their average from
// the start. There's no average before 5K.
pub spec fn is_surge(run: Run, from: Mat, to: Mat) -> Bool {
  from >= 1
    and run.crossings[from].known_time() is some(left)
    and run.crossings[to].known_time() is some(arrived)
    and run.latest_start() is some(started)
    and rounded_pace(arrived - left, meters(to) - meters(from)) * 4
      < rounded_pace(left - started, meters(from)) * 3
}

pub fn judge(run: Run, from: Mat, to: Mat) -> OddStretch? {
  require from < to
  claim if result is some(odd) { odd.from == from and odd.to == to }

  seconds = (try run.crossings[to].known_time()) - (try run.crossings[from].known_time())
  stretch_pace = pace(from, to, seconds)
  oddity: Oddity = if seconds < seconds_at(from, to, fastest_human_pace) {
    :too_fast
  } else if seconds > seconds_at(from, to, slowest_pace) {
    :stall
  } else if average_until(run, from) is some(average) and stretch_pace * 4 < average * 3 {
    :surge(average)
  } else {
    return none
  }

  OddStretch { from, to, pace: stretch_pace, oddity }
}

// If the start wasn't read, this is the best that the average can have been. So losing the start
// can't make a surge of an honest stretch.
fn average_until(run: Run, mat: Mat) -> Int? {
  claim (result is not none) == (mat >= 1 and run.crossings[mat].known_time() is not none)
  claim if result is some(average) {
    run.crossings[mat].known_time() is some(at)
      and run.latest_start() is some(set_off)
      and average == rounded_pace(at - set_off, meters(mat))
  }

  if mat == start { return none }
  started = try run.latest_start()
  pace(start, mat, (try run.crossings[mat].known_time()) - started)
}

// Returns the fastest of the odd stretches that end before the finish, or else the fastest that
// ends there. Every pair of mats is tried, and not only neighbors, so that losing a reading can't
// bring to light a stretch that wasn't judged before.
pub fn oddest(run: Run) -> OddStretch? {
  claim (result is none) == every to in 0..mat_count {
    every from in 0..to { judge(run, from, to) is none }
  }

  claim if result is some(odd) {
    odd.from < odd.to and judge(run, odd.from, odd.to) is not none
  }

  claim every to in 0..finish {
    every from in 0..to {
      if judge(run, from, to) is some(other) {
        result is some(odd) and odd.to < finish and odd.pace <= other.pace
      }
    }
  }

  var found = List<OddStretch>()
  for to in 0..mat_count {
    invariant every end in 0..to {
      every from in 0..end {
        if judge(run, from, end) is some(odd) { found.has(odd) }
      }
    }

    spec earlier = found
    for from in 0..to {
      invariant every odd in earlier { found.has(odd) }
      invariant every done in 0..from {
        if judge(run, done, to) is some(odd) { found.has(odd) }
      }

      if judge(run, from, to) is some(stretch) { found.push(stretch) }
    }
  }

  found.min_by(stretch => (stretch.to == finish, stretch.pace))
}

pub spec fn is_last_reading(run: Run, mat: Mat) -> Bool {
  mat < finish
    and run.crossings[mat].known_time() is not none
    and every later in mat + 1..finish { run.crossings[later].known_time() is none }
}

// Judges the stretch from the runner's last reading before the finish to the finish.
pub fn judge_last(run: Run) -> OddStretch? {
  from = try run.crossings[..finish].find_last_where(it => it.known_time() is not none)
  judge(run, from, finish)
}

// A stretch across a missed mat, and the runner's average pace before it.
pub data BlurredStretch { from: Mat, to: Mat, pace: Int, average: Int }

// Both mats read the runner and none between them did, and they took over two minutes less than
// their average from the start would have. There's no average before 5K.
pub spec fn gains_across_miss(run: Run, from: Mat, to: Mat) -> Bool {
  from >= 1
    and to >= from + 2
    and run.crossings[from].known_time() is some(left)
    and run.crossings[to].known_time() is some(arrived)
    and (every mat in from + 1..to { run.crossings[mat].known_time() is none })
    and run.latest_start() is some(started)
    and arrived - left + 120
      < (meters(to) - meters(from)) * rounded_pace(left - started, meters(from)) / 1000
}

pub spec fn gains_across_any_miss(run: Run) -> Bool {
  any to in 0..mat_count {
    any from in 0..to { gains_across_miss(run, from, to) }
  }
}

// A missed mat averages a surge with an honest segment. This finds the first such stretch on which
// the runner gained over two minutes on their average. That may be two honest segments, so it's no
// reason to flag them.
pub fn blurred_gain(run: Run) -> BlurredStretch? {
  claim (result is not none) == gains_across_any_miss(run)
  claim if result is some(found) { gains_across_miss(run, found.from, found.to) }

  seen = sightings(run.runner)
  for i in 1..seen.size {
    invariant every done in seen[..min(i, seen.size)] {
      every from in 0..done.mat { not gains_across_miss(run, from, done.mat) }
    }

    (from, to, seconds) = (seen[i - 1].mat, seen[i].mat, Int(seen[i].at) - seen[i - 1].at)
    if to == from + 1 { continue }
    average = average_until(run, from) else continue
    if seconds_at(from, to, average) - seconds > usual_error {
      prove every mat in from + 1..to { run.crossings[mat].known_time() is none }
      prove gains_across_miss(run, from, to)
      return BlurredStretch { from, to, pace: pace(from, to, seconds), average }
    }
  }

  none
}
