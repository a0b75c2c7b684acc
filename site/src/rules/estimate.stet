// Works out when a runner passed a mat that didn't read their chip.
import ./course { Mat, Time, fastest_human_pace, finish, meters, seconds_at, slowest_pace, start }

// Estimates are seldom more than this many seconds out.
pub const usual_error = 120

// A crossing that a mat recorded, or that the crew timed by hand.
pub data Sighting { mat: Mat, at: Time }

// `at` is the best guess. The runner can't have been there before `earliest`, or after `latest` if
// a later mat read them. If none did, `latest` only says when they'd have come by at 20:00/km.
pub data Estimate { at: Int, earliest: Int, latest: Int } where earliest <= at <= latest

// A runner who cut the course has bounds that contradict each other, so they give way to the guess.
fn guess(at: Int, earliest: Int, latest: Int) -> Estimate {
  Estimate { at, earliest: min(earliest, at), latest: max(latest, at) }
}

// When a runner would be at `mat` if they kept the even pace that joins two sightings.
fn at_even_pace(a: Sighting, b: Sighting, mat: Mat) -> Int {
  require a.mat < b.mat

  a.at + (b.at - a.at) * (meters(mat) - meters(a.mat)) / (meters(b.mat) - meters(a.mat))
}

fn soonest_after(seen: Sighting, mat: Mat) -> Int {
  seen.at + seconds_at(seen.mat, mat, fastest_human_pace)
}

fn latest_before(seen: Sighting, mat: Mat) -> Int {
  seen.at - seconds_at(mat, seen.mat, fastest_human_pace)
}

fn between(before: Sighting, after: Sighting, mat: Mat) -> Estimate {
  require before.mat < mat < after.mat
  claim if before.at <= after.at { before.at <= result.at <= after.at }

  guess(at_even_pace(before, after, mat), soonest_after(before, mat), latest_before(after, mat))
}

// Runs the first measured pace backward, though not to before the gun. The exception is a runner
// whom 5K read, and who's too far ahead of it for the estimate's error to be the reason.
fn ahead_of(first: Sighting, second: Sighting?, gun: Sighting, mat: Mat) -> Estimate {
  earliest = soonest_after(gun, mat)
  at = if second is some(next) {
    at_even_pace(first, next, mat)
  } else {
    at_even_pace(gun, first, mat)
  }

  latest = latest_before(first, mat)
  if first.mat == start + 1 and at < earliest - usual_error {
    return guess(at, at - usual_error, latest)
  }

  guess(max(at, earliest), earliest, latest)
}

// Runs the last measured pace on to a later mat.
pub fn beyond(last: Sighting, sightings: [Sighting], gun_time: Time, mat: Mat) -> Estimate {
  gun = Sighting { mat: start, at: gun_time }
  previous = sightings.last_where(seen => seen.mat < last.mat) else gun
  latest = last.at + seconds_at(last.mat, mat, slowest_pace)
  guess(at_even_pace(previous, last, mat), soonest_after(last, mat), latest)
}

// Whether a person could be at `mat` at this time, and also where they were seen.
pub spec fn is_in_reach(seen: Sighting, mat: Mat, at: Int) -> Bool {
  if seen.mat < mat {
    seconds_at(seen.mat, mat, fastest_human_pace) <= at - seen.at
  } else {
    seconds_at(mat, seen.mat, fastest_human_pace) <= seen.at - at
  }
}

// No reading comes after the finish, so no time is too late for it.
pub spec fn is_in_bounds(found: Estimate, mat: Mat, at: Int) -> Bool {
  found.earliest <= at and (mat == finish or at <= found.latest)
}

// Estimates the crossing of a mat that isn't among the sightings, which are in course order.
// Returns none if the runner is taken to have stopped before it: no later mat saw them, and they
// weren't on the last segment.
pub fn estimate(sightings: [Sighting], gun_time: Time, mat: Mat) -> Estimate? {
  claim (result is not none)
    == (sightings.any(seen => seen.mat > mat)
      or (sightings.last_where(seen => seen.mat < mat) is some(last) and last.mat == finish - 1))

  // The bounds take in every time at which the runner could really have passed.
  claim if result is some(found) {
    every at: Time {
      if at >= gun_time + seconds_at(start, mat, fastest_human_pace)
          and every seen in sightings { is_in_reach(seen, mat, at) } {
        is_in_bounds(found, mat, at)
      }
    }
  }

  gun = Sighting { mat: start, at: gun_time }
  match (
    sightings.last_where(seen => seen.mat < mat),
    sightings.first_where(seen => seen.mat > mat),
  ) {
    (some(before), some(after)) => between(before, after, mat)
    (none, some(first)) =>
      ahead_of(first, sightings.first_where(seen => seen.mat > first.mat), gun, mat)
    (some(last), none) if last.mat == finish - 1 => beyond(last, sightings, gun_time, finish)
    else => none
  }
}
