// A runner's pace over each segment.
import ./course { Segment, finish, meters, segment_count }
import ./run { Crossing, Run }

pub data Split { pace: Int, is_estimated: Bool }

pub fn split(run: Run, segment: Segment) -> Split? {
  // A pace passes for measured only if the chip was read at both ends, or it ends at a hand time.
  claim if result is some(found) {
    found.is_estimated
      != (run.runner.readings.any(reading => reading.mat == segment)
        and (run.runner.readings.any(reading => reading.mat == segment + 1)
          or (segment + 1 == finish and run.runner.hand_time is not none)))
  }

  claim if result is some(found) { is_split_of(run.crossings, segment, found) }
  claim (result is none) == (run.crossings[segment + 1] is :not_reached)

  (from, to) = (run.crossings[segment], run.crossings[segment + 1])
  seconds = (try to.best_time()) - (try from.best_time())
  Split {
    pace: course.pace(segment, segment + 1, seconds),
    is_estimated: from is :estimated(_) or to is :estimated(_),
  }
}

// There's a split for each segment that the runner completed, in its own place.
pub spec fn are_splits_of(crossings: [Crossing], found: [Split]) -> Bool {
  crossings.size == segment_count + 1
    and found.size <= segment_count
    and (found.size == segment_count or crossings[found.size + 1] is :not_reached)
    and every segment in 0..found.size { is_split_of(crossings, segment, found[segment]) }
}

// It has the pace between the segment's two crossings, and is measured just when both are
// known.
pub spec fn is_split_of(crossings: [Crossing], segment: Segment, found: Split) -> Bool {
  require segment + 1 < crossings.size

  (from, to) = (crossings[segment], crossings[segment + 1])
  found.is_estimated != (from.known_time() is not none and to.known_time() is not none)
    and from.best_time() is some(left)
    and to.best_time() is some(arrived)
    and found.pace == rounded_pace(arrived - left, meters(segment + 1) - meters(segment))
}

pub spec fn rounded_pace(seconds: Int, distance: Int) -> Int {
  if distance > 0 { (seconds * 1000 + distance / 2) / distance } else { 0 }
}

// The splits in course order. The list is short if the runner stopped.
pub fn splits(run: Run) -> List<Split> {
  claim are_splits_of(run.crossings, result)

  var found = List<Split>()
  for segment in 0..segment_count { found.push(split(run, segment) else break) }
  found
}
