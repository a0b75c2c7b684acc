// A runner's pace over each segment.
import ./course { Segment, segment_count }
import ./run { Run }

pub data Split { pace: Int, is_estimated: Bool }

pub fn split(run: Run, segment: Segment) -> Split? {
  // A pace passes for measured only if the chip was read at both ends.
  claim if result is some(found) {
    found.is_estimated
      != (run.runner.readings.any(reading => reading.mat == segment)
        and run.runner.readings.any(reading => reading.mat == segment + 1))
  }

  (from, to) = (run.crossings[segment], run.crossings[segment + 1])
  seconds = (try to.best_time()) - (try from.best_time())
  Split {
    pace: course.pace(segment, segment + 1, seconds),
    is_estimated: from is :estimated(_) or to is :estimated(_),
  }
}

// The splits in course order. The list is short if the runner stopped.
pub fn splits(run: Run) -> List<Split> {
  var found = List<Split>()
  for segment in 0..segment_count { found.push(split(run, segment) else break) }
  found
}
