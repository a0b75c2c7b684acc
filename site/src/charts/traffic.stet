// Counts a mat's crossings minute by minute.
import ../format
import ../rules/course { Mat }
import ../rules/review { Entry }
import ../rules/runner { recorded_at }

// Some whole minutes of the day, of which the first is `first` minutes after midnight.
pub data Minutes { first: Int, count: Size }

// The minutes that take in both times, with `margin` more on each side.
pub fn Minutes.around(from: Int, to: Int, margin: Int) -> Minutes {
  Minutes { first: from / 60 - margin, count: to / 60 - from / 60 + 1 + 2 * margin }
}

pub fn Minutes.place_of(self, at: Int) -> Int { at / 60 - @first }

pub fn Minutes.percent_along(self, at: Int) -> F64 {
  F64(at - @first * 60) * 100.0 / F64(@count * 60)
}

// The times within these minutes that are a multiple of `step` minutes.
pub fn Minutes.ticks(self, step: Int) -> List<Int> {
  List.filled_by(@count, i => (@first + i) * 60).filter(at => at % (step * 60) == 0)
}

pub fn race_day(entries: [Entry]) -> Minutes {
  times =
    entries.flat_map(entry => entry.run.crossings.filter_map(crossing => crossing.best_time()))
  Minutes.around(times.min() else 0, times.max() else 0, 5)
}

// Counts the recorded crossings of the runners who have these bibs.
pub fn recorded(entries: [Entry], bibs: Set<Int>, mat: Mat, minutes: Minutes) -> List<Int> {
  // A bar counts runners, however often their chips were read, and never counts an estimate.
  claim result.size == minutes.count
  claim every place in 0..minutes.count {
    result[place] == entries.count(
      entry => bibs.has(entry.bib) and was_read_in(entry, mat, minutes.first + place)
    )
  }

  var counts = List.filled(minutes.count, 0)
  for entry in entries {
    :recorded(at) = entry.run.crossings[mat] else continue
    place = minutes.place_of(at)
    if 0 <= place < minutes.count and bibs.has(entry.bib) { counts[place] += 1 }
  }

  counts
}

spec fn was_read_in(entry: Entry, mat: Mat, minute: Int) -> Bool {
  recorded_at(entry.run.runner.readings, mat) is some(at) and minute * 60 <= at < minute * 60 + 60
}

pub fn estimated(entries: [Entry], bibs: Set<Int>, mat: Mat, minutes: Minutes) -> List<Int> {
  var counts = List.filled(minutes.count, 0)
  for entry in entries {
    :estimated(guess) = entry.run.crossings[mat] else continue
    place = minutes.place_of(guess.at)
    if 0 <= place < minutes.count and bibs.has(entry.bib) { counts[place] += 1 }
  }

  counts
}

pub data Traffic { recorded: List<Int>, estimated: List<Int> }

pub fn Traffic.new(entries: [Entry], bibs: Set<Int>, mat: Mat, minutes: Minutes) -> Traffic {
  Traffic {
    recorded: recorded(entries, bibs, mat, minutes),
    estimated: estimated(entries, bibs, mat, minutes),
  }
}

pub fn Traffic.tallest_bar(self) -> Int {
  List.filled_by(@recorded.size, i => @recorded[i] + @estimated[i]).max() else 0
}

// The height of the tallest bar in words, which is marked if the readings alone don't reach it.
pub fn Traffic.peak(self) -> Text {
  tallest = @tallest_bar()
  if tallest > (@recorded.max() else 0) { format.approximate("{tallest}") } else { "{tallest}" }
}

// The SVG path of a bar for each count, standing on the bar `below` it. A unit is one minute across
// and one runner up, and the ground is at y = 0.
pub fn bars(counts: [Int], below: [Int]) -> Text {
  var path = ""
  for place, count in counts {
    if count > 0 {
      path.add("M{place} {-(below.get(place) else 0)}v{-count}h1v{count}z")
    }
  }

  path
}
