// A runner, and what the mats read from their chip.
import ./course { Mat, Time, finish }

pub table Wave | letter: Str | gun: Time {
  a            | "A"         | 8 * 3600
  b            | "B"         | 8 * 3600 + 600
  c            | "C"         | 8 * 3600 + 1200
  d            | "D"         | 8 * 3600 + 1800
}

pub table Division | title: Str {
  women            | "Women under 40"
  women_40         | "Women 40–54"
  women_55         | "Women 55+"
  men              | "Men under 40"
  men_40           | "Men 40–54"
  men_55           | "Men 55+"
}

pub data Reading { mat: Mat, at: Time }

// The readings are raw: they may be in any order, and a mat often reads a chip several times.
// `hand_time` is when the crew says that they finished.
pub data Runner {
  bib: Int,
  name: Text,
  division: Division,
  wave: Wave,
  readings: List<Reading>,
  hand_time: Time? = none,
}

// When the runner is known to have crossed a mat. A hand time only stands in for an unread finish.
pub fn Runner.known_at(self, mat: Mat) -> Time? {
  claim match recorded_at(@readings, mat) {
    some(at) => result == at
    none => if mat == finish { result == @hand_time } else { result is none }
  }

  if recorded_at(@readings, mat) is some(at) { return at }
  if mat == finish { @hand_time } else { none }
}

// When the runner crossed a mat, if it read their chip at all. The course passes each mat once, so
// all the readings there are one crossing, which is timed by the earliest.
pub fn recorded_at(readings: [Reading], mat: Mat) -> Time? {
  claim (result is none) == every reading in readings { reading.mat != mat }
  claim if result is some(at) { readings.has(Reading { mat, at }) }
  claim if result is some(at) {
    every reading in readings { reading.mat != mat or at <= reading.at }
  }

  var earliest: Time? = none
  for reading in readings {
    if reading.mat == mat { earliest = min(reading.at, earliest else reading.at) }
  }

  earliest
}

// However many repeats are mixed into a chip's readings, and in whatever order, no crossing
// changes.
pub proof fn repeats_count_once(plain: [Reading], noisy: [Reading], mat: Mat) {
  require every reading in plain { noisy.has(reading) }
  require every repeat in noisy {
    any first in plain { first.mat == repeat.mat and first.at <= repeat.at }
  }

  claim recorded_at(noisy, mat) == recorded_at(plain, mat)
}
