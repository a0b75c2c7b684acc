// Small, regular runs for the tests of the rules.
import ./course { Mat, Time, half, mat_count, meters }
import ./run { Run }
import ./runner { Reading, Runner }

pub const gun = 8 * 3600

// A runner in wave A who starts `delay` seconds after the gun, and keeps one pace.
pub fn steady(bib: Int, delay: Int = 0, pace: Int = 300, missing: List<Mat> = []) -> Runner {
  var readings = List<Reading>()
  for mat in 0..mat_count {
    if missing.has(mat) { continue }
    readings.push(Reading { mat, at: gun + delay + meters(mat) * pace / 1000 })
  }

  Runner { bib, name: "Runner {bib}", division: :women, wave: :a, readings }
}

pub fn steady_run(bib: Int, delay: Int = 0, pace: Int = 300, missing: List<Mat> = []) -> Run {
  Run(steady(bib, delay: delay, pace: pace, missing: missing))
}

pub fn hand_timed(take runner: Runner, at: Time) -> Runner { Runner { ..runner, hand_time: at } }

// The same runner, but reaching `mat` and every mat after it this many seconds later.
pub fn shifted(take runner: Runner, mat: Mat, seconds: Int) -> Runner {
  for edit reading in runner.readings {
    if reading.mat >= mat { reading.at += seconds }
  }

  runner
}

// The same runner, but this many seconds quicker after Half, spread evenly over the way.
pub fn sped_up(take runner: Runner, seconds: Int) -> Runner {
  for edit reading in runner.readings {
    if reading.mat > half {
      reading.at -= seconds * (meters(reading.mat) - meters(half)) / 21_097
    }
  }

  runner
}
