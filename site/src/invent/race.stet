// Invents a race, and what its imperfect mats read. The page is given only those readings. The
// truth is kept so that tests can hold the review up against it.
import random { Rng }
import ../rules/course { Mat, finish, start }
import ../rules/runner { Reading, Runner, Wave }
import ./athletes { Athlete }

pub data Fault { mat: Mat, from: Int, to: Int }

pub data Race { runners: List<Runner>, athletes: List<Athlete>, faults: List<Fault> }

// The same number always gives the same race. Two mats along the way always fail, and the number
// decides whether the start, 40K and the finish do too.
pub fn invent(number: Int) -> Race {
  var rng = random.new(number), field = List<Athlete>(), names = Set<Text>()
  for wave in Wave.all {
    field.append(athletes.invent_wave(edit rng, edit names, wave))
  }

  var faults = List<Fault>()
  if number % 4 == 0 { faults.push(invent_fault(edit rng, field, start, 90)) }
  for mat in [rng.between(2, 4), rng.between(5, 7)] {
    seconds = rng.between(300, 600)
    faults.push(invent_fault(edit rng, field, mat, seconds))
  }

  if number % 5 == 0 { faults.push(invent_fault(edit rng, field, finish - 1, 300)) }
  if number % 2 == 1 { faults.push(invent_fault(edit rng, field, finish, 150)) }

  Race { runners: read_chips(edit rng, field, faults), athletes: field, faults }
}

// The mat fails while the middle of the field is on it.
fn invent_fault(edit rng: Rng, field: [Athlete], mat: Mat, seconds: Int) -> Fault {
  arrivals =
    field.filter(athlete => mat < athlete.times.size).map(athlete => athlete.times[mat]).sorted()
  from = arrivals[rng.between(arrivals.size / 5, arrivals.size * 7 / 10)]
  Fault { mat, from, to: from + seconds }
}

fn read_chips(edit rng: Rng, field: [Athlete], faults: [Fault]) -> List<Runner> {
  var runners = List<Runner>()
  for athlete in field { runners.push(read_chip(edit rng, athlete, faults)) }
  runners
}

fn read_chip(edit rng: Rng, athlete: Athlete, faults: [Fault]) -> Runner {
  var readings = List<Reading>()
  for mat, at in athlete.times {
    is_down = faults.any(fault => fault.mat == mat and fault.from <= at <= fault.to)
    if is_down or athlete.unread_mats.has(mat) { continue }
    repeats = if rng.chance(0.25) { rng.between(1, 3) } else { 0 }
    for lag in 0..=repeats { readings.push(Reading { mat, at: at + lag }) }
  }

  Runner {
    bib: athlete.bib,
    name: athlete.name,
    division: athlete.division,
    wave: athlete.wave,
    readings,
  }
}
