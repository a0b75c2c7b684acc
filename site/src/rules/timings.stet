// The hand times that the crew has entered, and which verdicts they leave in force.
//
// A verdict names the timing that it was given on, so a change reopens the run without touching the
// verdict. No crash, failed save or other tab can then leave a new time under an old "Let it
// stand".
import json { Json }
import ./awards { Verdict }
import ./course { Time }
import ./review { HandTimes }

// The latest change to a runner's hand time. Each change has a new id, and a removal has no `at`.
pub data Timing { race: Int, bib: Int, at: Time?, id: Text }
pub Timing is Json

pub fn latest(timings: [Timing], race: Int, bib: Int) -> Timing? {
  timings.last_where(it => it.race == race and it.bib == bib)
}

pub fn time_of(timings: [Timing], race: Int, bib: Int) -> Time? {
  (try latest(timings, race, bib)).at
}

pub fn in_race(timings: [Timing], race: Int) -> HandTimes {
  claim every bib: Int { result.get(bib) == time_of(timings, race, bib) }

  var times = HandTimes()
  for timing in timings {
    if timing.race != race { continue }
    if timing.at is some(at) { times[timing.bib] = at } else { _ = times.swap_remove(timing.bib) }
  }

  times
}

// Saves, changes or removes a hand time.
pub fn enter(edit timings: List<Timing>, change: Timing) {
  // The same time again changes nothing.
  claim if time_of(old timings, change.race, change.bib) == change.at {
    timings == old timings
  } else {
    latest(timings, change.race, change.bib) == change
  }

  // Any other change reopens a run that stood, even a change back to the time that it stood with.
  // An earlier verdict can't name this change, whose id is new.
  claim every given_on: Text? {
    if time_of(old timings, change.race, change.bib) != change.at and given_on != change.id {
      not is_in_force(:stands, given_on, latest(timings, change.race, change.bib))
    }
  }

  claim every race: Int {
    every bib: Int {
      if race != change.race or bib != change.bib {
        latest(timings, race, bib) == latest(old timings, race, bib)
      }
    }
  }

  if time_of(timings, change.race, change.bib) == change.at { return }
  match timings.find_last_where(it => it.race == change.race and it.bib == change.bib) {
    some(place) => timings[place] = change
    none => timings.push(change)
  }
}

// `given_on` is the id of the runner's latest timing when the verdict was given, if they had one.
pub fn is_in_force(verdict: Verdict, given_on: Text?, current: Timing?) -> Bool {
  claim if verdict == :withheld { result }
  claim if verdict == :stands { result == (given_on == current?.id) }

  verdict == :withheld or given_on == current?.id
}
