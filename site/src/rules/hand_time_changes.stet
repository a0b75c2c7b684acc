// The crew's changes to hand times, and which verdicts they leave in force.
//
// A verdict names the change that it was given on, so a change reopens the run without touching the
// verdict. No crash, failed save or other tab can then leave a new time under an old "Let it
// stand".
import json { Json }
import ./awards { Verdict }
import ./course { Time }
import ./review { HandTimes }

// The latest change to a runner's hand time. Each change has a new id, and a removal has no `at`.
pub data Change { race: Int, bib: Int, at: Time?, id: Text }
pub Change is Json

pub fn latest(changes: [Change], race: Int, bib: Int) -> Change? {
  changes.last_where(it => it.race == race and it.bib == bib)
}

pub fn time_of(changes: [Change], race: Int, bib: Int) -> Time? {
  (try latest(changes, race, bib)).at
}

pub fn in_race(changes: [Change], race: Int) -> HandTimes {
  claim every bib: Int { result.get(bib) == time_of(changes, race, bib) }

  var times = HandTimes()
  for change in changes {
    if change.race != race { continue }
    if change.at is some(at) { times[change.bib] = at } else { _ = times.swap_remove(change.bib) }
  }

  times
}

// Saves, changes or removes a hand time.
pub fn enter(edit changes: List<Change>, change: Change) {
  // The same time again changes nothing.
  claim if time_of(old changes, change.race, change.bib) == change.at {
    changes == old changes
  } else {
    latest(changes, change.race, change.bib) == change
  }

  // Any other change reopens a run that stood, even a change back to the time that it stood with.
  // An earlier verdict can't name this change, whose id is new.
  claim every given_on: Text? {
    if time_of(old changes, change.race, change.bib) != change.at and given_on != change.id {
      not is_in_force(:stands, given_on, latest(changes, change.race, change.bib))
    }
  }

  claim every race: Int {
    every bib: Int {
      if race != change.race or bib != change.bib {
        latest(changes, race, bib) == latest(old changes, race, bib)
      }
    }
  }

  if time_of(changes, change.race, change.bib) == change.at { return }
  match changes.find_last_where(it => it.race == change.race and it.bib == change.bib) {
    some(place) => changes[place] = change
    none => changes.push(change)
  }
}

// `given_on` is the id of the runner's latest change when the verdict was given, if they had one.
pub fn is_in_force(verdict: Verdict, given_on: Text?, current: Change?) -> Bool {
  claim if verdict == :withheld { result }
  claim if verdict == :stands { result == (given_on == current?.id) }

  verdict == :withheld or given_on == current?.id
}
