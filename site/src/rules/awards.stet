// Who gets an award, and whether it's safe to announce.
import json { Json }
import ./course { finish }
import ./estimate { usual_error }
import ./review { Entry }
import ./runner { Division }
import ./stretch
import ./unofficial { likely_chip_time }

const places = 3

// What the crew decided about a result.
pub type Verdict = stands | withheld
pub Verdict is Json

// The verdicts so far, by bib.
pub type Verdicts = Map<Int, Verdict>

pub data Finisher { key bib: Int, seconds: Int }

// `waiting_on` has the bibs of the undecided runs that could change the winners.
pub data Podium { key division: Division, winners: List<Finisher>, waiting_on: List<Int> }

pub fn Podium.is_ready(self) -> Bool { @waiting_on.is_empty() }

// Why a podium waits on a runner.
pub type Wait = holds_place_in_doubt | could_take_place

pub fn Podium.wait_for(self, bib: Int) -> Wait? {
  if not @waiting_on.has(bib) { return none }
  if @winners.any(winner => winner.bib == bib) { :holds_place_in_doubt } else { :could_take_place }
}

// Runners with the same time share a place.
pub fn place_among(finishers: [Finisher], seconds: Int) -> Int {
  1 + finishers.count(other => other.seconds < seconds)
}

pub spec fn competes(entry: Entry, verdicts: Verdicts, division: Division) -> Bool {
  entry.run.runner.division == division and verdicts.get(entry.bib) != :withheld
}

// How many of the division's results that aren't withheld have a better official time than this.
pub spec fn count_ahead(
  entries: [Entry],
  verdicts: Verdicts,
  division: Division,
  seconds: Int,
) -> Int {
  entries.count(entry => competes(entry, verdicts, division) and is_faster(entry, seconds))
}

pub spec fn is_faster(entry: Entry, seconds: Int) -> Bool {
  entry.run.official_time() is some(time) and time.seconds < seconds
}

pub spec fn is_in_doubt(entry: Entry) -> Bool {
  entry.is_flagged()
    or entry.run.crossings[0] is not :recorded(_)
    or stretch.gains_across_any_miss(entry.run)
}

pub spec fn could_change_winners(
  entries: [Entry],
  verdicts: Verdicts,
  division: Division,
  entry: Entry,
) -> Bool {
  is_doubtful_winner = is_in_doubt(entry)
    and entry.run.official_time() is some(time)
    and count_ahead(entries, verdicts, division, time.seconds) < 3
  is_close = likely_chip_time(entry.run) is some(seconds)
    and count_ahead(entries, verdicts, division, seconds - 120) < 3
  competes(entry, verdicts, division) and (is_doubtful_winner or is_close)
}

pub fn podium(entries: [Entry], verdicts: Verdicts, division: Division) -> Podium {
  // Nobody wins with an estimated time, with a withheld result, or in another division. And the
  // podium isn't ready while a winner who's flagged, timed from the gun or fast across a missed mat
  // has no verdict.
  claim every winner in result.winners {
    any entry in entries {
      entry.bib == winner.bib
        and entry.run.runner.division == division
        and entry.run.official_time()?.seconds == winner.seconds
        and verdicts.get(entry.bib) != :withheld
        and if result.is_ready() and is_in_doubt(entry) { verdicts.get(entry.bib) == :stands }
    }
  }

  // Everyone with fewer than three ahead of them wins, and gets the medal for that place.
  claim every entry in entries {
    if competes(entry, verdicts, division)
        and entry.run.official_time() is some(time)
        and count_ahead(entries, verdicts, division, time.seconds) < 3 {
      result.winners.has(Finisher { bib: entry.bib, seconds: time.seconds })
    }
  }

  claim every winner in result.winners {
    ahead = count_ahead(entries, verdicts, division, winner.seconds)
    ahead < 3 and place_among(result.winners, winner.seconds) == ahead + 1
  }

  claim every i in 1..result.winners.size {
    result.winners[i - 1].seconds <= result.winners[i].seconds
  }

  // It waits for anyone whose start or finish isn't known, and who's likely to have come within two
  // minutes of a place.
  claim every entry in entries {
    if competes(entry, verdicts, division)
        and not verdicts.has(entry.bib)
        and likely_chip_time(entry.run) is some(seconds)
        and count_ahead(entries, verdicts, division, seconds - 120) < 3 {
      result.waiting_on.has(entry.bib)
    }
  }

  // It only waits on runs that the crew can still rule on, so they can always get it ready.
  claim every bib in result.waiting_on {
    not verdicts.has(bib) and any entry in entries {
      entry.bib == bib and competes(entry, verdicts, division) and takes_verdict(entry)
    }
  }

  // It waits for nobody else: just for winners who are in doubt, and for those close rivals.
  claim every bib in result.waiting_on {
    any entry in entries {
      entry.bib == bib and could_change_winners(entries, verdicts, division, entry)
    }
  }

  field = entries.filter(
    entry => entry.run.runner.division == division and verdicts.get(entry.bib) != :withheld
  )
  finishers = timed(field)
  prove every seconds: Int {
    field.count(entry => is_faster(entry, seconds))
      == count_ahead(entries, verdicts, division, seconds)
  }

  Podium {
    division,
    winners: fastest(finishers),
    waiting_on: undecided(field, verdicts, finishers),
  }
}

// Every wait has a reason, and it's true of the runner who has that bib.
pub proof fn wait_has_true_reason(
  entries: [Entry],
  verdicts: Verdicts,
  division: Division,
  entry: Entry,
) {
  require entries.has(entry) and every other in entries { other.bib != entry.bib or other == entry }

  spec found = podium(entries, verdicts, division)
  spec holds_place = entry.run.official_time() is some(time)
    and count_ahead(entries, verdicts, division, time.seconds) < 3
  claim match found.wait_for(entry.bib) {
    none => not found.waiting_on.has(entry.bib)
    some(:holds_place_in_doubt) => holds_place and is_in_doubt(entry)
    some(:could_take_place) => not holds_place
      and likely_chip_time(entry.run) is some(seconds)
      and count_ahead(entries, verdicts, division, seconds - 120) < 3
  }

  claim if not found.waiting_on.has(entry.bib) { found.wait_for(entry.bib) is none }
}

// Judge the same runs by other outages. Someone with no finish reading or hand time still has no
// official time, and a podium that waited for them still does.
pub proof fn excuse_frees_no_podium(
  before: [Entry],
  after: [Entry],
  verdicts: Verdicts,
  division: Division,
  bib: Int,
) {
  require before.map(entry => entry.run) == after.map(entry => entry.run)
  require every entry in before {
    if entry.bib == bib { entry.run.crossings[finish].known_time() is none }
  }

  claim every winner in podium(after, verdicts, division).winners { winner.bib != bib }
  claim if podium(before, verdicts, division).waiting_on.has(bib) {
    podium(after, verdicts, division).waiting_on.has(bib)
  }

  prove before.size == after.size and every i in 0..before.size { before[i].run == after[i].run }
  prove every seconds: Int {
    count_ahead(before, verdicts, division, seconds)
      == count_ahead(after, verdicts, division, seconds)
  }

  if not podium(before, verdicts, division).waiting_on.has(bib) { return }
  i = before.find_where(
    it => it.bib == bib and could_change_winners(before, verdicts, division, it)
  ) else return
  prove after[i].bib == bib and competes(after[i], verdicts, division)
  prove likely_chip_time(after[i].run) is some(seconds)
    and count_ahead(after, verdicts, division, seconds - 120) < 3
}

fn timed(field: [Entry]) -> List<Finisher> {
  claim every finisher in result {
    any entry in field {
      entry.bib == finisher.bib and entry.run.official_time()?.seconds == finisher.seconds
    }
  }

  claim every entry in field {
    if entry.run.official_time() is some(time) {
      result.has(Finisher { bib: entry.bib, seconds: time.seconds })
    }
  }

  claim every seconds: Int {
    result.count(other => other.seconds < seconds)
      == field.count(entry => is_faster(entry, seconds))
  }

  var finishers = List<Finisher>()
  for entry in field {
    time = entry.run.official_time() else continue
    finishers.push(Finisher { bib: entry.bib, seconds: time.seconds })
  }

  finishers
}

fn fastest(finishers: [Finisher]) -> List<Finisher> {
  claim every winner in result {
    finishers.has(winner) and place_among(finishers, winner.seconds) <= places
  }

  claim every it in finishers {
    if place_among(finishers, it.seconds) <= places { result.has(it) }
  }

  claim every winner in result {
    place_among(result, winner.seconds) == place_among(finishers, winner.seconds)
  }

  claim every i in 1..result.size { result[i - 1].seconds <= result[i].seconds }

  finishers.filter(it => place_among(finishers, it.seconds) <= places).sorted_by(it => it.seconds)
}

fn undecided(field: [Entry], verdicts: Verdicts, finishers: [Finisher]) -> List<Int> {
  claim every entry in field {
    if not verdicts.has(entry.bib)
        and is_in_doubt(entry)
        and entry.run.official_time() is some(time)
        and place_among(finishers, time.seconds) <= 3 {
      result.has(entry.bib)
    }
  }

  claim every entry in field {
    if not verdicts.has(entry.bib)
        and likely_chip_time(entry.run) is some(seconds)
        and finishers.count(other => other.seconds < seconds - 120) < 3 {
      result.has(entry.bib)
    }
  }

  claim every bib in result {
    not verdicts.has(bib) and any entry in field {
      entry.bib == bib
        and takes_verdict(entry)
        and (wins_in_doubt(entry, finishers) or is_close_rival(entry, finishers))
    }
  }

  var bibs = List<Int>()
  for entry in field {
    if verdicts.has(entry.bib) { continue }
    if wins_in_doubt(entry, finishers) or is_close_rival(entry, finishers) { bibs.push(entry.bib) }
  }

  bibs
}

fn wins_in_doubt(entry: Entry, finishers: [Finisher]) -> Bool {
  takes_verdict(entry)
    and entry.run.official_time() is some(time)
    and place_among(finishers, time.seconds) <= places
}

// Whether a chip time, which the runner lacks, might have won them a place.
fn is_close_rival(entry: Entry, finishers: [Finisher]) -> Bool {
  likely_chip_time(entry.run) is some(seconds)
    and place_among(finishers, seconds - usual_error) <= places
}

// The crew rules on flagged runs, those that may have finished but lack a start or a finish, and
// those that gained time where it wasn't measured.
pub fn takes_verdict(entry: Entry) -> Bool {
  entry.is_flagged()
    or likely_chip_time(entry.run) is not none
    or stretch.blurred_gain(entry.run) is not none
}
