// Everything that follows from a race's readings.
import ./concern { Concerns, concerns }
import ./course { Mat, Time, mat_count }
import ./estimate { usual_error }
import ./excuse { Gap, are_gaps_of }
import ./hand_time_input { can_be_given }
import ./outage { Outage }
import ./run { Run }
import ./runner { Runner }
import ./split { Split, are_splits_of }

// All that the review found about one runner. Their pace line is drawn from `splits`.
pub type Entry {
  pub readonly key bib: Int,
  pub readonly run: Run,
  pub readonly concerns: Concerns,
  pub readonly splits: List<Split>,
  pub readonly hidden_by: List<Outage>,
}
  claim @bib == @run.runner.bib

pub fn Entry.is_flagged(self) -> Bool { @concerns.is_flagged() }

pub fn Entry.gaps(self) -> [Gap] { @concerns.gaps }

pub fn Entry.gap_at(self, mat: Mat) -> Gap? { @gaps().first_where(gap => gap.mat == mat) }

pub type Review { pub readonly entries: List<Entry>, pub readonly outages: List<Outage> }
  // A hand time says nothing about the mats, so the outages come from the readings alone.
  claim every entry in @entries { entry.run.runner.hand_time is none }
  claim @outages == outage.detect(@entries.map(entry => entry.run))
  // Runners are judged by the same outages that the page lists.
  claim every entry in @entries { is_judged_by(@outages, entry) }

pub spec fn is_judged_by(outages: [Outage], entry: Entry) -> Bool {
  // A miss is either excused or held against the runner, and never both.
  is_consistent = every gap in entry.gaps() {
    (gap.outage is none) == entry.concerns.unexcused().has(gap.mat)
  }

  is_consistent
    and entry.concerns == concerns(entry.run, outages)
    and are_gaps_of(entry.run, outages, entry.gaps())
    and are_splits_of(entry.run.crossings, entry.splits)
}

pub fn Review.new(runners: [Runner]) -> Review {
  require runners.all(runner => runner.hand_time is none)

  // Nobody is left out, added, or given another runner's readings.
  claim result.entries.map(entry => entry.run.runner) == runners

  runs = runners.map(runner => Run(runner))
  outages = outage.detect(runs)
  Review { entries: runs.map(run => judged(run, outages)), outages }
}

// The crew's hand times, by bib.
pub type HandTimes = Map<Int, Time>

// The entries in the same order, with each hand timed run judged again by the outages that are
// already listed.
pub fn Review.with_hand_times(self, times: HandTimes) -> List<Entry> {
  claim result.size == @entries.size
  claim every entry in result { is_judged_by(@outages, entry) }

  // A runner gains their hand time and nothing else. Anyone who has none is just as they were.
  claim every i, entry in @entries {
    if times.get(entry.bib) is some(at) and can_be_given(entry.run.runner, at) {
      result[i].run.runner == Runner { ..entry.run.runner, hand_time: at }
    } else {
      result[i] == entry
    }
  }

  @entries.map(entry => {
    at = times.get(entry.bib) else return entry

    // What the browser kept may have been written by hand, or for other readings.
    if hand_time_input.refusal(entry.run.runner, at) is not none { return entry }
    judged(Run(Runner { ..entry.run.runner, hand_time: at }), @outages)
  })
}

fn judged(run: Run, outages: [Outage]) -> Entry {
  Entry {
    bib: run.runner.bib,
    run,
    concerns: concerns(run, outages),
    splits: split.splits(run),
    hidden_by: hiding(outages, run),
  }
}

// The outages that may be why a runner seems to have stopped. There's one for each mat in a row
// that was down about when they were due, from the first that didn't see them.
fn hiding(outages: [Outage], run: Run) -> List<Outage> {
  var found = List<Outage>()
  for mat in 0..mat_count {
    if run.crossings[mat] is not :not_reached { continue }
    due = run.due_at(mat) else break
    down = outages.filter(it => it.meets(mat, due)).min_by(it => it.distance(due.at)) else break
    if down.distance(due.at) > usual_error { break }
    found.push(down)
  }

  found
}
