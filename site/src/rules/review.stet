// Everything that follows from a race's readings.
import ./concern { Concerns, concerns }
import ./course { Mat, mat_count }
import ./estimate { usual_error }
import ./outage { Outage }
import ./run { Run }
import ./runner { Runner }
import ./split { Split }

// A missed reading: where it was, when it's estimated to have been, and the outage that explains
// it.
pub data Gap { mat: Mat, at: Int, outage: Outage? }

// Whether the gap is put down to an outage only because that can't be ruled out.
pub fn Gap.is_long_shot(self) -> Bool { @outage is some(down) and down.distance(@at) > usual_error }

pub data Entry { key bib: Int, run: Run, concerns: Concerns, gaps: List<Gap>, splits: List<Split> }

pub fn Entry.is_flagged(self) -> Bool { @concerns.is_flagged() }

pub fn Entry.gap_at(self, mat: Mat) -> Gap? { @gaps.first_where(gap => gap.mat == mat) }

pub type Review { pub readonly entries: List<Entry>, pub readonly outages: List<Outage> }
  // Runners are judged by the same outages that the page lists.
  claim every entry in @entries { entry.concerns == concerns(entry.run, @outages) }

pub fn Review.new(runners: [Runner]) -> Review {
  runs = runners.map(runner => Run(runner))
  outages = outage.detect(runs)
  Review { entries: runs.map(run => judged(run, outages)), outages }
}

fn judged(run: Run, outages: [Outage]) -> Entry {
  Entry {
    bib: run.runner.bib,
    run,
    concerns: concerns(run, outages),
    gaps: gaps(run, outages),
    splits: split.splits(run),
  }
}

fn gaps(run: Run, outages: [Outage]) -> List<Gap> {
  var found = List<Gap>()
  for mat in 0..mat_count {
    :estimated(guess) = run.crossings[mat] else continue
    found.push(Gap { mat, at: guess.at, outage: outage.explaining(outages, mat, guess) })
  }

  found
}
