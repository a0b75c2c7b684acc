// Everything that follows from a race's readings.
import ./concern { Concerns, concerns }
import ./course { Mat, mat_count }
import ./estimate { usual_error }
import ./outage { Outage }
import ./run { Run }
import ./runner { Runner }
import ./split { Split, are_splits_of }

// A missed reading: where it was, when it's estimated to have been, and the outage that explains
// it.
pub data Gap { mat: Mat, at: Int, outage: Outage? }

// Whether the gap is put down to an outage only because that can't be ruled out.
pub fn Gap.is_long_shot(self) -> Bool { @outage is some(down) and down.distance(@at) > usual_error }

// The rings and the excuses are drawn from `gaps`, and the pace line from `splits`.
pub type Entry {
  pub readonly key bib: Int,
  pub readonly run: Run,
  pub readonly concerns: Concerns,
  pub readonly gaps: List<Gap>,
  pub readonly splits: List<Split>,
  pub readonly hidden_by: List<Outage>,
}
  claim @bib == @run.runner.bib

pub fn Entry.is_flagged(self) -> Bool { @concerns.is_flagged() }

pub fn Entry.gap_at(self, mat: Mat) -> Gap? { @gaps.first_where(gap => gap.mat == mat) }

pub type Review { pub readonly entries: List<Entry>, pub readonly outages: List<Outage> }
  claim @outages == outage.detect(@entries.map(entry => entry.run))
  // Runners are judged by the same outages that the page lists.
  claim every entry in @entries { entry.concerns == concerns(entry.run, @outages) }
  claim every entry in @entries { are_gaps_of(entry.run, @outages, entry.gaps) }
  claim every entry in @entries { are_splits_of(entry.run.crossings, entry.splits) }
  // A miss is either excused or held against the runner, and never both.
  claim every entry in @entries {
    every gap in entry.gaps {
      (gap.outage is none) == entry.concerns.unexplained.has(gap.mat)
    }
  }

// There's one gap for each estimated crossing, in course order, and no other.
pub spec fn are_gaps_of(run: Run, outages: [Outage], found: [Gap]) -> Bool {
  is_in_order = every j in 0..found.size {
    every i in 0..j { found[i].mat < found[j].mat }
  }

  has_them_all = every mat in 0..mat_count {
    if run.crossings[mat] is :estimated(_) {
      any gap in found { gap.mat == mat }
    }
  }

  is_in_order and has_them_all and every gap in found { is_gap_of(run, outages, gap) }
}

// The gap has its estimate's time, and names an outage that explains it if any does.
pub spec fn is_gap_of(run: Run, outages: [Outage], gap: Gap) -> Bool {
  run.crossings[gap.mat] is :estimated(guess) and gap.at == guess.at and match gap.outage {
    some(down) => outages.has(down) and down.explains(gap.mat, guess)
    none => every down in outages { not down.explains(gap.mat, guess) }
  }
}

pub fn Review.new(runners: [Runner]) -> Review {
  // Nobody is left out, added, or given another runner's readings.
  claim result.entries.map(entry => entry.run.runner) == runners

  runs = runners.map(runner => Run(runner))
  outages = outage.detect(runs)
  Review { entries: runs.map(run => judged(run, outages)), outages }
}

fn judged(run: Run, outages: [Outage]) -> Entry {
  Entry {
    bib: run.runner.bib,
    run,
    concerns: concerns(run, outages),
    gaps: gaps(run, outages),
    splits: split.splits(run),
    hidden_by: outage.hiding(outages, run),
  }
}

fn gaps(run: Run, outages: [Outage]) -> List<Gap> {
  claim are_gaps_of(run, outages, result)

  var found = List<Gap>()
  for mat in 0..mat_count {
    :estimated(guess) = run.crossings[mat] else continue
    found.push(Gap { mat, at: guess.at, outage: outage.explaining(outages, mat, guess) })
  }

  found
}
