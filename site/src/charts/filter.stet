// Which runners the dashboard shows. A runner has to pass every part of the filter.
import ../rules/course { Mat, Segment }
import ../rules/excuse { Gap }
import ../rules/outage { Outage }
import ../rules/review { Entry, Review }
import ../rules/runner { Wave }
import ./pace_lines { plotted }

// A brushed range of paces. One that touches the edge of the chart takes in what's off the scale.
pub data Band { fastest: Int, slowest: Int } where fastest <= slowest

pub fn Band.has(self, pace: Int) -> Bool { @fastest <= plotted(pace) <= @slowest }

// A group of missed readings.
pub type Misses = at_mat(Mat) | in_outage(Outage) | unexcused(Mat)

pub fn Misses.has(self, gap: Gap) -> Bool {
  match self {
    :at_mat(mat) => gap.mat == mat
    :in_outage(outage) => gap.outage == outage
    :unexcused(mat) => gap.mat == mat and gap.outage is none
  }
}

pub fn Misses.includes(self, entry: Entry) -> Bool {
  entry.gaps().any(gap => @has(gap)) or (self is :in_outage(outage) and entry.hidden_by.has(outage))
}

pub data Filter { brushes: Map<Segment, Band> = Map(), misses: Misses? = none, wave: Wave? = none }

pub fn Filter.is_empty(self) -> Bool { self == Filter {} }

// The bibs of those who pass. Both arguments have the same runners, in the same order.
pub fn Filter.passing(self, with_hand_times: [Entry], readings_only: Review) -> List<Int> {
  require with_hand_times.size == readings_only.entries.size

  var bibs = List<Int>()
  for i, entry in with_hand_times {
    if @passes(entry, readings_only.entries[i]) { bibs.push(entry.bib) }
  }

  bibs
}

// A brush goes by the pace line that's drawn, but misses go by the readings alone.
fn Filter.passes(self, entry: Entry, by_readings: Entry) -> Bool {
  if @wave is some(wave) and entry.run.runner.wave != wave { return false }
  if @misses is some(misses) and not misses.includes(by_readings) { return false }
  @brushes.all((segment, band) => entry.splits.get(segment) is some(split) and band.has(split.pace))
}
