// Which runners the dashboard shows. A runner has to pass every part of the filter.
import ../rules/course { Mat, Segment }
import ../rules/outage { Outage }
import ../rules/review { Entry, Gap }
import ../rules/runner { Wave }
import ./pace_lines { plotted }

// A brushed range of paces. One that touches the edge of the chart takes in what's off the scale.
pub data Band { fastest: Int, slowest: Int } where fastest <= slowest

pub fn Band.has(self, pace: Int) -> Bool { @fastest <= plotted(pace) <= @slowest }

// A group of missed readings.
pub type Misses = at_mat(Mat) | in_outage(Outage) | unexplained(Mat)

pub fn Misses.has(self, gap: Gap) -> Bool {
  match self {
    :at_mat(mat) => gap.mat == mat
    :in_outage(outage) => gap.outage == outage
    :unexplained(mat) => gap.mat == mat and gap.outage is none
  }
}

pub fn Misses.includes(self, entry: Entry) -> Bool {
  entry.gaps.any(gap => @has(gap)) or (self is :in_outage(outage) and entry.hidden_by.has(outage))
}

pub data Filter { brushes: Map<Segment, Band> = Map(), misses: Misses? = none, wave: Wave? = none }

pub fn Filter.is_empty(self) -> Bool { self == Filter {} }

pub fn Filter.passes(self, entry: Entry) -> Bool {
  if @wave is some(wave) and entry.run.runner.wave != wave { return false }
  if @misses is some(misses) and not misses.includes(entry) { return false }
  @brushes.all((segment, band) => entry.splits.get(segment) is some(split) and band.has(split.pace))
}
