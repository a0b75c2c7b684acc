// The geometry of the pace chart. Each segment has a column, and y is simply a pace in seconds per
// kilometer, so faster is higher.
import ../rules/course { segment_count }
import ../rules/split { Split }

pub const column_width = 100
pub const width = column_width * segment_count
pub const top = 120
pub const bottom = 600
pub const height = bottom - top

// A pace that's off the scale is drawn along its edge.
pub fn plotted(pace: Int) -> Int { pace.clamp(top, bottom) }

pub fn middle_of(segment: Int) -> Int { segment * column_width + column_width / 2 }

pub fn percent_across(x: Int) -> F64 { F64(x) * 100.0 / F64(width) }

// How far down the chart a pace is, as a percentage.
pub fn percent_down(pace: Int) -> F64 { F64(plotted(pace) - top) * 100.0 / F64(height) }

// A line has its segment's pace in the middle of each column, and meets its neighbors halfway.
data Piece { left: Int, middle: Int, right: Int }

fn piece(splits: [Split], segment: Int) -> Piece {
  middle = plotted(splits[segment].pace)
  before = plotted(splits[max(segment - 1, 0)].pace)
  after = plotted(splits[min(segment + 1, splits.size - 1)].pace)
  Piece { left: (before + middle) / 2, middle, right: (middle + after) / 2 }
}

// The SVG path of either the measured or the estimated parts of a runner's line.
pub fn path(splits: [Split], is_estimated: Bool) -> Text {
  var drawn = ""
  for segment, split in splits {
    if split.is_estimated != is_estimated { continue }
    Piece { left, middle, right } = piece(splits, segment)
    x = segment * column_width
    if segment == 0 or splits[segment - 1].is_estimated != is_estimated { drawn.add("M{x} {left}") }
    drawn.add("L{middle_of(segment)} {middle}L{x + column_width} {right}")
  }

  drawn
}

// How far a point is above or below a runner's line, or none if the line doesn't get that far.
pub fn distance(splits: [Split], x: Int, y: Int) -> Int? {
  segment = x / column_width
  if segment >= splits.size { return none }
  Piece { left, middle, right } = piece(splits, segment)
  offset = x - middle_of(segment)
  edge = if offset < 0 { left } else { right }
  (middle + (edge - middle) * offset.abs() / (column_width / 2) - y).abs()
}
