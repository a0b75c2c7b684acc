// A press on the pace chart, which becomes a brush once it has moved.
import ../rules/course { Segment }
import ./filter { Band }
import ./pace_lines { bottom, plotted, top }

// `before` is the brush that the segment had, which comes back if the drag is called off.
pub data Drag {
  pointer: Int,
  segment: Segment,
  anchor: Int,
  before: Band?,
  has_moved: Bool = false,
}

// A drag that began on the brush slides it. Any other draws a new one.
pub fn Drag.band_at(self, pace: Int) -> Band {
  if @before is some(band) and band.has(@anchor) {
    shift = (pace - @anchor).clamp(top - band.fastest, bottom - band.slowest)
    return Band { fastest: band.fastest + shift, slowest: band.slowest + shift }
  }

  Band { fastest: plotted(min(@anchor, pace)), slowest: plotted(max(@anchor, pace)) }
}
