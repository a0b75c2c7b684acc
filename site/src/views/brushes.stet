// The layer of the pace chart that takes the pointer, and the brushes drawn on it.
import ../charts/drag { Drag }
import ../charts/filter { Band }
import ../charts/pace_lines { column_width, height, middle_of, top, width }
import ../desk

// A hand shakes a little in a click, so a brush has to cover this many seconds of pace.
const least_drag = 6

var drag: Drag? = none

fn x_of(event: PointerEvent) -> Int {
  (event.x * F64(width) / event.width).to_int_clamped(0, width - 1)
}

fn pace_of(event: PointerEvent) -> Int {
  top + (event.y * F64(height) / event.height).round().to_int_clamped(0, height)
}

fn press(event: PointerEvent) {
  if event.button != 0 or @drag is not none { return }
  segment = x_of(event) / column_width
  @drag = Drag {
    pointer: event.id,
    segment,
    anchor: pace_of(event),
    before: desk.filter.brushes.get(segment),
  }
}

fn move(event: PointerEvent) {
  held = @drag else return
  pace = pace_of(event)
  if event.id != held.pointer { return }
  if not held.has_moved and (pace - held.anchor).abs() < least_drag { return }
  @drag = Drag { ..held, has_moved: true }
  desk.set_brush(held.segment, held.band_at(pace))
}

fn release(event: PointerEvent) {
  if @drag?.pointer == event.id { @drag = none }
}

// Puts the brush back as it was. Returns false if nothing was being dragged.
pub fn cancel_drag() -> Bool {
  held = @drag.take() else return false
  desk.set_brush(held.segment, held.before)
  true
}

pub view Brushes() {
  <svg
    id="brushes"
    viewBox="0 {top} {width} {height}"
    preserveAspectRatio="none"
    role="img"
    aria-label="Each runner's pace over each segment"
    on.pointerdown={press(event)}
    on.pointermove={move(event)}
    on.pointerup={release(event)}
    on.pointercancel={_ = cancel_drag()}
  >
    for segment, band in desk.filter.brushes key segment { <Brush segment={segment} band={band}/> }
  </svg>
}

view Brush(segment: Int, band: Band) {
  <rect
    class="brush"
    x={middle_of(segment) - 14}
    y={band.fastest}
    width="28"
    height={max(band.slowest - band.fastest, 1)}
  />
}
