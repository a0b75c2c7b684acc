// The layer of the pace chart that takes the pointer, and the brushes drawn on it.
import ../charts/drag { Drag }
import ../charts/filter { Band }
import ../charts/pace_lines { column_width, height, middle_of, top, width }
import ../desk

// A hand shakes a little in a click, so a brush has to cover this many seconds of pace.
const least_drag = 6

// The pointer finds a line that's less than this many seconds of pace away.
const reach = 15

var drag: Drag? = none

fn x_of(event: PointerEvent) -> Int {
  (event.x * F64(width) / event.width).to_int_clamped(0, width - 1)
}

fn pace_of(event: PointerEvent) -> Int {
  top + (event.y * F64(height) / event.height).round().to_int_clamped(0, height)
}

fn line_under(event: PointerEvent) -> Int? {
  (x, y) = (x_of(event), pace_of(event))
  var nearest: Int? = none, least = reach
  for entry in desk.with_hand_times {
    if not desk.is_shown(entry) { continue }
    distance = pace_lines.distance(entry.splits, x, y) else continue
    if distance < least { (nearest, least) = (entry.bib, distance) }
  }

  nearest
}

fn press(event: PointerEvent) {
  is_second_finger = @drag is some(held) and held.pointer != event.id
  if event.button != 0 or is_second_finger { return }
  segment = x_of(event) / column_width
  @drag = Drag {
    pointer: event.id,
    segment,
    anchor: pace_of(event),
    before: desk.filter.brushes.get(segment),
  }
}

fn move(event: PointerEvent) {
  held = @drag else return desk.hover(line_under(event))
  pace = pace_of(event)
  if event.id != held.pointer { return }
  if not held.has_moved and (pace - held.anchor).abs() < least_drag { return }
  @drag = Drag { ..held, has_moved: true }
  desk.hover(none)
  desk.set_brush(held.segment, held.band_at(pace))
}

fn release(event: PointerEvent) {
  held = @drag else return
  if event.id != held.pointer { return }
  @drag = none
  if not held.has_moved { desk.select(line_under(event)) }
}

// Puts the brush back as it was. Returns false if nothing was being dragged.
pub fn cancel_drag() -> Bool {
  held = @drag.take() else return false
  desk.set_brush(held.segment, held.before)
  true
}

pub view Brushes() {
  <svg
    id="brushes"
    viewBox="0 {top} {width} {height}"
    preserveAspectRatio="none"
    role="img"
    aria-label="Each runner's pace over each segment"
    on.pointerdown={press(event)}
    on.pointermove={move(event)}
    on.pointerup={release(event)}
    on.pointerleave={desk.hover(none)}
    on.pointercancel={_ = cancel_drag()}
  >
    for segment, band in desk.filter.brushes key segment { <Brush segment={segment} band={band}/> }
  </svg>
}

view Brush(segment: Int, band: Band) {
  <rect
    class="brush"
    x={middle_of(segment) - 14}
    y={band.fastest}
    width="28"
    height={max(band.slowest - band.fastest, 1)}
  />
}
