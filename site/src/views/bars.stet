// Bars of crossings per minute, with the estimated ones stacked on those that were recorded.
import ../charts/traffic { Minutes, Traffic, bars }
import ../desk
import ../rules/course { Mat }

// One mat's traffic, scaled to its own busiest minute.
pub view Bars(mat: Mat, minutes: Minutes) {
  live whole = Traffic(desk.readings_only.entries, desk.everyone, mat, minutes)
  live tallest = @whole.tallest_bar()

  <Stacked
    whole={@whole}
    part={Traffic(desk.readings_only.entries, desk.shown, mat, minutes)}
    tallest={@tallest}
  />
  <small class="scale">"peak {@whole.peak()}"</small>
}

// `part` is drawn in color, in front of the faded `whole`.
pub view Stacked(whole: Traffic, part: Traffic, tallest: Int) {
  <svg
    viewBox="0 {-tallest} {whole.recorded.size} {tallest}"
    preserveAspectRatio="none"
    aria-hidden="true"
  >
    <path class="rest" d={bars(whole.recorded, [])}/>
    <path class="rest-estimated" d={bars(whole.estimated, whole.recorded)}/>
    <path class="recorded" d={bars(part.recorded, [])}/>
    <path class="estimated" d={bars(part.estimated, part.recorded)}/>
  </svg>
}
