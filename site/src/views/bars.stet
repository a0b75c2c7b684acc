// One mat's crossings per minute. The runners who are shown are in color, in front of the rest.
import ../charts/traffic { Minutes, Traffic, bars }
import ../desk
import ../rules/course { Mat }

pub view Bars(mat: Mat, minutes: Minutes) {
  live whole = Traffic(desk.review.entries, desk.everyone, mat, minutes)
  live part = Traffic(desk.review.entries, desk.shown, mat, minutes)
  live tallest = max(@whole.tallest_bar(), 1)

  <svg
    viewBox="0 {-@tallest} {minutes.count} {@tallest}"
    preserveAspectRatio="none"
    aria-hidden="true"
  >
    <path class="rest" d={bars(@whole.recorded, [])}/>
    <path class="rest-estimated" d={bars(@whole.estimated, @whole.recorded)}/>
    <path class="recorded" d={bars(@part.recorded, [])}/>
    <path class="estimated" d={bars(@part.estimated, @part.recorded)}/>
  </svg>
  <small class="scale">"{@tallest}/min"</small>
}
