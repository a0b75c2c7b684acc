// Picks one runner out on the charts.
import ../charts/pace_lines { height, middle_of, percent_across, percent_down, top, width }
import ../charts/traffic { Minutes }
import ../rules/course { mat_count }
import ../rules/review { Entry }
import ../wording

// The runner's pace line, with each segment's pace written on it.
pub view PaceSpotlight(entry: Entry) {
  measured = pace_lines.path(entry.splits, false)
  estimated = pace_lines.path(entry.splits, true)

  <div id="pace-spotlight" class="spotlight">
    <svg viewBox="0 {top} {width} {height}" preserveAspectRatio="none" aria-hidden="true">
      <path class="halo" d={measured + estimated}/>
      <path d={measured}/>
      <path class="estimated" d={estimated}/>
    </svg>
    for segment, split in entry.splits key segment {
      <span
        class="pace"
        class.estimated={split.is_estimated}
        style.left="{percent_across(middle_of(segment))}%"
        style.top="{percent_down(split.pace)}%"
      >
        {wording.split_pace(split)}
      </span>
    }
    <b class="name">"{entry.bib} {entry.run.runner.name}"</b>
  </div>
}

// The runner's way down through the mats' traffic. Each mat's lane is one unit high.
pub view Trail(entry: Entry, day: Minutes) {
  stops = entry.run.crossings
    .filter_map(crossing => crossing.best_time())
    .map(at => day.percent_along(at))

  <div id="trail" class="spotlight">
    <svg viewBox="0 0 100 {mat_count}" preserveAspectRatio="none" aria-hidden="true">
      for mat, split in entry.splits key mat {
        <line
          class.estimated={split.is_estimated}
          x1={stops[mat]}
          y1={mat + 1}
          x2={stops[mat + 1]}
          y2={mat + 2}
        />
      }
    </svg>
    for mat, stop in stops key mat {
      <i
        class="stop"
        class.estimated={entry.run.crossings[mat] is :estimated(_)}
        style.left="{stop}%"
        style.top="{(mat + 1) * 100 / mat_count}%"
      ></i>
    }
  </div>
}
