// One pace line for each runner.
import ../charts/filter { Misses }
import ../charts/pace_lines { bottom, column_width, height, percent_down, top, width }
import ../desk
import ../format
import ../rules/course { Mat, mat_count, mat_name }
import ../rules/review { Entry }
import ./brush_form { BrushForm }
import ./brushes { Brushes }
import ./spotlight { PaceSpotlight }

pub view PaceChart() {
  <section class="panel" aria-labelledby="pace-title">
    <header>
      <h2 id="pace-title">"Pace lines"</h2>
      <p>"Minutes per kilometer. Click a line to open its runner."</p>
      <ul class="legend">
        <li><i class="key-line"></i>"Measured"</li>
        <li><i class="key-line estimated"></i>"Estimated"</li>
        <li><i class="key-line flagged"></i>"Flagged"</li>
      </ul>
      <BrushForm/>
    </header>
    <div class="plot">
      <Grid/>
      <Layer class="field" class.shaded={not desk.filter.is_empty()}>
        for entry in desk.with_hand_times { <Line entry={entry}/> }
      </Layer>
      <Layer class="picked" class.few={desk.shown.size < 60}>
        if not desk.filter.is_empty() {
          for entry in desk.with_hand_times if desk.is_shown(entry) { <Line entry={entry}/> }
        }
      </Layer>
      <Brushes/>
      if desk.spotlit is some(entry) { <PaceSpotlight entry={entry}/> }
    </div>
    <div class="mats">
      for mat in 0..mat_count { <span><MatButton mat={mat}/></span> }
    </div>
  </section>
}

// The layers stretch to fit the plot, so the labels are HTML, which doesn't stretch with them.
view Layer(children: view(), ...svg) {
  <svg viewBox="0 {top} {width} {height}" preserveAspectRatio="none" aria-hidden="true" ...>
    children()
  </svg>
}

view Grid() {
  <Layer class="rules">
    <rect x="0" y={top} width={width} height={course.fastest_human_pace - top}/>
    for pace in top..=bottom by 60 { <line x1="0" x2={width} y1={pace} y2={pace}/> }
    for x in 0..=width by column_width { <line x1={x} x2={x} y1={top} y2={bottom}/> }
  </Layer>
  <span class="limit">"Impossible"</span>
  for pace in top..=bottom by 60 {
    <span class="tick" style.top="{percent_down(pace)}%">{format.pace(pace)}</span>
  }
}

view Line(entry: Entry) {
  <g
    class="wave-{entry.run.runner.wave.name}"
    class.flagged={entry.is_flagged()}
    data-bib={entry.bib}
  >
    <path class="measured" d={pace_lines.path(entry.splits, false)}/>
    if not entry.gaps().is_empty() {
      // Dashes that all began together would line up into stripes.
      <path
        class="estimated"
        stroke-dashoffset={entry.bib % 7}
        d={pace_lines.path(entry.splits, true)}
      />
    }
  </g>
}

view MatButton(mat: Mat) {
  live misses = Misses.at_mat(mat)
  live count = desk.count_with(@misses)

  <button
    class="plain mat"
    aria-label="{mat_name(mat)}: {@count} missed"
    aria-pressed={desk.filter.misses == @misses}
    disabled={@count == 0 and desk.filter.misses != @misses}
    on.click={desk.toggle_misses(@misses)}
  >
    <b>{mat_name(mat)}</b>
    <small>"{@count}"<span class="wide-only">" missed"</span></small>
  </button>
}
