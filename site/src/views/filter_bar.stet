// Says who is being shown, with a chip to take off each part of the filter.
import icons { Icon }
import ../charts/filter { Band, Misses }
import ../charts/pace_lines { bottom, top }
import ../desk
import ../format
import ../rules/course { mat_name, segment_name }

fn describe_band(band: Band) -> Text {
  match (band.fastest == top, band.slowest == bottom) {
    (true, true) => "any pace"
    (true, false) => "{format.pace(band.slowest)} or faster"
    (false, true) => "{format.pace(band.fastest)} or slower"
    (false, false) => "{format.pace(band.fastest)} to {format.pace(band.slowest)}"
  }
}

fn describe_misses(misses: Misses) -> Text {
  match misses {
    :at_mat(mat) => "Missed at {mat_name(mat)}"
    :in_outage(outage) => "Missed in the {mat_name(outage.mat)} outage"
    :unexcused(mat) => "Missed at {mat_name(mat)} with no outage"
  }
}

pub view FilterBar() {
  <div class="filter-bar" tabindex="-1">
    <strong id="showing" role="status">
      <span class="wide-only">"Showing "</span>
      "{desk.shown.size.with_commas()} "
      <span class="wide-only">"of {desk.readings_only.entries.size.with_commas()} runners"</span>
      <span class="narrow-only">"shown"</span>
    </strong>
    for segment, band in desk.filter.brushes key segment {
      <Chip
        label="{segment_name(segment)} at {describe_band(band)}"
        on.remove={desk.set_brush(segment, none)}
      />
    }
    if desk.filter.misses is some(misses) {
      <Chip label={describe_misses(misses)} on.remove={desk.toggle_misses(misses)}/>
    }
    if desk.filter.wave is some(wave) {
      <Chip label="Wave {wave.letter}" on.remove={desk.toggle_wave(wave)}/>
    }
    if desk.filter.is_empty() {
      <span class="muted narrow-only">"Drag to brush."</span>
      <span class="muted wide-only">
        "Drag up or down a segment to brush its pace, or click any missed readings."
      </span>
    } else {
      <button class="link" on.click={desk.clear_filter()}>"Show everyone"</button>
    }
  </div>
}

view Chip(label: Str, on.remove) {
  <button class="plain filter-chip" aria-label="Remove filter: {label}" on.click={on.remove()}>
    {label}<Icon name={icons.x}/>
  </button>
}
