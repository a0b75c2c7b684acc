// The likely outages, each with a close-up of the mat's traffic around it.
import ../charts/filter { Misses }
import ../charts/traffic { Minutes }
import ../desk
import ../format
import ../rules/course { finish, mat_name, start }
import ../rules/outage { Outage }
import ./bars { Bars }

fn consequence(outage: Outage) -> Text {
  if outage.mat == finish {
    untimed = desk.readings_only.entries.count(
      entry => Misses.in_outage(outage).includes(entry) and not desk.hand_timed.has(entry.bib)
    )
    if untimed == 1 { "1 still has no time" } else { "{untimed} still have no time" }
  } else if outage.mat == start {
    "They're timed from the gun"
  } else {
    "Official times stand"
  }
}

pub view Outages() {
  <section class="panel" aria-labelledby="outages-title">
    <header><h2 id="outages-title">"Likely mat outages"</h2></header>
    if desk.readings_only.outages.is_empty() { <p class="muted">"Every mat kept working."</p> }
    <div class="outages">
      for i, outage in desk.readings_only.outages key i { <OutageCard outage={outage}/> }
    </div>
  </section>
}

view OutageCard(outage: Outage) {
  live misses = Misses.in_outage(outage)
  live gaps =
    desk.readings_only.entries.flat_map(entry => entry.gaps().filter(gap => @misses.has(gap)))
  live likely = @gaps.count(gap => not gap.is_long_shot())
  live maybe = desk.readings_only.entries.count(entry => @misses.includes(entry)) - @likely

  <button
    class="plain outage"
    data-mat={outage.mat}
    aria-pressed={desk.filter.misses == @misses}
    on.click={desk.toggle_misses(@misses)}
  >
    <span>
      <b>{mat_name(outage.mat)}</b>" {format.clock(outage.from)}–{format.clock(outage.to)}"
    </span>
    <small class="toll">
      "{@likely} missed"
      if @maybe > 0 { ", maybe {@maybe} more" }
    </small>
    <small class="muted">{consequence(outage)}</small>
    <span class="close-up">
      <Bars mat={outage.mat} minutes={Minutes.around(outage.from, outage.to, 8)}/>
    </span>
  </button>
}
