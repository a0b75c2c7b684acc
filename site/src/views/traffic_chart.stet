// Crossings per minute at every mat, with the outages and the misses that they don't excuse.
import ../charts/filter { Misses }
import ../charts/traffic
import ../desk
import ../format
import ../rules/course { Mat, mat_count, mat_name }
import ../rules/excuse { Gap }
import ../rules/outage { Outage }
import ../rules/review { Entry }
import ./bars { Bars }
import ./spotlight { Trail }

// The chart is about the mats, so even its rings and the trail go by the readings alone.
live day = traffic.race_day(desk.readings_only.entries)
live flagged_by_readings = desk.flagged_among(desk.readings_only.entries)

live spotlit_by_readings =
  desk.readings_only.entries.first_where(entry => desk.spotlit?.bib == entry.bib)

pub view TrafficChart() {
  <section class="panel traffic" aria-labelledby="traffic-title">
    <header>
      <h2 id="traffic-title">"Crossings per minute"</h2>
      <ul class="legend">
        <li><i class="key-bar"></i>"Recorded"</li>
        <li><i class="key-bar estimated"></i>"Estimated"</li>
        <li><i class="key-ring"></i>"Estimated, no outage"</li>
      </ul>
    </header>
    <div class="lanes">
      for at in @day.ticks(60) {
        <span class="hour" style.left="{@day.percent_along(at)}%">
          <span>{format.clock(at)}</span>
        </span>
      }
      for mat in 0..mat_count { <Lane mat={mat}/> }
      if @spotlit_by_readings is some(entry) { <Trail entry={entry} day={@day}/> }
    </div>
  </section>
}

view Lane(mat: Mat) {
  <div class="lane" data-mat={mat}>
    <b>{mat_name(mat)}</b>
    <Bars mat={mat} minutes={@day}/>
    for outage in desk.readings_only.outages if outage.mat == mat key outage.from {
      <OutageBand outage={outage}/>
    }
    for entry in @flagged_by_readings {
      if entry.gap_at(mat) is some(gap) and gap.outage is none {
        <LoneMiss entry={entry} gap={gap}/>
      }
    }
  </div>
}

view OutageBand(outage: Outage) {
  left = @day.percent_along(outage.from)

  <button
    class="plain band"
    aria-label="Outage at {mat_name(outage.mat)} from {format.clock(outage.from)}"
    aria-pressed={desk.filter.misses == Misses.in_outage(outage)}
    style.left="{left}%"
    style.width="{@day.percent_along(outage.to) - left}%"
    data-tip="Silent from {format.exact_clock(outage.from)} to {format.exact_clock(outage.to)}"
    on.click={desk.toggle_misses(:in_outage(outage))}
  ></button>
}

view LoneMiss(entry: Entry, gap: Gap) {
  <button
    class="plain ring"
    class.faint={not desk.is_shown(entry)}
    aria-label="Bib {entry.bib} missed at {mat_name(gap.mat)}"
    style.left="{@day.percent_along(gap.at)}%"
    data-tip="{entry.bib} {entry.run.runner.name}, {format.approximate(format.clock(gap.at))}"
    on.click={desk.toggle_lone_miss(entry.bib, gap.mat)}
  ></button>
}
