import widgets/tooltips
import ./desk
import ./views/brushes
import ./views/filter_bar { FilterBar }
import ./views/finish_times { FinishTimes }
import ./views/masthead { Masthead }
import ./views/outages { Outages }
import ./views/pace_chart { PaceChart }
import ./views/podiums { Podiums }
import ./views/queue { Queue }
import ./views/results { Results }
import ./views/runner_card { RunnerCard }
import ./views/traffic_chart { TrafficChart }
import ./views/waves { Waves }

// Escape backs out of one thing at a time.
fn back_out() {
  // The browser closes the table's menus by itself, once the page has heard the key.
  if not Window.find("[popover=auto]:popover-open", "id").is_empty() { return }
  if brushes.cancel_drag() { return }
  if desk.selected is not none { desk.select(none) } else { desk.clear_filter() }
}

view Page() {
  <div class="desk" on.keydown.escape={if not event.in_text_field { back_out() }}>
    <Masthead/>
    <FilterBar/>
    <main>
      <div class="charts">
        <div class="full"><PaceChart/></div>
        <TrafficChart/>
        <div class="beside"><Waves/><Outages/></div>
      </div>
      <aside class.has-runner={desk.selected is not none}>
        <Queue/>
        if desk.selected is some(entry) { <RunnerCard entry={entry}/> }
      </aside>
      <Podiums/>
      <FinishTimes/>
      <Results/>
    </main>
    <tooltips.Tooltips/>
  </div>
}
