import widgets/tooltips
import ./desk
import ./views/brushes
import ./views/filter_bar { FilterBar }
import ./views/finish_times { FinishTimes }
import ./views/masthead { Masthead }
import ./views/outages { Outages }
import ./views/pace_chart { PaceChart }
import ./views/podiums { Podiums }
import ./views/queue { Queue }
import ./views/results { Results }
import ./views/runner_card { RunnerCard }
import ./views/traffic_chart { TrafficChart }
import ./views/waves { Waves }

// Escape backs out of one thing at a time.
fn back_out() {
  // The browser closes the table's menus by itself, once the page has heard the key.
  if not Window.find("[popover=auto]:popover-open", "id").is_empty() { return }
  if brushes.cancel_drag() { return }
  if desk.selected is not none { desk.select(none) } else { desk.clear_filter() }
}

view Page() {
  var is_escape_down = false

  // One press can be heard several times. It repeats while it's held, and if a disabled button has
  // dropped the focus, it's sent to the card and then again to the page once the card has closed.
  fn hear_escape(event: KeyEvent) {
    if @is_escape_down or event.repeat or event.in_text_field { return }
    @is_escape_down = true
    back_out()
  }

  <div class="desk" on.keydown.escape={hear_escape(event)} on.keyup={@is_escape_down = false}>
    <Masthead/>
    <FilterBar/>
    <main>
      <div class="charts">
        <div class="full"><PaceChart/></div>
        <TrafficChart/>
        <div class="beside"><Waves/><Outages/></div>
      </div>
      <aside class.has-runner={desk.selected is not none}>
        <Queue/>
        if desk.selected is some(entry) { <RunnerCard entry={entry}/> }
      </aside>
      <Podiums/>
      <FinishTimes/>
      <Results/>
    </main>
    <tooltips.Tooltips/>
  </div>
}
