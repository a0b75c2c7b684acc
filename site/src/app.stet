import widgets/tooltips
import ./desk
import ./views/brushes
import ./views/filter_bar { FilterBar }
import ./views/outages { Outages }
import ./views/pace_chart { PaceChart }
import ./views/traffic_chart { TrafficChart }
import ./views/waves { Waves }

// Escape backs out of one thing at a time.
fn back_out() {
  if not brushes.cancel_drag() { desk.clear_filter() }
}

view Page() {
  <div class="desk" on.keydown.escape={if not event.in_text_field { back_out() }}>
    <h1>"Marathon Split Review"</h1>
    <FilterBar/>
    <main>
      <div class="charts">
        <div class="full"><PaceChart/></div>
        <TrafficChart/>
        <div class="beside"><Waves/><Outages/></div>
      </div>
    </main>
    <tooltips.Tooltips/>
  </div>
}
