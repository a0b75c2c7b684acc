import widgets/tooltips
import ./desk
import ./views/brushes
import ./views/filter_bar { FilterBar }
import ./views/pace_chart { PaceChart }
import ./views/traffic_chart { TrafficChart }

// Escape backs out of one thing at a time.
fn back_out() {
  if not brushes.cancel_drag() { desk.clear_filter() }
}

view Page() {
  <div class="desk" on.keydown.escape={if not event.in_text_field { back_out() }}>
    <h1>"Marathon Split Review"</h1>
    <FilterBar/>
    <main><PaceChart/><TrafficChart/></main>
    <tooltips.Tooltips/>
  </div>
}
