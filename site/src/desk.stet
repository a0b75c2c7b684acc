// The state that the dashboard's panels share.
import storage
import ./charts/filter { Band, Filter, Misses }
import ./invent/race
import ./rules/course { Mat, Segment }
import ./rules/review { Entry, Review }
import ./rules/runner { Wave }
import ./saved_hand_times

// Each tab has its own race, which it keeps through a reload.
live saved_race = storage.slot("race", 1, area: :session)
pub live race_number = @saved_race.value

pub var filter = Filter {}
var selected_bib: Int? = none
var hovered_bib: Int? = none

// What the readings alone give. Whatever is shown about the mats comes from here.
pub live readings_only = Review(race.invent(@race_number).runners)

// The same entries in the same order, judged with their hand times. Whatever is shown about a
// runner comes from here, as do the entries in the rest of this file.
pub live with_hand_times = @readings_only.with_hand_times(saved_hand_times.in_this_race)

pub live hand_timed =
  Set.of(@with_hand_times.filter(entry => entry.run.is_hand_timed()).map(entry => entry.bib))

pub live flagged = flagged_among(@with_hand_times)

pub live everyone = Set.of(@readings_only.entries.map(entry => entry.bib))

// The bibs of the runners who pass the filter.
pub live shown = Set.of(@filter.passing(@with_hand_times, @readings_only))

pub live queue = @flagged.filter(entry => is_shown(entry))
pub live selected = entry_for(@selected_bib)

// The runner who stands out on the charts.
pub live spotlit = if @hovered_bib is none { @selected } else { entry_for(@hovered_bib) }

pub fn entry_for(bib: Int?) -> Entry? { @with_hand_times.first_where(entry => bib == entry.bib) }

pub fn flagged_among(field: [Entry]) -> List<Entry> {
  field.filter(entry => entry.is_flagged()).sorted_by(entry => entry.concerns.rank())
}

pub fn is_shown(entry: Entry) -> Bool { @shown.has(entry.bib) }

// How many runners would be shown if these misses were picked, in place of any that are now.
pub fn count_with(misses: Misses) -> Int {
  Filter { ..@filter, misses }.passing(@with_hand_times, @readings_only).size
}

pub fn open_race(number: Int) {
  @saved_race.set(number)
  clear_filter()
  select(none)
}

pub fn set_brush(segment: Segment, band: Band?) {
  if band is some(paces) {
    @filter.brushes[segment] = paces
  } else {
    @filter.brushes.retain((other, _) => other != segment)
  }
}

pub fn toggle_misses(misses: Misses) {
  @filter.misses = if @filter.misses == misses { none } else { misses }
}

pub fn toggle_wave(wave: Wave) {
  @filter.wave = if @filter.wave == wave { none } else { wave }
}

pub fn clear_filter() { @filter = Filter {} }

// Opens a runner's card, or closes it. The focus goes to the card, so that the keys carry on there.
pub fn select(bib: Int?) {
  @selected_bib = bib
  if bib is not none { Window.focus("runner") }

  // The row that was clicked may go, and then it never hears the pointer leave.
  @hovered_bib = none
}

pub fn hover(bib: Int?) { @hovered_bib = bib }

pub fn step_through_queue(step: Int) {
  place = @queue.find_where(entry => @selected_bib == entry.bib) else return
  if @queue.get(place + step) is some(entry) { @selected_bib = entry.bib }
}

// Opens a runner, and shows everyone who was missed as they were. A second call undoes both.
pub fn toggle_lone_miss(bib: Int, mat: Mat) {
  misses = Misses.unexcused(mat)
  is_open = @selected_bib == bib and @filter.misses == misses
  select(if is_open { none } else { bib })
  @filter.misses = if is_open { none } else { misses }
}
