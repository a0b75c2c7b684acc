// The state that the dashboard's panels share.
import ./charts/filter { Band, Filter, Misses }
import ./invent/race
import ./rules/course { Segment }
import ./rules/review { Entry, Review }
import ./rules/runner { Wave }

pub var race_number = 1
pub var filter = Filter {}

pub live review = Review(race.invent(@race_number).runners)
pub live flagged = @review.entries.filter(entry => entry.is_flagged())
pub live everyone = Set.of(@review.entries.map(entry => entry.bib))

// The bibs of the runners who pass the filter.
pub live shown =
  Set.of(@review.entries.filter_map(entry => if @filter.passes(entry) { entry.bib } else { none }))

pub fn is_shown(entry: Entry) -> Bool { @shown.has(entry.bib) }

// How many runners would be shown if these misses were picked, in place of any that are now.
pub fn count_with(misses: Misses) -> Int {
  picked = Filter { ..@filter, misses }
  @review.entries.count(entry => picked.passes(entry))
}

pub fn set_brush(segment: Segment, band: Band?) {
  if band is some(paces) {
    @filter.brushes[segment] = paces
  } else {
    @filter.brushes.retain((other, _) => other != segment)
  }
}

pub fn toggle_misses(misses: Misses) {
  @filter.misses = if @filter.misses == misses { none } else { misses }
}

pub fn toggle_wave(wave: Wave) {
  @filter.wave = if @filter.wave == wave { none } else { wave }
}

pub fn clear_filter() { @filter = Filter {} }
