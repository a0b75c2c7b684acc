// What the page tests share. They work out their answers from what the invented runners really
// did, which the page never sees, and not with the page's own rules.
import test_tabs { BrowserTab, css }
import ./invent/athletes { Athlete }
import ./invent/race

pub const truth = race.invent(1)

pub fn was_lost_to_fault(athlete: Athlete, mat: Int) -> Bool {
  at = athlete.times.get(mat) else return false

  // Nothing shows that a runner reached a dead mat if they stopped before the next one.
  if athlete.story == :stops and mat == athlete.times.size - 1 { return false }
  truth.faults.any(fault => fault.mat == mat and fault.from <= at <= fault.to)
}

pub fn was_missed(athlete: Athlete, mat: Int) -> Bool {
  athlete.unread_mats.has(mat) or was_lost_to_fault(athlete, mat)
}

pub fn is_showing(tab: BrowserTab, count: Int) -> Bool {
  tab.texts(css("#showing")) == ["Showing {count.with_commas()} of 1,200 runners"]
}

pub fn point_at_pace(tab: BrowserTab, segment: Int, pace: Int) {
  tab.point_at(css("#brushes"), F64(segment * 100 + 50), F64(pace))
}

pub fn begin_brush(tab: BrowserTab, segment: Int, from: Int, to: Int) {
  point_at_pace(tab, segment, from)
  tab.pointer_down()
  point_at_pace(tab, segment, to)
}

pub fn brush(tab: BrowserTab, segment: Int, from: Int, to: Int) {
  begin_brush(tab, segment, from, to)
  tab.pointer_up()
}

pub fn chips(tab: BrowserTab) -> List<Text> { tab.texts(css(".filter-chip")) }
