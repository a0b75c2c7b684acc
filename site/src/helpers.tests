// What the page tests share. They work out their answers from what the invented runners really
// did, which the page never sees, and not with the page's own rules.
import test_tabs { BrowserTab, css, open_blank_tab }
import ./invent/athletes { Athlete }
import ./invent/race

pub const truth = race.invent(1)

pub fn was_lost_to_fault(athlete: Athlete, mat: Int) -> Bool {
  at = athlete.times.get(mat) else return false

  // Nothing shows that a runner reached a dead mat if they stopped before the next one.
  if athlete.story == :stops and mat == athlete.times.size - 1 { return false }
  truth.faults.any(fault => fault.mat == mat and fault.from <= at <= fault.to)
}

// The runners who crossed `mat` while it was down, in any race.
pub fn lost_at(number: Int, mat: Int) -> List<Athlete> {
  invented = race.invent(number)
  fault = invented.faults.first_where(it => it.mat == mat) else panic("that mat never failed")
  invented.athletes.filter(it => it.times.get(mat) is some(at) and fault.from <= at <= fault.to)
}

pub fn was_missed(athlete: Athlete, mat: Int) -> Bool {
  athlete.unread_mats.has(mat) or was_lost_to_fault(athlete, mat)
}

pub fn open_race(number: Int) -> BrowserTab {
  tab = open_blank_tab()
  tab.store(:session, "race", "{number}")
  tab.visit("/")
  tab
}

pub fn is_showing(tab: BrowserTab, count: Int) -> Bool {
  tab.texts(css("#showing")) == ["Showing {count.with_commas()} of 1,200 runners"]
}

pub fn point_at_pace(tab: BrowserTab, segment: Int, pace: Int) {
  tab.point_at(css("#brushes"), F64(segment * 100 + 50), F64(pace))
}

pub fn begin_brush(tab: BrowserTab, segment: Int, from: Int, to: Int) {
  point_at_pace(tab, segment, from)
  tab.pointer_down()
  point_at_pace(tab, segment, to)
}

pub fn brush(tab: BrowserTab, segment: Int, from: Int, to: Int) {
  begin_brush(tab, segment, from, to)
  tab.pointer_up()
}

pub fn chips(tab: BrowserTab) -> List<Text> { tab.texts(css(".filter-chip")) }

// Reads a path of bars back, as the height at each place that has one.
pub fn bar_heights(tab: BrowserTab, selector: Str) -> Map<Int, Int> {
  var heights = Map<Int, Int>()
  path = tab.attribute(css(selector), "d") else panic("bars are a path")
  for bar in path.split('M') {
    (place, some(rest)) = bar.cut(' ') else continue
    height =
      rest.cut_last('v').1?.strip_suffix("z")?.to_int() else panic("a bar ends with its height")
    heights[place.to_int() else panic("a bar begins with its place")] = height
  }

  heights
}

// How many of the times fall in each `width` seconds after `from`.
pub fn tally(times: [Int], from: Int, width: Int = 60) -> Map<Int, Int> {
  var counts = Map<Int, Int>()
  for at in times { counts.get_or_insert((at - from) / width, 0) += 1 }
  counts
}

pub fn open_case(tab: BrowserTab, bib: Int) { tab.click(css(".case[data-bib='{bib}']")) }

// Opens any runner's card, from their row of the results.
pub fn open_runner(tab: BrowserTab, bib: Int) {
  tab.type("Search", "{bib}")
  tab.click(css("#results tbody button"))
}

pub fn save_hand_time(tab: BrowserTab, time: Str) {
  tab.type("Hand time", time)
  tab.click("Save")
}

// The official time, the missed mats and the status in a runner's row of the results.
pub fn result_of(tab: BrowserTab, bib: Int) -> List<Text> {
  tab.type("Search", "{bib}")
  tab.texts(css("#results tbody tr > *"))[4..]
}
