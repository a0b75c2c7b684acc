// What the page tests share. They work out their answers from what the invented runners really
// did, which the page never sees, and not with the page's own rules.
import csv
import test_tabs { BrowserTab, css, open_blank_tab, open_tab }
import ./invent/athletes { Athlete }
import ./invent/race
import ./rules/runner { Division }

pub const truth = race.invent(1)

pub fn was_lost_to_fault(athlete: Athlete, mat: Int) -> Bool {
  at = athlete.times.get(mat) else return false

  // Nothing shows that a runner reached a dead mat if they stopped before the next one.
  if athlete.story == :stops and mat == athlete.times.size - 1 { return false }
  truth.faults.any(fault => fault.mat == mat and fault.from <= at <= fault.to)
}

// The runners who crossed `mat` while it was down, in any race.
pub fn lost_at(number: Int, mat: Int) -> List<Athlete> {
  invented = race.invent(number)
  fault = invented.faults.first_where(it => it.mat == mat) else panic("that mat never failed")
  invented.athletes.filter(it => it.times.get(mat) is some(at) and fault.from <= at <= fault.to)
}

pub fn was_missed(athlete: Athlete, mat: Int) -> Bool {
  athlete.unread_mats.has(mat) or was_lost_to_fault(athlete, mat)
}

pub fn open_race(number: Int) -> BrowserTab {
  tab = open_blank_tab()
  tab.store(:session, "race", "{number}")
  tab.visit("/")
  tab
}

// Measuring something moves a test to Chromium. Only Chromium takes the focus from a button that's
// disabled, and the simulated browser takes many seconds to open a popup on a page with so many
// lines.
pub fn open_in_chromium() -> BrowserTab {
  tab = open_tab("/")
  tab.resize(1280, 800)
  expect tab.bounding_box(css("#showing")).width > 0.0
  tab
}

pub fn is_showing(tab: BrowserTab, count: Int) -> Bool {
  tab.texts(css("#showing")) == ["Showing {count.with_commas()} of 1,200 runners"]
}

pub fn point_at_pace(tab: BrowserTab, segment: Int, pace: Int) {
  tab.point_at(css("#brushes"), F64(segment * 100 + 50), F64(pace))
}

pub fn begin_brush(tab: BrowserTab, segment: Int, from: Int, to: Int) {
  point_at_pace(tab, segment, from)
  tab.pointer_down()
  point_at_pace(tab, segment, to)
}

pub fn brush(tab: BrowserTab, segment: Int, from: Int, to: Int) {
  begin_brush(tab, segment, from, to)
  tab.pointer_up()
}

pub fn chips(tab: BrowserTab) -> List<Text> { tab.texts(css(".filter-chip")) }

// Reads a path of bars back, as the height at each place that has one.
pub fn bar_heights(tab: BrowserTab, selector: Str) -> Map<Int, Int> {
  var heights = Map<Int, Int>()
  path = tab.attribute(css(selector), "d") else panic("bars are a path")
  for bar in path.split('M') {
    (place, some(rest)) = bar.cut(' ') else continue
    height =
      rest.cut_last('v').1?.strip_suffix("z")?.to_int() else panic("a bar ends with its height")
    heights[place.to_int() else panic("a bar begins with its place")] = height
  }

  heights
}

// How many of the times fall in each `width` seconds after `from`.
pub fn tally(times: [Int], from: Int, width: Int = 60) -> Map<Int, Int> {
  var counts = Map<Int, Int>()
  for at in times { counts.get_or_insert((at - from) / width, 0) += 1 }
  counts
}

pub fn open_case(tab: BrowserTab, bib: Int) { tab.click(css(".case[data-bib='{bib}']")) }

// Opens any runner's card, from their row of the results.
pub fn open_runner(tab: BrowserTab, bib: Int) {
  tab.type("Search", "{bib}")
  tab.click(css("#results tbody button"))
}

pub fn save_hand_time(tab: BrowserTab, time: Str) {
  tab.type("Hand time", time)
  tab.click("Save")
}

// The headlines of the open card's notes, in order.
pub fn notes(tab: BrowserTab) -> List<Text> { tab.texts(css(".concern b, .excuse b, .doubt b")) }

pub type SplitColumn = mat | crossed | pace | source

// A column of the open card's splits, which has a row for each mat.
pub fn split_column(tab: BrowserTab, column: SplitColumn) -> List<Text> {
  tab.texts(css(".splits tbody tr > :nth-child({Int(column) + 1})"))
}

pub fn on_podium(tab: BrowserTab, division: Division, part: Str) -> List<Text> {
  tab.texts(css(".podium[data-division='{division.name}'] {part}"))
}

pub data ShownResult { time: Text, missed: Text, status: Text }

// Searches the results for a runner, and reads their row.
pub fn result_of(tab: BrowserTab, bib: Int) -> ShownResult {
  tab.type("Search", "{bib}")
  [_, _, _, _, time, missed, status] =
    tab.texts(css("#results tbody tr > *")) else panic("a bib finds one row")
  ShownResult { time, missed, status }
}

pub data SheetRow {
  bib: Text,
  name: Text,
  division: Text,
  wave: Text,
  time: Text,
  status: Text,
  concerns: Text,
  crossings: List<Text>,
}

// `rows` has the runners, and not the headings.
pub data Spreadsheet { text: Text, rows: List<SheetRow> }

pub fn Spreadsheet.row_of(self, bib: Int) -> SheetRow {
  @rows.first_where(row => row.bib == "{bib}") else panic("every runner has a row")
}

pub fn download_spreadsheet(tab: BrowserTab) -> Spreadsheet {
  earlier = tab.downloads().size
  tab.click("Download all")
  text = tab.downloads()[earlier].text()
  rows = csv.rows(text, ',')[1..].map(cells => {
    [bib, name, division, wave, time, status, concerns, ..] = cells else panic("a row is whole")
    SheetRow { bib, name, division, wave, time, status, concerns, crossings: cells[7..] }
  })

  Spreadsheet { text, rows }
}

// Returns what the page says about the paste.
pub fn paste_times(tab: BrowserTab, text: Str) -> List<Text> {
  tab.type("Paste hand times", "")
  tab.paste("Paste hand times", text)
  tab.click("Save all")
  tab.texts(css("#paste .outcome :is(p, li)"))
}
