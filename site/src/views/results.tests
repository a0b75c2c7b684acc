import csv
import test_tabs { css, open_tab }
import ../helpers { is_showing, open_case, open_race, truth }
import ../invent/race

with test_tabs

test "the table begins with the ten fastest" {
  tab = open_tab("/")
  order =
    truth.athletes.filter(it => it.times.size == 10).sorted_by(it => it.times[9] - it.times[0])
  expect tab.texts(css("#results tbody button")) == order[..10].map(it => it.name)
}

test "the table follows the charts' filter, and a runner with no official time goes last" {
  tab = open_tab("/")
  tab.click("15K: 2 missed")
  expect tab.texts(css("#results tbody tr > *")) == [
    "Yusuf Petrov", "3215", "Men 40–54", "C", "3:19:38", "15K", "Flagged",
    "Bruno Okafor", "1173", "Men 40–54", "A", "Finish not read", "15K, Finish", "Flagged",
  ]
}

test "a runner who stopped can be found by bib, and opened" {
  tab = open_tab("/")
  stopped =
    truth.athletes.first_where(it => it.times.size == 5) else panic("someone stops after the half")
  tab.type("Search", "{stopped.bib}")
  tab.click(stopped.name)
  expect tab.texts(css("#official")) == ["Last seen at Half"] and tab.is_visible("Not flagged")
  expect tab.count(css("#trail .stop")) == 5
}

test "the download has everyone, with verdicts, and with estimates marked" {
  tab = open_tab("/")
  open_case(tab, 1061)
  tab.click("Withhold")
  tab.click("Wave D")
  tab.click("Download all")

  text = tab.downloads()[0].text()
  lines = csv.rows(text, ',').map(cells => cells.join(","))
  expect text.starts_with("\u{feff}") and lines.size == 1201
  expect lines[0]
    == "Bib,Name,Division,Wave,Official time,Status,Concerns,Start,5K,10K,15K,Half,25K,30K,35K,40K,Finish"
  expect lines[61]
    == "1061,Elena Rahman,Women 40–54,A,2:57:42,Withheld,"
      + "Impossible pace over 25K–35K; Fast second half; Not read at 30K,"
      + "08:01:05,08:25:17,08:48:45,09:12:41,09:43:36,10:01:59,≈ 10:12:39,10:23:19,10:48:12,10:58:47"
}

// Reads H:MM:SS as seconds, and nothing else.
fn read_time(text: Str) -> Int? {
  [hours, minutes, seconds] = text.split(':').list() else return none
  (try hours.to_int()) * 3600 + (try minutes.to_int()) * 60 + (try seconds.to_int())
}

test "every time in the download is the true one or is marked, whichever mats failed" {
  set_time_limit(120s)
  number = each(4, 5)
  (tab, invented) = (open_race(number), race.invent(number))
  tab.click("Download all")
  rows = csv.rows(tab.downloads()[0].text(), ',')

  for i, athlete in invented.athletes {
    cells = rows[i + 1]
    read = invented.runners[i].readings.map(reading => Int(reading.mat))
    last = read.max() else panic("everyone is read somewhere")
    expect cells[0] == "{athlete.bib}"
    if not read.has(9) {
      expect not cells[4].has(':')
    } else if read.has(0) {
      expect read_time(cells[4]) == athlete.times[9] - athlete.times[0]
    } else {
      expect read_time(cells[4].strip_suffix(" (gun)") else "")
        == athlete.times[9] - athlete.wave.gun
    }

    for mat, cell in cells[7..] {
      if read.has(mat) {
        expect read_time(cell) == athlete.times[mat]
      } else if mat < last or last == 8 {
        expect cell.starts_with("≈ ")
      } else {
        expect cell == ""
      }
    }
  }
}

test "Escape closes the table's menu, and leaves the filter alone" {
  set_time_limit(120s)
  tab = open_tab("/")
  tab.click("Wave A")

  // Measuring moves the test to Chromium, which opens a menu on this page much sooner.
  expect tab.bounding_box("Columns").width > 0.0
  tab.click("Columns")
  expect tab.count(css(":popover-open")) == 1
  tab.press("escape")
  expect tab.count(css(":popover-open")) == 0
  expect is_showing(tab, 240)
}
