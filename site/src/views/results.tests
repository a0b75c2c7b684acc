import test_tabs { css, open_tab }
import ../helpers { SheetRow, download_spreadsheet, open_case, open_race, truth }
import ../invent/race

with test_tabs

test "the table begins with the ten fastest" {
  tab = open_tab("/")
  order =
    truth.athletes.filter(it => it.times.size == 10).sorted_by(it => it.times[9] - it.times[0])
  expect tab.texts(css("#results tbody button")) == order[..10].map(it => it.name)
}

test "the table follows the charts' filter, and a runner with no official time goes last" {
  tab = open_tab("/")
  tab.click("15K: 2 missed")
  expect tab.texts(css("#results tbody tr > *")) == [
    "Yusuf Petrov", "3215", "Men 40–54", "C", "3:19:38", "15K", "Flagged",
    "Bruno Okafor", "1173", "Men 40–54", "A", "Finish not read", "15K, Finish", "Flagged",
  ]
}

test "a runner who stopped can be found by bib, and opened" {
  tab = open_tab("/")
  stopped =
    truth.athletes.first_where(it => it.times.size == 5) else panic("someone stops after the half")
  tab.type("Search", "{stopped.bib}")
  tab.click(stopped.name)
  expect tab.texts(css("#official")) == ["Last seen at Half"] and tab.is_visible("Not flagged")
  expect tab.count(css("#trail .stop")) == 5
}

test "the download has everyone, with verdicts, and with estimates marked" {
  tab = open_tab("/")
  open_case(tab, 1061)
  tab.click("Withhold")
  tab.click("Wave D")

  sheet = download_spreadsheet(tab)
  expect sheet.text.starts_with("\u{feff}") and sheet.rows.size == 1200
  expect sheet.text.lines()[0]
    == "Bib,Name,Division,Wave,Official time,Status,Concerns,Start,5K,10K,15K,Half,25K,30K,35K,40K,Finish"
  expect sheet.rows[60] == SheetRow {
    bib: "1061",
    name: "Elena Rahman",
    division: "Women 40–54",
    wave: "A",
    time: "2:57:42",
    status: "Withheld",
    concerns: "Impossible pace over 25K–35K; Fast second half; Not read at 30K",
    crossings: [
      "08:01:05", "08:25:17", "08:48:45", "09:12:41", "09:43:36", "10:01:59", "≈ 10:12:39",
      "10:23:19", "10:48:12", "10:58:47",
    ],
  }
}

// Reads H:MM:SS as seconds, and nothing else.
fn read_time(text: Str) -> Int? {
  [hours, minutes, seconds] = text.split(':').list() else return none
  (try hours.to_int()) * 3600 + (try minutes.to_int()) * 60 + (try seconds.to_int())
}

test "every time in the download is the true one or is marked, whichever mats failed" {
  set_time_limit(120s)
  number = each(4, 5)
  (tab, invented) = (open_race(number), race.invent(number))
  rows = download_spreadsheet(tab).rows

  for i, athlete in invented.athletes {
    row = rows[i]
    read = invented.runners[i].readings.map(reading => Int(reading.mat))
    last = read.max() else panic("everyone is read somewhere")
    expect row.bib == "{athlete.bib}"
    if not read.has(9) {
      expect not row.time.has(':')
    } else if read.has(0) {
      expect read_time(row.time) == athlete.times[9] - athlete.times[0]
    } else {
      expect read_time(row.time.strip_suffix(" (gun)") else "")
        == athlete.times[9] - athlete.wave.gun
    }

    for mat, cell in row.crossings {
      if read.has(mat) {
        expect read_time(cell) == athlete.times[mat]
      } else if mat < last or last == 8 {
        expect cell.starts_with("≈ ")
      } else {
        expect cell == ""
      }
    }
  }
}
