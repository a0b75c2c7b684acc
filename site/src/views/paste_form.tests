import test_tabs { css, open_tab }
import ../format
import ../helpers {
  ShownResult, download_spreadsheet, open_runner, paste_times, result_of, truth, was_missed,
}

with test_tabs

test "a paste times runners, and skips one whom the finish mat read" {
  set_time_limit(120s)
  tab = open_tab("/")
  expect paste_times(tab, "2233, 11:38:49\n1220, 10:18:30\n2214 11:40:08\n2233,11:38:49")
    == ["2 runners timed, 1 skipped because the finish mat read them."]
  expect tab.value("Paste hand times") == ""
  tab.reload()
  expect result_of(tab, 2233).time == "3:25:19 (hand)"
    and result_of(tab, 2214).time == "3:26:50 (hand)"
  expect result_of(tab, 1220) == ShownResult { time: "2:15:19", missed: "", status: "Clear" }
}

test "a paste with bad lines names each and saves nothing, and doesn't follow to another race" {
  set_time_limit(120s)
  tab = open_tab("/")
  text = "2059, 11:39:56\n9999, 11:40:00\n2058, 11:40:10\n2058, 11:40:11\n\n2214\t11:29:28\nhello"
  expect paste_times(tab, text) == [
    "Nothing was saved.",
    "Line 2: Nobody in this race has bib 9999.",
    "Line 4: An earlier line gives bib 2058 a different time.",
    "Line 6: It must be later than their 40K crossing, at 11:29:28.",
    "Line 7: Write a bib and a time, with a comma, a tab or spaces between them.",
  ]
  expect tab.value("Paste hand times") == text
  expect result_of(tab, 2059).time == "Finish not read"
    and result_of(tab, 2058).time == "Finish not read"

  tab.click("Next race")
  expect tab.value("Paste hand times") == "" and tab.count(css("#paste li")) == 0
}

test "a pasted line replaces a hand time, and reopens the run unless the time is the same" {
  set_time_limit(120s)
  tab = open_tab("/")
  expect paste_times(tab, "2214 11:36:00") == ["1 runner timed, 0 skipped."]
  open_runner(tab, 2214)
  tab.click("Let it stand")
  _ = paste_times(tab, "2214 11:36:00\n2233 11:38:49")
  expect result_of(tab, 2214)
    == ShownResult { time: "3:22:42 (hand)", missed: "Finish", status: "Stands" }
  _ = paste_times(tab, "2214 11:36:01")
  expect result_of(tab, 2214)
    == ShownResult { time: "3:22:43 (hand)", missed: "Finish", status: "Flagged" }
}

test "the camera's times for the whole field give every finisher their true result" {
  set_time_limit(120s)
  tab = open_tab("/")
  finishers = truth.athletes.filter(it => it.times.size == 10)
  lines = finishers.map(it => "{it.bib}\t{format.exact_clock(it.times[9])}")
  expect paste_times(tab, lines.join("\n"))
    == ["29 runners timed, {finishers.size - 29} skipped because the finish mat read them."]
  expect tab.is_visible("0 still have no time")

  sheet = download_spreadsheet(tab)
  for it in finishers.filter(it => was_missed(it, 9)) {
    time = format.duration(it.times[9] - it.times[0])
    status = if it.unread_mats.any(mat => mat != 9) { "Flagged" } else { "Hand timed" }
    row = sheet.row_of(it.bib)
    expect row.name == it.name and row.division == it.division.title and row.wave == it.wave.letter
    expect row.time == "{time} (hand)" and row.status == status
  }
}
