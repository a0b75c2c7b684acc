import test_tabs { css, open_tab }
import ../helpers {
  ShownResult, brush, download_spreadsheet, is_showing, notes, on_podium, open_case, open_race,
  open_runner, result_of, save_hand_time, split_column,
}

with test_tabs

test "hand times put the right runner on the podium, and are kept for their race" {
  set_time_limit(120s)
  tab = open_tab("/")
  open_case(tab, 1149)
  tab.click("Withhold")
  expect on_podium(tab, :women_55, ".waiting button").size == 3

  open_runner(tab, 2233)
  expect tab.value("Hand time") == "" and tab.is_disabled("Remove")
  save_hand_time(tab, "11:38:49")
  expect tab.texts(css("#official, #runner .badge")) == ["3:25:19 (hand)", "Hand timed"]
  expect on_podium(tab, :women_55, ".waiting button") == ["Noor Kovač"]

  open_runner(tab, 2214)
  save_hand_time(tab, "11:40:07.2")
  for _ in 0..2 {
    open_runner(tab, 2214)
    expect tab.texts(css(".splits tbody tr:last-child > *"))
      == ["Finish", "11:40:08 (hand)", "4:52", "the crew"]
    expect tab.texts(css("#official")) == ["3:26:50 (hand)"] and notes(tab) == []
    expect tab.value("Hand time") == "" and tab.is_visible("Finished at 11:40:08 (hand).")
    expect on_podium(tab, :women_55, ".winner > *")[6..]
      == ["3", "Yara Zielinski", "3:25:19 (hand)"]
    expect on_podium(tab, :women_55, ".badge") == ["Ready"]
    expect result_of(tab, 2233)
      == ShownResult { time: "3:25:19 (hand)", missed: "Finish", status: "Hand timed" }
    tab.reload()
  }

  tab.click("Next race")
  expect not download_spreadsheet(tab).text.contains("hand)")
}

test "a bad time is refused with a reason, and a runner whose finish was read has no field" {
  set_time_limit(120s)
  tab = open_tab("/")
  open_runner(tab, 2214)
  for text in ["3:26:50", "11:40", "11:60:00", "24:00:00", "≈ 11:40:15"] {
    save_hand_time(tab, text)
    expect tab.texts(css("#hand-time [role=alert]"))
      == ["Write the time of day as HH:MM:SS, from 00:00:00 to 23:59:59."]
  }

  save_hand_time(tab, "03:26:50")
  expect tab.is_visible("It must be later than their gun, at 08:10:00.")
  save_hand_time(tab, "11:29:28")
  expect tab.is_visible("It must be later than their 40K crossing, at 11:29:28.")
  expect tab.texts(css("#official")) == ["Finish not read"]
    and tab.stored(:unsent, "timings") is none

  save_hand_time(tab, "11:29:29")
  expect notes(tab) == ["Impossible pace over 40K–Finish", "Fast second half"]
  expect tab.count(css("#hand-time [role=alert]")) == 0
  save_hand_time(tab, "21:40:08")
  expect tab.has_text(css(".concern"), "is slower than a walk. Check the hand time.")

  // What was typed for one runner isn't left in another's field.
  save_hand_time(tab, "11:40")
  open_runner(tab, 2233)
  expect tab.value("Hand time") == "" and tab.count(css("#hand-time [role=alert]")) == 0
  open_runner(tab, 1220)
  expect tab.count(css("#hand-time")) == 0
}

test "a new time reopens a run that stood or was left untimed, but not one that's withheld" {
  set_time_limit(120s)
  tab = open_tab("/")
  open_runner(tab, 2214)
  tab.click("Leave untimed")
  save_hand_time(tab, "11:36:00")
  expect notes(tab) == ["Sudden surge over 40K–Finish"] and tab.is_disabled("Reopen")
  expect on_podium(tab, :women_55, ".winner > *")[..3] == ["1", "Noor Kovač", "3:22:42 (hand)"]
  expect on_podium(tab, :women_55, ".waiting button") == ["Noor Kovač"]

  tab.click("Let it stand")
  expect on_podium(tab, :women_55, ".badge") == ["Ready"]
  save_hand_time(tab, "11:36:00")
  expect on_podium(tab, :women_55, ".badge") == ["Ready"]
  for time in ["11:36:01", "11:36:00"] {
    save_hand_time(tab, time)
    expect on_podium(tab, :women_55, ".waiting button") == ["Noor Kovač"]
  }

  tab.click("Let it stand")
  tab.click("Remove")
  expect result_of(tab, 2214)
    == ShownResult { time: "Finish not read", missed: "Finish", status: "Excused" }

  save_hand_time(tab, "11:36:01")
  tab.click("Withhold")
  tab.click("Remove")
  expect tab.texts(css("#official, #runner .badge")) == ["Finish not read", "Withheld"]
  expect split_column(tab, :crossed)[9] == "≈ 11:40:15"
}

test "a hand time clears the flag for an unread finish" {
  tab = open_race(2)
  open_case(tab, 1096)
  expect notes(tab) == ["Not read at Finish"]
  misses = tab.texts(css(".mat"))
  save_hand_time(tab, "10:50:28")
  expect result_of(tab, 1096)
    == ShownResult { time: "2:49:01 (hand)", missed: "Finish", status: "Hand timed" }
  expect notes(tab) == [] and tab.count(css(".case[data-bib='1096']")) == 0
  expect tab.texts(css(".mat")) == misses
}

test "one who vanished at 35K gets an estimate for 40K, which an outage may or may not excuse" {
  set_time_limit(120s)
  (number, bib, time, official, at_40k, note, status) = each(
    (180, 2108, "11:51:06", "3:41:06 (gun, hand)", "≈ 11:39:39", "Excused at 40K", "Hand timed"),
    (35, 1179, "11:13:03", "3:10:09 (hand)", "≈ 11:03:08", "Not read at 40K", "Flagged"),
  )
  tab = open_race(number)
  open_runner(tab, bib)
  expect tab.texts(css("#official")) == ["Last seen at 35K"]
  save_hand_time(tab, time)
  expect tab.texts(css("#official")) == [official] and split_column(tab, :crossed)[8] == at_40k
  expect notes(tab).has(note) and result_of(tab, bib).status == status
}

test "the spreadsheet marks a hand time, and is exactly as it was once that's removed" {
  set_time_limit(120s)
  tab = open_tab("/")
  line = css(".field [data-bib='1117'] .estimated")
  before = download_spreadsheet(tab).text
  open_runner(tab, 1117)
  expect tab.texts(css("#official")) == ["Last seen at Half"] and tab.count(line) == 0

  save_hand_time(tab, "11:10:00")
  expect notes(tab) == ["Not read at 25K, 30K, 35K, 40K"] and tab.is_visible("25K: 82 missed")
  expect (tab.attribute(line, "d") else "").contains("L900 ")
  expect tab.texts(css(".figures b"))[2] == "18 of 18"
  timed = download_spreadsheet(tab).text

  tab.click("Remove")
  expect download_spreadsheet(tab).text == before and tab.count(line) == 0
  expect timed.lines().filter(it => not before.contains(it)) == [
    "1117,Arjun Abara,Men 40–54,A,3:08:06 (hand),Flagged,\"Not read at 25K, 30K, 35K, 40K\","
      + "08:01:54,08:23:03,08:43:38,09:04:38,09:32:01,"
      + "≈ 09:50:08,≈ 10:13:21,≈ 10:36:35,≈ 10:59:48,11:10:00 (hand)",
  ]
}

test "a brush goes by the pace that a hand time gives" {
  set_time_limit(120s)
  tab = open_tab("/")
  brush(tab, 8, 120, 150)
  expect is_showing(tab, 0)
  tab.click(css(".waiting button", text: "Noor Kovač"))
  save_hand_time(tab, "11:29:29")
  expect is_showing(tab, 1) and tab.is_visible("Finish: 1 missed")
}
