// A run's status, as its card and its row of the results give it.
import test_tabs { BrowserTab, css, open_tab }
import ../helpers { ShownResult, notes, open_race, open_runner, result_of, save_hand_time }

with test_tabs

// The badge on the open card, and then the one in the row that it was opened from.
fn badges(tab: BrowserTab, kind: Str = "") -> List<Text> {
  tab.texts(css("#runner .badge{kind}")) + tab.texts(css("#results tbody .badge{kind}"))
}

test "a hand timed winner in doubt holds up an award, but their row isn't red" {
  set_time_limit(120s)
  tab = open_race(50)
  open_runner(tab, 2189)
  save_hand_time(tab, "11:30:00")
  expect tab.texts(css("#official, .wait"))
    == ["3:17:24 (hand)", "The award waits because they hold a place and are in doubt."]
  expect notes(tab) == ["Excused at Half", "Excused at 40K", "Gained time over 35K–Finish"]
  expect tab.is_visible("Not flagged")
  expect result_of(tab, 2189)
    == ShownResult { time: "3:17:24 (hand)", missed: "Half, 40K, Finish", status: "Hand timed" }
  expect badges(tab) == ["Award waits", "Hand timed"]
  expect badges(tab, kind: ".danger") == ["Award waits"]

  tab.click("Let it stand")
  expect badges(tab) == ["Stands", "Stands"] and badges(tab, kind: ".success") == ["Stands"]
}

test "a flagged winner's row is red until they have a verdict" {
  set_time_limit(120s)
  tab = open_tab("/")
  open_runner(tab, 2017)
  expect notes(tab) == ["Impossible pace over 15K–25K", "Not read at Half"]
  expect badges(tab, kind: ".danger") == ["Award waits", "Flagged"]

  tab.click("Withhold")
  expect badges(tab) == ["Withheld", "Withheld"]
  expect badges(tab, kind: ":is(.danger, .success)") == []
}
