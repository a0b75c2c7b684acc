import test_tabs { css, open_tab }
import ../helpers {
  open_case, open_race, open_runner, result_of, save_hand_time, split_column, truth,
}

with test_tabs

test "a shortcut's card gives the evidence, and marks every estimate" {
  tab = open_tab("/")
  open_case(tab, 1061)

  // She started at 08:01:05, took 1,280 s from 25K to 35K, and finished at 10:58:47.
  expect tab.texts(css("#official")) == ["2:57:42"]
  expect tab.texts(css(".concern b"))
    == ["Impossible pace over 25K–35K", "Fast second half", "Not read at 30K"]
  expect tab.has_text(css("#runner"), "2:08/km is faster than the marathon record.")
  expect split_column(tab, :crossed) == [
    "08:01:05", "08:25:17", "08:48:45", "09:12:41", "09:43:36", "10:01:59", "≈ 10:12:39",
    "10:23:19", "10:48:12", "10:58:47",
  ]
  expect split_column(tab, :pace)
    == ["", "4:50", "4:42", "4:47", "5:04", "4:43", "≈ 2:08", "≈ 2:08", "4:59", "4:49"]

  for mat, source in split_column(tab, :source) {
    reads = truth.runners[60].readings.count(reading => reading.mat == mat)
    expect source == if mat == 6 { "estimated" } else { reads.with_noun("read", "reads") }
  }
}

test "each kind of concern is spelled out" {
  (bib, words) = each(
    (1149, "2:54/km, after averaging 5:05/km until then."),
    (3182, "23:57/km is slower than a walk."),
    (2256, "Crossed the start 6:24 ahead of the 08:10 gun."),
    (2281, "The mat was down 09:05–09:14, about when they would have passed."),
  )
  tab = open_tab("/")
  open_case(tab, bib)
  expect tab.has_text(css("#runner"), words)
}

test "an estimated start or finish is never the official time" {
  tab = open_tab("/")
  open_case(tab, 4070)
  expect tab.texts(css("#official")) == ["4:34:00 (gun)"]
  tab.click("Back to the list")
  open_case(tab, 1173)
  expect tab.texts(css("#official")) == ["Finish not read"]
  expect tab.is_visible("On pace for ≈ 3:11:01, which isn't official.")
  expect tab.has_text(css(".excuse"), "They probably didn't pass then, but could have.")
}

test "a time from the gun comes with one from the estimated start, which isn't official" {
  set_time_limit(120s)

  // The second jumped his wave, so his estimate is the longer time.
  (number, bib, official, estimate) =
    each((16, 2273, "3:29:55 (gun)", "≈ 3:25:56"), (12, 3285, "4:23:02 (gun)", "≈ 4:28:38"))
  tab = open_race(number)
  open_runner(tab, bib)
  expected: List<Text> = [official, "{estimate} from their estimated start, which isn't official."]
  expect tab.texts(css("#official, .projection")) == expected
  expect result_of(tab, bib).time == official and result_of(tab, bib).status == "Excused"
  tab.click("Let it stand")
  expect tab.texts(css("#official, .projection")) == expected
}

test "a time from the estimated start needs an official time, and a start that wasn't read" {
  set_time_limit(120s)
  tab = open_race(180)
  open_runner(tab, 2108)
  expect tab.texts(css("#official, .projection")) == ["Last seen at 35K"]
  save_hand_time(tab, "11:51:06")
  expect split_column(tab, :crossed)[0] == "≈ 08:11:56"
  expect tab.texts(css("#official, .projection"))
    == ["3:41:06 (gun, hand)", "≈ 3:39:10 from their estimated start, which isn't official."]

  open_runner(tab, 1001)
  expect tab.count(css("#official")) == 1 and tab.count(css(".projection")) == 0
}

test "the arrows step through the list" {
  tab = open_tab("/")
  tab.click("Bib 2017 missed at Half")
  expect tab.is_visible("1 of 3") and tab.is_disabled("Previous flagged run")
  tab.click("Next flagged run")
  expect tab.texts(css("#runner-name")) == ["Anders Ito"]
  tab.click("Bib 4088 missed at Half")
  expect tab.is_visible("3 of 3") and tab.is_disabled("Next flagged run")
  expect tab.is_focused(css("#runner"))
}
