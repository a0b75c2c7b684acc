// Whom an outage excuses, as a runner's card and their row of the results tell it.
import test_tabs { css }
import ../helpers {
  ShownResult, lost_at, notes, open_case, open_race, open_runner, result_of, split_column,
}

with test_tabs

test "a runner who got a lift is listed, though the start mat was down for them" {
  tab = open_race(12)
  expect lost_at(12, 0).any(it => it.bib == 2239 and it.story == :gets_a_lift)
  open_case(tab, 2239)
  expect tab.texts(css(".concern b, .excuse b"))
    == ["Sudden surge over Half–25K", "Excused at Start", "Excused at 30K"]
  expect tab.has_text(css(".concern"), "3:18/km, after averaging 4:49/km at best until then.")
}

test "a wave jumper whose start was lost in an outage isn't flagged for the missing reading" {
  set_time_limit(120s)
  tab = open_race(20)
  expect lost_at(20, 0).any(it => it.bib == 4173 and it.story == :jumps_wave)
  open_case(tab, 4173)
  expect tab.texts(css(".concern b, .excuse b"))
    == ["Probably started before wave D", "Excused at Start"]
}

test "a wave jumper is excused by a Start outage that was over well before their estimate" {
  set_time_limit(120s)
  (number, bib, time) = each((3600, 4102, "4:54:20 (gun)"), (3828, 4195, "4:48:17 (gun)"))
  expect lost_at(number, 0).any(it => it.bib == bib and it.story == :jumps_wave)

  tab = open_race(number)
  open_case(tab, bib)
  expect tab.texts(css(".concern b")) == ["Probably started before wave D"]
  expect tab.texts(css(".excuse b")).first() == "Excused at Start"
  expect result_of(tab, bib).time == time and result_of(tab, bib).status == "Flagged"
}

test "an unread start is still held against a runner in a race with no Start outage" {
  set_time_limit(120s)
  tab = open_race(563)
  open_case(tab, 3316)
  expect tab.texts(css(".concern b")) == ["Fast second half", "Not read at Start"]
}

test "a runner who lingered after 40K, and then crossed in a Finish outage, is excused" {
  set_time_limit(120s)
  (number, bib, estimate) = each((809, 3240, "≈ 12:00:45"), (2259, 3118, "≈ 12:00:57"))
  expect lost_at(number, 9).any(it => it.bib == bib and it.story == :lingers)

  tab = open_race(number)
  expect result_of(tab, bib)
    == ShownResult { time: "Finish not read", missed: "Finish", status: "Excused" }
  tab.click(css("#results tbody button"))
  expect tab.texts(css(".concern b, .excuse b")) == ["Excused at Finish"]
  expect tab.has_text(css(".excuse"), "They probably didn't pass then, but could have.")
  expect tab.texts(css("#official")) == ["Finish not read"]
  expect split_column(tab, :crossed).last() == estimate
}

test "a Finish outage excuses no other mat, and nobody who reached 40K after it" {
  set_time_limit(120s)

  // Race 17's outage was over before bib 4270 reached 40K, and race 2 has none at the finish.
  (number, bib, concern) = each(
    (809, 1150, "Not read at 30K"),
    (17, 4270, "Not read at 15K, Finish"),
    (2, 1096, "Not read at Finish"),
  )
  tab = open_race(number)
  open_case(tab, bib)
  expect tab.texts(css(".concern b")) == [concern]
}

test "a start that only looks early is excused, and the card warns of it after the excuses" {
  set_time_limit(120s)
  tab = open_race(12)
  open_runner(tab, 3285)
  expect notes(tab) == ["Excused at Start", "Excused at 15K", "May have started early"]
  expect tab.has_text(css(".doubt"), "at the start ≈ 5:36 ahead of the 08:20 gun.")
  expect tab.is_visible("Not flagged") and result_of(tab, 3285).status == "Excused"
}
