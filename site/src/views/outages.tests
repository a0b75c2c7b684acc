import test_tabs { BrowserTab, css, open_tab }
import ../helpers {
  ShownResult, bar_heights, is_showing, lost_at, open_race, open_runner, paste_times, result_of,
  save_hand_time, tally, truth, was_lost_to_fault,
}

with test_tabs

test "each planted fault is listed with its times, and what it means for the results" {
  tab = open_tab("/")

  // They were planted at 09:06:05–09:14:05, 10:50:35–10:59:00 and 11:38:49–11:41:19. The page can
  // only go by the readings on either side.
  expect tab.texts(css(".outage > span:first-child"))
    == ["10K 09:05–09:14", "25K 10:50–10:59", "Finish 11:38–11:41"]

  at_finish = truth.athletes.count(it => was_lost_to_fault(it, 9))

  // The one more is bib 1173, who would have had to limp from 40K to meet the outage.
  expect tab.texts(css(".outage[data-mat='9'] > small"))
    == ["{at_finish} missed, maybe 1 more", "{at_finish + 1} still have no time"]
}

test "an outage's card and its band both show the runners whom it explains" {
  tab = open_tab("/")
  tab.click(css(each(".outage[data-mat='5']", ".lane[data-mat='5'] .band")))

  // Bib 3202's chip failed by itself five minutes earlier, but gets the benefit of the doubt.
  lost = truth.athletes.filter(it => was_lost_to_fault(it, 5) or it.bib == 3202)
  expect is_showing(tab, lost.size)
  expect tab.texts(css(".outage[data-mat='5'] > small"))
    == ["{lost.size - 1} missed, maybe 1 more", "Official times stand"]
  for athlete in lost {
    expect tab.count(css(".picked [data-bib='{athlete.bib}']")) == 1
  }
}

test "a card's close-up has that mat's traffic, from eight minutes before to eight after" {
  tab = open_tab("/")
  (from, to) = (11 * 3600 + 30 * 60, 11 * 3600 + 50 * 60)
  finishers = truth.athletes.filter(it => it.times.size == 10 and not was_lost_to_fault(it, 9))
  times = finishers.map(it => it.times[9]).filter(at => from <= at < to)
  expect bar_heights(tab, ".outage[data-mat='9'] .recorded") == tally(times, from)
}

test "those whom a failed start mat missed are excused, timed from the gun, and drawn as estimates" {
  set_time_limit(120s)
  (tab, lost) = (open_race(4), lost_at(4, 0))

  // The one more is bib 2065, whose own chip failed 39 seconds before the mat did.
  missed = lost.size + 1
  expect tab.texts(css(".outage[data-mat='0'] > small"))
    == ["{missed} missed", "They're timed from the gun"]
  expect tab.count(css(".lane[data-mat='0'] .ring")) == 0
  expect bar_heights(tab, ".wave.wave-b .estimated").values().sum() == missed
  expect tab.texts(css(".lane[data-mat='0'] .scale")) == ["peak ≈ 128"]

  tab.click(css(".outage[data-mat='0']"))
  expect is_showing(tab, missed)
  expect tab.texts(css(".case .bib"))
    == lost.filter(it => it.story is not (:ordinary | :stops)).map(it => "{it.bib}")

  honest = lost.first_where(it => it.story == :ordinary) else panic("most runners are honest")
  expect result_of(tab, honest.bib) == ShownResult {
    time: "{format.duration(honest.times[9] - honest.wave.gun)} (gun)",
    missed: "Start",
    status: "Excused",
  }
}

test "those whom a failed 40K mat missed are excused, and keep their chip times" {
  set_time_limit(120s)
  (tab, lost) = (open_race(5), lost_at(5, 8))
  expect tab.texts(css(".outage[data-mat='8'] > small"))
    == ["{lost.size} missed", "Official times stand"]

  tab.click(css(".outage[data-mat='8']"))
  expect is_showing(tab, lost.size)
  expect tab.texts(css(".case .bib")).sorted()
    == lost.filter(it => it.story != :ordinary).map(it => "{it.bib}")

  honest = lost.first_where(it => it.story == :ordinary) else panic("most runners are honest")
  expect result_of(tab, honest.bib) == ShownResult {
    time: format.duration(honest.times[9] - honest.times[0]),
    missed: "40K",
    status: "Excused",
  }
}

test "an outage's card counts and shows the runners who vanished into it" {
  set_time_limit(120s)
  (tab, lost) = (open_race(895), lost_at(895, 9))
  lost_at_40k = lost_at(895, 8)
  vanished = lost.count(it => lost_at_40k.has(it))
  expect vanished == 14

  // The two more are bib 2140, who really stopped after 35K, but was due in both outages too, and
  // bib 1064, whose own chip failed at the finish 53 minutes earlier.
  expect tab.texts(css(".outage[data-mat='9'] .toll"))
    == ["{lost.size - vanished} missed, maybe {vanished + 2} more"]
  tab.click(css(".outage[data-mat='9']"))
  expect is_showing(tab, lost.size + 2)
}

test "a Finish outage excuses a chip that failed long before it, and counts them as a maybe" {
  set_time_limit(120s)
  (tab, lost) = (open_race(7), lost_at(7, 9))

  // The two more are bibs 1007 and 2304, whose own chips failed at the finish.
  expect tab.texts(css(".outage[data-mat='9'] .toll")) == ["{lost.size} missed, maybe 2 more"]
  tab.click(css(".outage[data-mat='9']"))
  expect is_showing(tab, lost.size + 2)
  expect result_of(tab, 1007)
    == ShownResult { time: "Finish not read", missed: "Finish", status: "Excused" }
}

test "a Finish outage's card counts down its runners who have no time, maybes included" {
  set_time_limit(120s)
  tab = open_tab("/")

  // Bib 1173 is its "maybe". Bib 3260 was missed at the finish too, but not in the outage.
  for (bib, time, left) in [
    (2233, "11:38:49", 26), (2214, "11:40:07.2", 25), (3260, "12:40:00", 25),
    (1173, "11:14:00", 24),
  ] {
    open_runner(tab, bib)
    save_hand_time(tab, time)
    expect tab.texts(css(".outage[data-mat='9'] > small"))
      == ["26 missed, maybe 1 more", "{left} still have no time"]
  }
}

fn silences_at(tab: BrowserTab, mat: Int) -> Text? {
  tab.attribute(css(".lane[data-mat='{mat}'] .band"), "data-tip")
}

test "a Finish outage is listed, and not the busier minute after it" {
  set_time_limit(120s)
  tab = open_race(3451)
  expect lost_at(3451, 9).size == 17
  expect tab.texts(css(".outage[data-mat='9'] > :is(span:first-child, .toll)"))
    == ["Finish 12:13–12:16", "17 missed"]
  expect silences_at(tab, 9) == "Silent from 12:13:29 to 12:16:28"
  open_runner(tab, 3053)
  expect tab.texts(css(".excuse")).last()
    == "Excused at Finish The mat was down 12:13–12:16, about when they would have passed."
}

test "a Start outage is listed, and not the lull after it, which has more estimates in all" {
  set_time_limit(120s)
  tab = open_race(92)
  expect tab.count(css(".outage[data-mat='0']")) == 1
  expect silences_at(tab, 0) == "Silent from 08:13:01 to 08:14:34"
}

test "a Finish outage's card keeps its count of misses when all but one have been timed" {
  set_time_limit(120s)
  tab = open_race(3451)
  bibs = [
    2212, 2220, 2229, 2232, 3030, 3033, 3102, 3106, 3126, 3138, 3173, 3215, 3235, 3267, 3269, 3339,
  ]
  expect paste_times(tab, bibs.map(bib => "{bib}, 12:16:00").join("\n"))
    == ["16 runners timed, 0 skipped."]
  expect tab.texts(css(".outage[data-mat='9'] > small")) == ["17 missed", "1 still has no time"]
}
