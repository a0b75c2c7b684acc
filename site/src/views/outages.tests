import test_tabs { css, open_tab }
import ../helpers { bar_heights, is_showing, tally, truth, was_lost_to_fault }

with test_tabs

test "each planted fault is listed with its times, and what it means for the results" {
  tab = open_tab("/")

  // They were planted at 09:06:05–09:14:05, 10:50:35–10:59:00 and 11:38:49–11:41:19. The page can
  // only go by the readings on either side.
  expect tab.texts(css(".outage > span:first-child"))
    == ["10K 09:05–09:14", "25K 10:50–10:59", "Finish 11:38–11:41"]

  at_finish = truth.athletes.count(it => was_lost_to_fault(it, 9))

  // The one more is bib 1173, who would have had to limp from 40K to meet the outage.
  expect tab.texts(css(".outage[data-mat='9'] > small"))
    == ["{at_finish} missed, maybe 1 more", "They have no official time"]
}

test "an outage's card and its band both show the runners whom it explains" {
  tab = open_tab("/")
  tab.click(css(each(".outage[data-mat='5']", ".lane[data-mat='5'] .band")))

  // Bib 3202's chip failed by itself five minutes earlier, but gets the benefit of the doubt.
  lost = truth.athletes.filter(it => was_lost_to_fault(it, 5) or it.bib == 3202)
  expect is_showing(tab, lost.size)
  expect tab.texts(css(".outage[data-mat='5'] > small"))
    == ["{lost.size - 1} missed, maybe 1 more", "Official times stand"]
  for athlete in lost {
    expect tab.count(css(".picked [data-bib='{athlete.bib}']")) == 1
  }
}

test "a card's close-up has that mat's traffic, from eight minutes before to eight after" {
  tab = open_tab("/")
  (from, to) = (11 * 3600 + 30 * 60, 11 * 3600 + 50 * 60)
  finishers = truth.athletes.filter(it => it.times.size == 10 and not was_lost_to_fault(it, 9))
  times = finishers.map(it => it.times[9]).filter(at => from <= at < to)
  expect bar_heights(tab, ".outage[data-mat='9'] .recorded") == tally(times, from)
}
