import test_tabs { css, open_tab }
import ../helpers { is_showing, open_case, truth, was_missed }

with test_tabs

test "the figures count each crossing once, and every miss" {
  tab = open_tab("/")
  readings = truth.runners.sum(runner => runner.readings.size)
  crossings = truth.runners.sum(runner => Set.of(runner.readings.map(reading => reading.mat)).size)
  misses = List.filled_by(10, mat => truth.athletes.count(it => was_missed(it, mat))).sum()

  // Sixteen readings were lost to shortcuts and weak chips, and outages could explain four of them.
  expect tab.texts(css(".figures p")) == [
    "{crossings.with_commas()} crossings in {readings.with_commas()} readings",
    "{misses - 12} of {misses} misses put down to outages",
    "17 of 17 flagged runs still open",
    "4 of 6 podiums ready",
  ]
  expect tab.count(css(".ring")) == 12
}

test "the crew can work through to the end" {
  set_time_limit(120s)
  tab = open_tab("/")
  open_case(tab, 1061)
  for _ in 0..16 {
    tab.click("Withhold")
    tab.click("Next flagged run")
  }

  tab.click("Withhold")
  tab.click("Back to the list")
  expect tab.is_visible("Every flagged run has a verdict.")
  for name in tab.texts(css(".waiting button")) {
    tab.click(css(".waiting button", text: name))
    tab.click("Leave untimed")
  }

  expect tab.texts(css(".figures b"))[2..] == ["0 of 17", "6 of 6"]
}

test "each race has its own verdicts, and starts unfiltered" {
  tab = open_tab("/")
  open_case(tab, 1061)
  tab.click("Withhold")
  tab.click(css(".outage[data-mat='5']"))
  tab.click("Next race")
  expect is_showing(tab, 1200) and tab.count(css("#runner")) == 0

  tab.reload()
  expect tab.texts(css(".race")) == ["Invented race 2"]
  tab.type("Search", "1061")
  expect tab.texts(css("#results tbody .badge")) == ["Clear"]
  tab.click("Previous race")
  expect tab.texts(css("#results tbody .badge")) == ["Withheld"]
    and tab.is_disabled("Previous race")
}

test "the guide explains hand times and a fast second half" {
  tab = open_tab("/")
  tab.click("How it works")
  expect tab.is_visible("Hand times.")
  expect tab.has_text(css("dialog"), "The second half was more than 6 minutes quicker")
}
