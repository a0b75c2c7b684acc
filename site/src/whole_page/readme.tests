// The example in README.md, step for step.
import test_tabs { BrowserTab, css, open_tab }
import ../helpers { on_podium, open_case, paste_times }

with test_tabs

fn progress(tab: BrowserTab) -> List<Text> { tab.texts(css(".figures p"))[2..] }

test "three verdicts and two hand times get race 1 ready for the awards" {
  set_time_limit(120s)
  tab = open_tab("/")
  expect progress(tab) == ["17 of 17 flagged runs still open", "4 of 6 podiums ready"]

  for bib in [1061, 2017, 1149] {
    open_case(tab, bib)
    tab.click("Withhold")
    tab.click("Back to the list")
  }

  expect progress(tab) == ["14 of 17 flagged runs still open", "5 of 6 podiums ready"]

  expect paste_times(tab, "2233, 11:38:49\n2214, 11:40:08") == ["2 runners timed, 0 skipped."]
  expect progress(tab) == ["14 of 17 flagged runs still open", "6 of 6 podiums ready"]
  expect on_podium(tab, :women_55, ".winner b") == ["3:22:46", "3:23:08", "3:25:19 (hand)"]
}
