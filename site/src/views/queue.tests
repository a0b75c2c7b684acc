import test_tabs { css, open_tab }
import ../helpers { truth }

with test_tabs

test "the list has every planted story that no outage excuses, with the shortcuts first" {
  tab = open_tab("/")
  planted = truth.athletes.filter(
    it => it.story is not (:ordinary | :stops) and it.bib != 2115 and it.bib != 3202
  )
  listed = tab.texts(css(".case .bib"))
  expect listed.sorted() == planted.map(it => "{it.bib}")
  expect listed[..4] == ["1061", "2017", "2193", "3215"]
}

test "nobody who was missed at the 25K outage is flagged for it" {
  tab = open_tab("/")
  tab.click(css(".outage[data-mat='5']"))
  expect tab.is_visible("None of the runners shown is flagged.")
  expect tab.is_visible("The filter hides 17 flagged runs.")
}
