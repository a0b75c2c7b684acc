import test_tabs { css, open_tab }
import ./helpers { open_case }

with test_tabs

test "verdicts from two tabs are both kept, and outlast a reload" {
  set_time_limit(120s)
  (first, second) = (open_tab("/"), open_tab("/"))
  open_case(first, 1061)
  open_case(second, 1173)
  first.click("Withhold")
  second.click("Leave untimed")
  first.reload()
  expect first.texts(css(".case.decided .bib")) == ["1061", "1173"]
  expect first.texts(css(".case.decided .badge")) == ["Withheld", "Left untimed"]
}

test "a verdict leaves the same bib in another race alone" {
  tab = open_tab("/")
  other_race = `{"race":2,"bib":1061,"verdict":"stands"}`
  tab.store(:unsent, "rulings", "[{other_race}]")
  open_case(tab, 1061)
  tab.click("Withhold")
  expect tab.stored(:unsent, "rulings")
    == "[{other_race}," + `{"race":1,"bib":1061,"verdict":"withheld"}]`
}

test "a saved verdict on a run that's no longer flagged can still be reopened" {
  tab = open_tab("/")
  tab.store(:unsent, "rulings", `[{"race":1,"bib":1034,"verdict":"withheld"}]`)
  tab.type("Search", "1034")
  tab.click(css("#results tbody button"))
  expect tab.is_visible("Not flagged") and tab.texts(css("#results tbody .badge")) == ["Withheld"]
  tab.click("Reopen")
  expect tab.texts(css("#results tbody .badge")) == ["Clear"]
}

test "saved verdicts that can't be read leave every run open" {
  tab = open_tab("/")
  tab.store(:unsent, "rulings", `[{"race":1,"bib":1061,"verdict":"maybe"}]`)
  tab.reload()
  expect tab.count(css(".case")) == 17 and tab.count(css(".case.decided")) == 0
}

test "verdicts that an earlier version saved are kept, until they're reopened" {
  set_time_limit(120s)
  tab = open_tab("/")
  tab.store(:local, "rulings", `[{"race":1,"bib":1061,"verdict":"withheld"}]`)
  tab.reload()
  open_case(tab, 1173)
  tab.click("Leave untimed")
  tab.reload()
  expect tab.texts(css(".case.decided .badge")) == ["Withheld", "Left untimed"]

  for bib in [1061, 1173] {
    open_case(tab, bib)
    tab.click("Reopen")
    tab.reload()
  }

  expect tab.count(css(".case")) == 17 and tab.count(css(".case.decided")) == 0
}
