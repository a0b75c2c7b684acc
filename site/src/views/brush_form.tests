import test_tabs { css, open_tab }
import ../helpers { chips, is_showing }

with test_tabs

test "the form brushes a segment" {
  tab = open_tab("/")
  tab.click("Set a brush")
  tab.type("Segment", "35K–40K")
  tab.type("Fastest", "160")
  tab.type("Slowest", "180")
  tab.click("Brush")
  expect chips(tab) == ["35K–40K at 2:40 to 3:00"]
  expect tab.texts(css(".case .bib")) == ["1149"] and is_showing(tab, 1)
}

test "a form that's left half filled changes nothing" {
  tab = open_tab("/")
  tab.click("Wave A")
  tab.click("Set a brush")
  tab.type("Fastest", "160")
  tab.press("escape")
  expect chips(tab) == ["Wave A"] and not tab.is_visible("Brush")
}

test "a brush that catches nobody says so" {
  tab = open_tab("/")
  tab.click("Wave D")
  tab.click("Set a brush")
  tab.click("Brush")
  expect is_showing(tab, 0) and tab.is_visible("Nobody passes the filter.")
}
