import test_tabs { BrowserTab, css }
import ../helpers { chips, is_showing, open_in_chromium }

with test_tabs

// It opens below its button.
fn open_form(tab: BrowserTab) {
  button = tab.bounding_box("Set a brush")
  tab.click("Set a brush")
  expect tab.bounding_box("Segment").y > button.y
}

test "the form brushes a segment" {
  set_time_limit(120s)
  tab = open_in_chromium()
  open_form(tab)
  tab.type("Segment", "35K–40K")
  tab.type("Fastest", "160")
  tab.type("Slowest", "180")
  tab.click("Brush")
  expect chips(tab) == ["35K–40K at 2:40 to 3:00"]
  expect tab.texts(css(".case .bib")) == ["1149"] and is_showing(tab, 1)
}

test "a brush that catches nobody says so" {
  set_time_limit(120s)
  tab = open_in_chromium()
  tab.click("Wave D")
  open_form(tab)
  tab.click("Brush")
  expect is_showing(tab, 0) and tab.is_visible("Nobody passes the filter.")
}
