import test_tabs { css, open_blank_tab, open_tab }
import ../helpers { brush, chips, is_showing, truth, was_missed }

with test_tabs

test "a brush picks the runners who kept that pace, whichever way it's drawn" {
  (from, to) = each((240, 270), (270, 240))
  tab = open_tab("/")
  brush(tab, 0, from, to)

  // Over 5 km, these are the times that round to between 4:00 and 4:30 a kilometer.
  expected = truth.athletes.count(it => 1198 <= it.times[1] - it.times[0] <= 1352)
  expect expected > 50 and is_showing(tab, expected)
  expect tab.count(css(".picked g")) == expected
  expect chips(tab) == ["Start–5K at 4:00 to 4:30"]
  expect tab.attribute(css(".brush"), "y") == "240"
  expect tab.attribute(css(".brush"), "height") == "30"
}

test "brushes narrow each other, and come off one at a time" {
  tab = open_tab("/")
  brush(tab, 6, 160, 60)
  expect is_showing(tab, 2)
  brush(tab, 7, 160, 60)
  expect chips(tab) == ["30K–35K at 2:40 or faster", "35K–40K at 2:40 or faster"]
  expect tab.attribute(css(".picked g"), "data-bib") == "2193"
  tab.click("Remove filter: 35K–40K at 2:40 or faster")
  expect is_showing(tab, 2)
  tab.click("Show everyone")
  expect is_showing(tab, 1200) and tab.count(css(".brush")) == 0
}

test "a brush slides, stops at the edge, and there takes in what's off the scale" {
  tab = open_tab("/")
  brush(tab, 8, 300, 310)
  brush(tab, 8, 305, 365)
  expect chips(tab) == ["40K–Finish at 6:00 to 6:10"]
  brush(tab, 8, 365, 700)
  expect chips(tab) == ["40K–Finish at 9:50 or slower"]
  expect tab.attribute(css(".picked g"), "data-bib") == "3182"
}

test "a shaky click isn't a brush" {
  tab = open_tab("/")
  brush(tab, 0, 560, 563)
  expect is_showing(tab, 1200)
}

test "a mat's button counts its missed readings, and shows just those runners" {
  set_time_limit(120s)
  tab = open_tab("/")
  at_10k = truth.athletes.count(it => was_missed(it, 2))
  at_25k = truth.athletes.count(it => was_missed(it, 5))
  tab.click("10K: {at_10k} missed")
  expect is_showing(tab, at_10k) and chips(tab) == ["Missed at 10K"]
  tab.click("25K: {at_25k} missed")
  expect is_showing(tab, at_25k) and chips(tab) == ["Missed at 25K"]
  tab.click("25K: {at_25k} missed")
  expect is_showing(tab, 1200) and tab.is_disabled("5K: 0 missed")

  brush(tab, 6, 160, 60)
  expect tab.is_disabled("10K: 0 missed") and not tab.is_disabled("30K: 1 missed")
}

test "a finger can brush" {
  tab = open_blank_tab()
  tab.add_touch_screen()
  tab.visit("/")
  tab.finger_down(css("#brushes"), 350.0, 240.0)
  tab.finger_move(css("#brushes"), 450.0, 360.0)
  tab.finger_up()
  expect chips(tab) == ["15K–Half at 4:00 to 6:00"] and tab.count(css("#runner")) == 0
}

test "a brush lines up with the paces on the axis" {
  tab = open_tab("/")
  brush(tab, 0, 240, 420)
  band = tab.bounding_box(css(".brush"))
  for (label, y) in [("4:00", band.y), ("7:00", band.y + band.height)] {
    tick = tab.bounding_box(css(".tick", text: label))
    expect (tick.y + tick.height / 2.0 - y).abs() < 1.5
  }
}

test "a brush over a segment's whole height shows everyone who ran it" {
  tab = open_tab("/")
  brush(tab, 7, 120, 700)
  expect chips(tab) == ["35K–40K at any pace"] and is_showing(tab, 1181)
}
