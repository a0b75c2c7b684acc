import test_tabs { css, open_tab }
import ../helpers { brush, open_case, point_at_pace }

with test_tabs

test "pointing at a line names its runner, a click opens them, and a click on nothing closes them" {
  tab = open_tab("/")
  point_at_pace(tab, 5, 130)
  expect tab.texts(css("#pace-spotlight .name")) == ["1061 Elena Rahman"]
  expect tab.count(css("#runner")) == 0
  brush(tab, 5, 130, 130)
  expect tab.texts(css("#runner-name")) == ["Elena Rahman"]
  brush(tab, 0, 580, 580)
  expect tab.count(css("#runner")) == 0 and tab.count(css("#pace-spotlight")) == 0
}

test "a line that's filtered out can't be picked" {
  tab = open_tab("/")
  tab.click("Wave D")
  brush(tab, 5, 130, 130)
  expect tab.count(css("#runner")) == 0
}

test "the open runner is traced through both charts, with their estimates marked" {
  tab = open_tab("/")
  open_case(tab, 1061)
  expect tab.texts(css("#pace-spotlight .pace"))
    == ["4:50", "4:42", "4:47", "5:04", "4:43", "≈ 2:08", "≈ 2:08", "4:59", "4:49"]
  expect tab.count(css("#trail .stop")) == 10 and tab.count(css("#trail line.estimated")) == 2

  // Her one estimate is at 10:12:39, on the floor of the 30K lane.
  stop = tab.bounding_box(css("#trail .stop.estimated"))
  lane = tab.bounding_box(css(".lane[data-mat='6']"))
  ten = tab.bounding_box(css(".hour", text: "10:00")).x
  eleven = tab.bounding_box(css(".hour", text: "11:00")).x
  expect ((stop.x + stop.width / 2.0 - ten) / (eleven - ten) * 60.0).floor() == 12.0
  expect (stop.y + stop.height / 2.0 - lane.y - lane.height).abs() < 1.0

  tab.click("Next flagged run")
  expect tab.texts(css("#pace-spotlight .name")) == ["2017 Tess Quinn"]
}
