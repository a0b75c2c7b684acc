import test_tabs { css, open_tab }
import ../helpers { bar_heights, chips, is_showing, tally, truth, was_missed }

with test_tabs

const chart_start = 7 * 3600 + 55 * 60

test "each mat's bars count every runner who was read there once, and the estimates apart" {
  tab = open_tab("/")
  for mat in 0..10 {
    passed = truth.athletes.filter(it => mat < it.times.size and not it.unread_mats.has(mat))
    times = passed
      .map(it => it.times[mat])
      .filter(
        at => not truth.faults.any(fault => fault.mat == mat and fault.from <= at <= fault.to)
      )
    expect bar_heights(tab, ".lane[data-mat='{mat}'] .recorded") == tally(times, chart_start)

    estimated = bar_heights(tab, ".lane[data-mat='{mat}'] .estimated")
    expect estimated.values().sum() == truth.athletes.count(it => was_missed(it, mat))

    recorded = tally(times, chart_start)
    most_read = recorded.values().max() else 0
    stacked = estimated.map((place, count) => count + (recorded.get(place) else 0)).max() else 0
    expect tab.texts(css(".lane[data-mat='{mat}'] .scale"))
      == [if stacked > most_read { "peak ≈ {stacked}" } else { "peak {most_read}" }]
  }
}

test "clicking a lone miss filters the other charts" {
  tab = open_tab("/")
  tab.click("Bib 1061 missed at 30K")
  expect is_showing(tab, 1) and chips(tab) == ["Missed at 30K with no outage"]
  expect tab.attribute(css(".picked g"), "data-bib") == "1061"
  expect bar_heights(tab, ".lane[data-mat='5'] .recorded") == tally([36_119], chart_start)
  expect bar_heights(tab, ".lane[data-mat='6'] .estimated") == tally([36_759], chart_start)
  expect bar_heights(tab, ".lane[data-mat='6'] .recorded").is_empty()
}

test "an outage's band lies where the hours say that the mat was down" {
  tab = open_tab("/")
  nine = tab.bounding_box(css(".hour", text: "09:00")).x
  ten = tab.bounding_box(css(".hour", text: "10:00")).x
  band = tab.bounding_box(css(".lane[data-mat='2'] .band"))
  expect ((band.x - nine) / (ten - nine) * 60.0).round() == 6.0
  expect (band.width / (ten - nine) * 60.0).round() == 8.0
}

test "a lone miss is ringed at its estimated time, 10:12:39" {
  tab = open_tab("/")
  ten = tab.bounding_box(css(".hour", text: "10:00")).x
  eleven = tab.bounding_box(css(".hour", text: "11:00")).x
  ring = tab.bounding_box("Bib 1061 missed at 30K")
  expect ((ring.x + ring.width / 2.0 - ten) / (eleven - ten) * 60.0).floor() == 12.0
  expect tab.attribute("Bib 1061 missed at 30K", "data-tip") == "1061 Elena Rahman, ≈ 10:12"
}

test "a second click on a ring closes the card, and leaves the rest of the filter" {
  tab = open_tab("/")
  tab.click("Wave A")
  tab.click("Bib 1061 missed at 30K")
  expect tab.texts(css("#runner-name")) == ["Elena Rahman"] and is_showing(tab, 1)
  tab.click("Bib 1061 missed at 30K")
  expect tab.count(css("#runner")) == 0 and is_showing(tab, 240)
}
