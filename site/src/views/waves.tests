import test_tabs { css, open_tab }
import ../helpers { bar_heights, is_showing, tally, truth, was_missed }

with test_tabs

test "each wave's bars count its starters, and those who jumped the gun have a dot" {
  tab = open_tab("/")
  expect tab.texts(css(".wave .count")) == ["240", "320", "340", "300"]
  for wave in Wave.all {
    starts =
      truth.athletes.filter(it => it.wave == wave and not was_missed(it, 0)).map(it => it.times[0])
    expect bar_heights(tab, ".wave.wave-{wave.name} .recorded") == tally(starts, 8 * 3600 - 60)
    expect tab.count(css(".wave.wave-{wave.name} .early")) == starts.count(at => at < wave.gun)
  }
}

test "a wave filters along with missed readings" {
  tab = open_tab("/")
  tab.click("Wave B")
  expect is_showing(tab, 320)

  missed = truth.athletes.count(it => it.wave == :b and was_missed(it, 2))
  tab.click("10K: {missed} missed")
  expect tab.texts(css(".wave .count")) == ["0", "{missed}", "0", "0"]
  tab.click("Remove filter: Wave B")
  expect is_showing(tab, truth.athletes.count(it => was_missed(it, 2)))
}
