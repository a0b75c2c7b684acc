// Whatever the page shows about the mats goes by the readings alone.
import test_tabs { BrowserTab, css }
import ../helpers { open_race, open_runner, save_hand_time }

with test_tabs

// What the page says and draws about the mats, and whom each outage and count of misses shows.
fn about_the_mats(tab: BrowserTab) -> List<Text> {
  var found = tab.texts(css(".figures p"))[..2] + tab.texts(css(".mat, .toll, .hour, .scale"))
  found += tab.texts(css(".outage > span:first-child"))
  found.push("{tab.count(css(".ring"))} rings, {tab.count(css("#trail .stop.estimated"))} stops")
  for mat in 0..10 {
    for kind in ["recorded", "estimated"] {
      found.push(
        tab.attribute(css(".lane[data-mat='{mat}'] .{kind}"), "d") else panic("it's drawn")
      )
    }
  }

  for target in [
    ".outage[data-mat='9']",
    ".mats > :nth-child(9) .mat",
    ".mats > :last-child .mat",
  ] {
    if tab.is_disabled(css(target)) { continue }
    tab.click(css(target))
    found += tab.texts(css("#showing, .wave .count"))
    tab.click("Show everyone")
  }

  found
}

test "a hand time changes nothing that's shown about the mats" {
  set_time_limit(120s)

  // One was in the outage, one has a ring at the finish, and two had vanished before it.
  (number, bib, time) = each(
    (1, 2214, "23:00:00"),
    (1, 3260, "12:40:00"),
    (1, 1117, "11:10:00"),
    (35, 1179, "11:13:03"),
  )
  tab = open_race(number)
  open_runner(tab, bib)
  before = about_the_mats(tab)
  save_hand_time(tab, time)
  expect tab.has_text(css("#official"), "(hand)")
  expect about_the_mats(tab) == before
}
