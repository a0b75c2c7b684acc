import test_tabs { BrowserTab, css, open_tab }
import ../helpers { on_podium, open_race, open_runner, save_hand_time, truth, was_missed }
import ../invent/race
import ../rules/runner { Division }
import ../format

with test_tabs

fn has_true_winners(tab: BrowserTab, division: Division, without: List<Int> = []) -> Bool {
  order = truth.athletes
    .filter(it => it.division == division and not without.has(it.bib))
    .filter(it => it.times.size == 10 and not was_missed(it, 9))
    .map(it => (it.times[9] - it.times[0], it.name))
    .sorted_by(it => it.0)

  winners = order.filter(it => it.0 <= order[2].0)
  on_podium(tab, division, ".winner button") == winners.map(it => it.1)
    and on_podium(tab, division, ".winner b") == winners.map(it => format.duration(it.0))
}

test "each podium has its three fastest and anyone tied with them, whatever the filter" {
  tab = open_tab("/")
  tab.click("Wave D")
  for division in Division.all { expect has_true_winners(tab, division) }
  expect on_podium(tab, :women, ".medal") == ["1", "2", "3", "3"]
}

test "withholding a shortcut moves the others up, and reopening it puts the podium back on hold" {
  set_time_limit(120s)
  tab = open_tab("/")
  expect on_podium(tab, :women_40, ".waiting button") == ["Elena Rahman", "Tess Quinn"]
  for name in ["Tess Quinn", "Elena Rahman"] {
    expect on_podium(tab, :women_40, ".badge") == ["On hold"]
    tab.click(css(".waiting button", text: name))
    expect tab.texts(css("#runner .badge")) == ["Award waits"]
    tab.double_click("Withhold")
  }

  expect has_true_winners(tab, :women_40, without: [1061, 2017])
  expect on_podium(tab, :women_40, ".badge") == ["Ready"]

  tab.click("Let it stand")
  expect has_true_winners(tab, :women_40, without: [2017])
  expect on_podium(tab, :women_40, ".badge") == ["Ready"]
  tab.click("Reopen")
  expect on_podium(tab, :women_40, ".badge") == ["On hold"] and tab.is_disabled("Reopen")
}

test "a contender whose finish was lost in the outage is waited for, but isn't flagged" {
  tab = open_tab("/")
  tab.click(css(".waiting button", text: "Noor Kovač"))
  expect tab.texts(css("#official")) == ["Finish not read"] and tab.is_visible("Not flagged")
  tab.click("Leave untimed")
  expect on_podium(tab, :women_55, ".waiting button") == ["Sana Novak", "Yara Zielinski"]
}

const holds_place = "The award waits because they hold a place and are in doubt."
const could_take_place = "The award waits because they could take a place."

fn wait_on_card(tab: BrowserTab) -> List<Text> { tab.texts(css("#runner :is(.badge, .wait)")) }

test "a card says why its award waits, and follows the podium as it changes" {
  set_time_limit(120s)
  tab = open_tab("/")
  open_runner(tab, 1149)
  expect wait_on_card(tab) == ["Award waits", holds_place]
  open_runner(tab, 1033)
  expect wait_on_card(tab) == []
  open_runner(tab, 2214)
  expect wait_on_card(tab) == ["Award waits", could_take_place]
  save_hand_time(tab, "11:36:00")
  expect wait_on_card(tab) == ["Award waits", holds_place]
}

test "a true winner whose start an outage took could take a place, but wins none by an estimate" {
  set_time_limit(120s)
  tab = open_race(16)
  winning: List<Text> = ["3:26:54", "3:28:02", "3:29:15"]
  open_runner(tab, 2273)
  expect wait_on_card(tab) == ["Award waits", could_take_place]
  expect on_podium(tab, :women_55, ".winner b") == winning
  tab.click("Let it stand")
  expect wait_on_card(tab) == ["Stands"] and on_podium(tab, :women_55, ".winner b") == winning
}

test "a contender who was missed at both 40K and the finish is waited for" {
  set_time_limit(120s)
  athlete = race.invent(1479).athletes.first_where(it => it.bib == 1077) else panic("he ran")
  expect athlete.times.size == 10 and athlete.unread_mats.sorted() == [8, 9]

  tab = open_race(1479)
  expect on_podium(tab, :men, ".waiting button") == [athlete.name]
  tab.click(css(".waiting button", text: athlete.name))
  expect tab.texts(css("#official")) == ["Last seen at 35K"] and tab.is_visible("Not flagged")
  due = athlete.times[7] + (athlete.times[7] - athlete.times[6]) * 7195 / 5000
  expect tab.has_text(css(".doubt"), "they finished at ≈ {format.clock(due)}.")
  tab.click("Leave untimed")
  expect on_podium(tab, :men, ".badge") == ["Ready"]
}

test "a winner whose lift was averaged away by an outage is waited for" {
  set_time_limit(120s)
  athlete = race.invent(302).athletes.first_where(it => it.bib == 2262) else panic("he ran")
  expect athlete.story == :gets_a_lift

  tab = open_race(302)
  expect on_podium(tab, :men_55, ".winner button").has(athlete.name)
  expect on_podium(tab, :men_55, ".waiting button") == [athlete.name]
  tab.click(css(".waiting button", text: athlete.name))
  expect tab.texts(css(".doubt b")) == ["Gained time over 15K–25K"]
    and tab.is_visible("Not flagged")
  expect tab.has_text(css(".doubt"), "4:08/km, after averaging 4:37/km until then.")
  tab.click("Withhold")
  expect not on_podium(tab, :men_55, ".winner button").has(athlete.name)
}

test "a podium marks a time that runs from the gun" {
  athlete = race.invent(4).athletes.first_where(it => it.bib == 2197) else panic("she ran")
  time = format.duration(athlete.times[9] - athlete.wave.gun)
  expect on_podium(open_race(4), :women_55, ".winner b").filter(it => it.contains("("))
    == ["{time} (gun)"]
}
