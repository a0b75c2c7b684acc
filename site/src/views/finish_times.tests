import test_tabs { BrowserTab, css, open_tab }
import ../helpers { open_case, save_hand_time, truth, was_missed }

with test_tabs

fn column(tab: BrowserTab, place: Int) -> List<Text> {
  tab.texts(css(".untimed tbody tr > :nth-child({place})"))
}

fn heading(tab: BrowserTab) -> List<Text> { tab.texts(css("#finish-times header p")) }

test "everyone who got to 30K and has no finish reading is listed, in the order they were due" {
  tab = open_tab("/")
  expected =
    truth.athletes.filter(it => it.times.size > 6 and (it.times.size < 10 or was_missed(it, 9)))
  expect heading(tab) == ["35 runners, in the order they were due."]
  expect column(tab, 2).sorted() == expected.map(it => "{it.bib}")
  expect column(tab, 2)[..3] == ["1199", "1173", "2233"]
  expect column(tab, 1)[0] == "≈ 10:48:36" and column(tab, 1) == column(tab, 1).sorted()
  expect column(tab, 4)[..3] == ["35K", "40K", "40K"]
}

test "a row says whether an award waits, opens the card, and goes with a time or a verdict" {
  set_time_limit(120s)
  tab = open_tab("/")
  open_case(tab, 1149)
  tab.click("Withhold")
  expect tab.texts(css(".untimed tr:has(.badge) > :nth-child(2)")).sorted()
    == ["2059", "2214", "2233"]

  for (name, time) in [("Yara Zielinski", "11:38:49"), ("Noor Kovač", "11:40:07.2")] {
    tab.click(css(".untimed button", text: name))
    save_hand_time(tab, time)
  }

  tab.reload()
  expect heading(tab) == ["33 runners, in the order they were due."]
  expect tab.count(css(".untimed .badge")) == 0
  tab.click(css(".untimed button", text: "Bruno Okafor"))
  tab.click("Leave untimed")
  expect heading(tab) == ["32 runners, in the order they were due."]
  expect not column(tab, 2).any(bib => bib == "1173" or bib == "2233" or bib == "2214")
}

test "the list follows the filter" {
  tab = open_tab("/")
  tab.click("15K: 2 missed")
  expect column(tab, 2) == ["1173"]
  expect heading(tab) == ["1 runner, in the order they were due. The filter hides 34 more."]
  tab.click("Start: 1 missed")
  expect tab.is_visible("None of the runners shown needs one.")
}
