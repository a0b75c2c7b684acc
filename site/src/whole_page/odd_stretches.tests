// Which odd stretches the card, the list and the spreadsheet name.
import test_tabs { BrowserTab, css, open_tab }
import ../helpers { download_spreadsheet, open_case, open_race, open_runner, save_hand_time }

with test_tabs

fn asking_to_check(tab: BrowserTab) -> List<Text> {
  tab.texts(css(".concern", showing: "Check the hand time."))
    .map(it => it.cut_text("Finish").0 + "Finish")
}

test "a surge and an odd last stretch are both named, and the list goes by the surge" {
  set_time_limit(120s)
  surge = "Sudden surge over 25K–30K"
  (stop, too_fast) = ("Long stop over 40K–Finish", "Impossible pace over 40K–Finish")
  tab = open_race(67)
  order = tab.texts(css(".case .bib"))
  for (time, named) in [
    ("13:30:00", "{surge}; {stop}"),
    ("12:02:01", "{surge}; {stop}"),
    ("12:02:00", "{surge}"),
    ("11:20:00", "{surge}; {too_fast}; Fast second half"),
    ("11:28:27", "{surge}; Fast second half"),
  ] {
    open_case(tab, 2209)
    save_hand_time(tab, time)
    expect download_spreadsheet(tab).row_of(2209).concerns == named
    expect tab.texts(css(".concern b")).join("; ") == named
    expect tab.texts(css(".concern b")).filter(it => it.ends_with("Finish")) == asking_to_check(tab)
    tab.click("Back to the list")
    expect tab.texts(css(".case[data-bib='2209'] > small")) == [surge]
    expect tab.texts(css(".case .bib")) == order
  }
}

test "with no earlier odd stretch, only the fastest one to the finish is named" {
  set_time_limit(120s)
  tab = open_tab("/")
  open_runner(tab, 2214)
  save_hand_time(tab, "13:30:00")
  expect download_spreadsheet(tab).row_of(2214).concerns == "Long stop over 35K–Finish"
  expect asking_to_check(tab) == ["Long stop over 35K–Finish"]
}

test "an odd last stretch casts doubt on the reading or the hand time that ends it" {
  set_time_limit(120s)
  tab = open_tab("/")
  open_runner(tab, 3182)
  expect tab.texts(css(".concern")) == [
    "Long stop over 40K–Finish 23:57/km is slower than a walk. The chip may have been read late.",
  ]

  open_runner(tab, 2214)
  save_hand_time(tab, "11:36:00")
  expect tab.texts(css(".concern")) == [
    "Sudden surge over 40K–Finish 2:59/km, after averaging 4:54/km until then. Check the hand time.",
  ]
}
