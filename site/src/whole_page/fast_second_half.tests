// A fast second half, on the card and the chart, and in the list and the spreadsheet.
import test_tabs { BrowserTab, css, open_tab }
import ../helpers {
  download_spreadsheet, open_case, open_race, open_runner, result_of, save_hand_time,
}

with test_tabs

fn concerns(tab: BrowserTab) -> List<Text> { tab.texts(css(".concern")) }

fn fast_half(first: Str, second: Str) -> Text {
  "Fast second half The first half took {first}, and the second {second}."
}

fn is_red(tab: BrowserTab, bib: Int) -> Bool {
  tab.count(css(".field .flagged[data-bib='{bib}']")) == 1
}

test "a fast second half is listed, drawn in red and given on the card, and takes a verdict" {
  set_time_limit(120s)
  tab = open_race(40)
  expect tab.texts(css(".case[data-bib='2130'] > :is(b, small)"))
    == ["Grace Ibarra", "Fast second half"]
  open_case(tab, 2130)
  expect concerns(tab) == [fast_half("1:50:24", "1:38:27")] and is_red(tab, 2130)
  expect tab.texts(css("#official")) == ["3:28:51"] and result_of(tab, 2130).status == "Flagged"
  tab.click("Let it stand")
  expect result_of(tab, 2130).status == "Stands"
}

test "a second half that's 6:36 quicker is flagged, and one that's 5:25 quicker isn't" {
  set_time_limit(120s)
  tab = open_race(56)
  open_case(tab, 2071)
  expect concerns(tab) == [fast_half("1:39:51", "1:33:15")]

  other = open_race(34)
  expect result_of(other, 4126).status == "Clear" and not is_red(other, 4126)
}

test "a fast second half joins a runner's other concerns, and doesn't move them in the list" {
  set_time_limit(120s)
  tab = open_tab("/")
  expect tab.texts(css(".case .bib")).join(" ")
    == "1061 2017 2193 3215 1149 2087 4055 3182 2256 3068 4012 1033 1173 2281 3260 4070 4088"

  sheet = download_spreadsheet(tab)
  expect sheet.row_of(1061).concerns
    == "Impossible pace over 25K–35K; Fast second half; Not read at 30K"
  expect sheet.row_of(2087).concerns == "Sudden surge over 25K–30K; Fast second half"
  expect sheet.row_of(1149).concerns == "Sudden surge over 35K–40K"
}

test "a hand time can make a second half too fast by one second" {
  set_time_limit(120s)
  tab = open_race(17)
  open_runner(tab, 3009)
  save_hand_time(tab, "12:38:32")
  expect concerns(tab) == [] and result_of(tab, 3009).status == "Hand timed"
  save_hand_time(tab, "12:38:31")
  expect concerns(tab) == [fast_half("2:11:53", "2:05:52 (hand)")]
  expect result_of(tab, 3009).status == "Flagged" and is_red(tab, 3009)
  tab.click("Remove")
  expect concerns(tab) == [] and not is_red(tab, 3009)
}

test "a fast second half is listed after a long stop, and before an early start" {
  set_time_limit(120s)
  tab = open_tab("/")
  open_runner(tab, 1117)
  save_hand_time(tab, "10:56:07")
  expect tab.texts(css(".concern b")) == ["Fast second half", "Not read at 25K, 30K, 35K, 40K"]
  expect concerns(tab)[0] == fast_half("1:30:07", "1:24:06 (hand)")
  tab.click("Back to the list")
  expect tab.texts(css(".case .bib"))[7..10] == ["3182", "1117", "2256"]
}

test "a runner whose first half is only long because the start mat was down isn't listed" {
  set_time_limit(120s)
  tab = open_race(24)
  expect result_of(tab, 3301).status == "Excused" and tab.count(css(".case[data-bib='3301']")) == 0
}
