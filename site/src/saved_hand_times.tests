import test_tabs { BrowserTab, css, open_tab }
import ./helpers { ShownResult, open_runner, result_of, save_hand_time }

with test_tabs

fn saved_text(tab: BrowserTab, key: Str) -> Text { tab.stored(:unsent, key) else "[]" }

test "whichever saves a crash takes, a run stands only with the time that it stood with" {
  set_time_limit(180s)
  tab = open_tab("/")
  open_runner(tab, 2214)

  // Each time is let stand in turn, and the last is the first one over again.
  var timings = List<Text>(), rulings = List<Text>()
  for time in ["11:36:00", "11:36:01", "11:36:00"] {
    save_hand_time(tab, time)
    tab.click("Let it stand")
    timings.push(saved_text(tab, "timings"))
    rulings.push(saved_text(tab, "rulings"))
  }

  for i, timing in timings {
    for j, ruling in rulings {
      tab.store(:unsent, "timings", timing)
      tab.store(:unsent, "rulings", ruling)
      expect result_of(tab, 2214).status == if i == j { "Stands" } else { "Flagged" }
    }
  }
}

test "a verdict that an earlier version saved doesn't cover a hand time, or come back after one" {
  set_time_limit(120s)
  tab = open_tab("/")
  tab.store(:unsent, "rulings", `[{"race":1,"bib":2214,"verdict":"stands"}]`)
  expect result_of(tab, 2214).status == "Left untimed"
  open_runner(tab, 2214)
  save_hand_time(tab, "11:36:00")
  expect result_of(tab, 2214).status == "Flagged"
  tab.click("Remove")
  tab.reload()
  expect result_of(tab, 2214).status == "Excused"
}

test "hand times from two tabs are both kept, and one tab's change reopens the other's verdict" {
  set_time_limit(120s)
  (first, second) = (open_tab("/"), open_tab("/"))
  open_runner(first, 2214)
  open_runner(second, 2233)
  save_hand_time(first, "11:36:00")
  save_hand_time(second, "11:38:49")
  first.click("Let it stand")
  open_runner(second, 2214)
  expect result_of(second, 2214)
    == ShownResult { time: "3:22:42 (hand)", missed: "Finish", status: "Stands" }
  save_hand_time(second, "11:36:01")
  expect result_of(first, 2214)
    == ShownResult { time: "3:22:43 (hand)", missed: "Finish", status: "Flagged" }
  expect result_of(first, 2233)
    == ShownResult { time: "3:25:19 (hand)", missed: "Finish", status: "Hand timed" }
}

test "the crew is told if the browser can't save a time" {
  tab = open_tab("/")
  open_runner(tab, 2214)
  tab.set_storage_full(true)
  save_hand_time(tab, "11:36:00")
  expect tab.has_text(css("[role=alert]"), "Your changes couldn't be saved on this device.")
}

test "a hand time and the verdict on it are read back as browsers have already saved them" {
  tab = open_tab("/")
  tab.store(:unsent, "timings", `[{"race":1,"bib":2214,"at":41760,"id":"first"}]`)
  tab.store(:unsent, "rulings", `[{"race":1,"bib":2214,"verdict":"stands","timing":"first"}]`)
  tab.reload()
  expect result_of(tab, 2214)
    == ShownResult { time: "3:22:42 (hand)", missed: "Finish", status: "Stands" }
}
