import test_tabs { BrowserTab, css, open_tab }
import ./helpers {
  chips, is_showing, open_case, open_in_chromium, open_race, open_runner, save_hand_time,
}
import ./invent/race

with test_tabs

test "every runner has a line, whose part either side of a missed mat is a path of its own" {
  tab = open_tab("/")
  expect tab.count(css(".field g")) == 1200

  // Bib 1033 took 1,409 s to 5K, and was next read 2,708 s later at 15K. Then 6,098 m took 1,801 s.
  measured = tab.attribute(css(".field [data-bib='1033'] .measured"), "d") else ""
  expect measured.starts_with("M0 282L50 282L100 276M300 283L350 295")
  expect tab.attribute(css(".field [data-bib='1033'] .estimated"), "d")
    == "M100 276L150 271L200 271L250 271L300 283"
}

test "a segment is drawn as measured just when both its mats read the chip" {
  set_time_limit(120s)
  number = each(4, 5)
  (tab, runners) = (open_race(number), race.invent(number).runners)
  for segment in 0..9 {
    through = "[d*='L{segment * 100 + 50} ']"
    var measured = 0, estimated = List<Text>()
    for runner in runners {
      read = runner.readings.map(reading => Int(reading.mat))
      if read.has(segment) and read.has(segment + 1) {
        measured += 1
      } else if read.any(mat => mat > segment or mat == 8) {
        estimated.push("[data-bib='{runner.bib}']")
      }
    }

    theirs = ".field :is({estimated.join(", ")})"
    expect tab.count(css(".field .measured{through}")) == measured
    expect tab.count(css(".field .estimated{through}")) == estimated.size
    expect tab.count(css("{theirs} > .estimated{through}")) == estimated.size
  }
}

test "the page fits a phone, a tablet and a laptop, and a runner's card opens in view" {
  set_time_limit(120s)
  width = each(390, 820, 1280)
  tab = open_tab("/")
  tab.resize(width, 800)
  expect not tab.overflows_horizontally(css("html"))
  open_case(tab, 1173)
  card = tab.bounding_box(css("#runner"))
  expect card.x >= 0.0 and card.x + card.width <= F64(width)
  expect card.y >= 0.0 and card.y + card.height <= 800.0
  expect not tab.overflows_horizontally(css("#runner"))
}

test "random clicking and typing breaks nothing" {
  set_time_limit(180s)
  tab = open_tab("/")
  expect not tab.overflows_horizontally(css("html"))
  tab.run_random_steps(40)
  expect not tab.overflows_horizontally(css("html"))
}

test "opening a runner and closing them doesn't move the page" {
  set_time_limit(120s)
  tab = open_tab("/")
  tab.resize(each(390, 1280), 800)
  winner = css(".winner button", text: "Idris Eze")
  tab.hover(winner)
  before = tab.bounding_box(winner)
  tab.click(winner)
  expect tab.bounding_box(winner) == before
  tab.click("Back to the list")
  expect tab.bounding_box(winner) == before
}

test "whichever popup is open, Escape closes it and nothing else" {
  set_time_limit(180s)
  tab = open_in_chromium()
  tab.click("Wave A")
  open_case(tab, 1061)
  expect tab.bounding_box(css("#runner")).width > 0.0

  openers = "[popovertarget], [aria-haspopup]"
  labels = tab.texts(css(openers))
  expect labels.size >= 3
  for label in labels {
    tab.click(css(openers, text: label))
    expect tab.count(css(":popover-open")) > 0
    tab.press("escape")
    expect tab.count(css(":popover-open")) == 0
    expect tab.count(css("#runner")) == 1 and chips(tab) == ["Wave A"]
  }

  tab.press("escape")
  expect tab.count(css("#runner")) == 0 and chips(tab) == ["Wave A"]
}

fn closes_card_then_filter(tab: BrowserTab, shown: Int) {
  expect tab.count(css("#runner")) == 1
  tab.press("escape")
  expect tab.count(css("#runner")) == 0 and is_showing(tab, shown)
  tab.press("escape")
  expect is_showing(tab, 1200)
}

test "Escape closes just the card, after a button on it has disabled itself" {
  set_time_limit(180s)
  (next, previous) = ("Next flagged run", "Previous flagged run")
  tab = open_in_chromium()
  for labels in [[next, next, next].list(), [next, previous], ["Let it stand", "Reopen"]] {
    tab.click("Wave A")
    open_case(tab, 1061)
    for label in labels { tab.click(label) }
    expect tab.is_disabled(labels[labels.size - 1])
    closes_card_then_filter(tab, 240)
  }

  tab.click("Wave B")
  open_runner(tab, 2214)
  save_hand_time(tab, "11:40:08")
  tab.click("Remove")
  closes_card_then_filter(tab, 320)
}

// What there is to back out of, with the next to go last.
fn layers(tab: BrowserTab) -> List<Str> {
  [".filter-chip", "#runner", "dialog, :popover-open"].filter(it => tab.count(css(it)) > 0)
}

fn backs_out_of_one_thing(tab: BrowserTab, is_held: Bool) {
  before = layers(tab)
  tab.key_down("escape")
  if is_held { tab.key_repeat("escape") }
  tab.key_up("escape")
  expect layers(tab) == before[..before.size - 1]
}

// A selector for each button on the open card.
fn card_buttons(tab: BrowserTab) -> List<Text> {
  var found = List<Text>()
  for row in 1..=tab.count(css("#runner > *")) {
    within = "#runner > :nth-child({row}) button"
    for place in 1..=tab.count(css(within)) { found.push("{within}:nth-of-type({place})") }
  }

  expect found.size == tab.count(css("#runner button"))
  found
}

test "one Escape backs out of one thing, whichever button on the card was clicked to its end" {
  set_time_limit(300s)
  tab = open_in_chromium()
  tab.click("Wave B")

  // This time flags her, so that her card has every kind of button.
  open_runner(tab, 2214)
  save_hand_time(tab, "11:36:00")
  tab.click("Let it stand")
  expect tab.count(css("#runner button:disabled")) == 0

  for button in card_buttons(tab) {
    if chips(tab).is_empty() { tab.click("Wave B") }
    tab.click(css("#results tbody button"))
    if tab.is_disabled("Remove") { save_hand_time(tab, "11:36:00") }
    if tab.is_disabled("Reopen") { tab.click("Let it stand") }

    // An arrow takes several clicks to reach the end of the list.
    for _ in 0..if button.contains(":nth-child(1)") { 8 } else { 1 } {
      if tab.count(css("{button}:enabled")) == 1 { tab.click(css(button)) }
    }

    backs_out_of_one_thing(tab, false)
  }
}

test "an Escape that's held down backs out of one thing too" {
  set_time_limit(180s)
  tab = open_in_chromium()
  tab.click("Wave A")
  open_case(tab, 1061)
  for opener in ["How it works", "Set a brush", "Columns"] {
    tab.click(opener)
    expect layers(tab).size == 3
    backs_out_of_one_thing(tab, true)
  }

  for _ in 0..2 { backs_out_of_one_thing(tab, true) }
}
