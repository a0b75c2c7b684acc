// One Escape backs out of one thing: a popup, a drag, the card, and then the filter.
import test_tabs { BrowserTab, css, open_tab }
import ../helpers {
  begin_brush, brush, chips, is_showing, open_case, open_in_chromium, open_runner, point_at_pace,
  save_hand_time,
}

with test_tabs

test "Escape closes the guide, and leaves the filter alone" {
  tab = open_tab("/")
  tab.click("Wave A")
  tab.click("How it works")
  expect tab.is_visible("An hour until the awards")
  tab.press("escape")
  expect not tab.is_visible("An hour until the awards") and is_showing(tab, 240)
}

test "Escape closes the table's menu, and leaves the filter alone" {
  set_time_limit(120s)
  tab = open_in_chromium()
  tab.click("Wave A")
  tab.click("Columns")
  expect tab.count(css(":popover-open")) == 1
  tab.press("escape")
  expect tab.count(css(":popover-open")) == 0
  expect is_showing(tab, 240)
}

test "Escape closes the brush form, and one that's left half filled changes nothing" {
  set_time_limit(120s)
  tab = open_in_chromium()
  tab.click("Wave A")
  tab.click("Set a brush")
  tab.type("Fastest", "160")
  tab.press("escape")
  expect chips(tab) == ["Wave A"] and not tab.is_visible("Brush")
}

test "whichever popup is open, Escape closes it and nothing else" {
  set_time_limit(180s)
  tab = open_in_chromium()
  tab.click("Wave A")
  open_case(tab, 1061)
  expect tab.bounding_box(css("#runner")).width > 0.0

  openers = "[popovertarget], [aria-haspopup]"
  labels = tab.texts(css(openers))
  expect labels.size >= 3
  for label in labels {
    tab.click(css(openers, text: label))
    expect tab.count(css(":popover-open")) > 0
    tab.press("escape")
    expect tab.count(css(":popover-open")) == 0
    expect tab.count(css("#runner")) == 1 and chips(tab) == ["Wave A"]
  }

  tab.press("escape")
  expect tab.count(css("#runner")) == 0 and chips(tab) == ["Wave A"]
}

test "Escape calls off a drag and puts back the brush that was there" {
  tab = open_tab("/")
  brush(tab, 0, 240, 270)
  begin_brush(tab, 0, 400, 460)
  expect chips(tab) == ["Start–5K at 6:40 to 7:40"]
  tab.press("escape")
  point_at_pace(tab, 0, 500)
  tab.pointer_up()
  expect chips(tab) == ["Start–5K at 4:00 to 4:30"]
  tab.press("escape")
  expect is_showing(tab, 1200)
}

test "Escape closes the card before the filter" {
  tab = open_tab("/")
  tab.click("Bib 2017 missed at Half")
  tab.click("Next flagged run")
  tab.click("Bib 4088 missed at Half")
  expect tab.is_focused(css("#runner"))
  tab.press("escape")
  expect tab.count(css(".case")) == 3
  tab.press("escape")
  expect is_showing(tab, 1200)
}

fn closes_card_then_filter(tab: BrowserTab, shown: Int) {
  expect tab.count(css("#runner")) == 1
  tab.press("escape")
  expect tab.count(css("#runner")) == 0 and is_showing(tab, shown)
  tab.press("escape")
  expect is_showing(tab, 1200)
}

test "Escape closes just the card, after a button on it has disabled itself" {
  set_time_limit(180s)
  (next, previous) = ("Next flagged run", "Previous flagged run")
  tab = open_in_chromium()
  for labels in [[next, next, next].list(), [next, previous], ["Let it stand", "Reopen"]] {
    tab.click("Wave A")
    open_case(tab, 1061)
    for label in labels { tab.click(label) }
    expect tab.is_disabled(labels[labels.size - 1])
    closes_card_then_filter(tab, 240)
  }

  tab.click("Wave B")
  open_runner(tab, 2214)
  save_hand_time(tab, "11:40:08")
  tab.click("Remove")
  closes_card_then_filter(tab, 320)
}

// What there is to back out of, with the next to go last.
fn layers(tab: BrowserTab) -> List<Str> {
  [".filter-chip", "#runner", "dialog, :popover-open"].filter(it => tab.count(css(it)) > 0)
}

fn backs_out_of_one_thing(tab: BrowserTab, is_held: Bool) {
  before = layers(tab)
  tab.key_down("escape")
  if is_held { tab.key_repeat("escape") }
  tab.key_up("escape")
  expect layers(tab) == before[..before.size - 1]
}

// A selector for each button on the open card.
fn card_buttons(tab: BrowserTab) -> List<Text> {
  var found = List<Text>()
  for row in 1..=tab.count(css("#runner > *")) {
    within = "#runner > :nth-child({row}) button"
    for place in 1..=tab.count(css(within)) { found.push("{within}:nth-of-type({place})") }
  }

  expect found.size == tab.count(css("#runner button"))
  found
}

test "one Escape backs out of one thing, whichever button on the card was clicked to its end" {
  set_time_limit(300s)
  tab = open_in_chromium()
  tab.click("Wave B")

  // This time flags her, so that her card has every kind of button.
  open_runner(tab, 2214)
  save_hand_time(tab, "11:36:00")
  tab.click("Let it stand")
  expect tab.count(css("#runner button:disabled")) == 0

  for button in card_buttons(tab) {
    if chips(tab).is_empty() { tab.click("Wave B") }
    tab.click(css("#results tbody button"))
    if tab.is_disabled("Remove") { save_hand_time(tab, "11:36:00") }
    if tab.is_disabled("Reopen") { tab.click("Let it stand") }

    // An arrow takes several clicks to reach the end of the list.
    for _ in 0..if button.contains(":nth-child(1)") { 8 } else { 1 } {
      if tab.count(css("{button}:enabled")) == 1 { tab.click(css(button)) }
    }

    backs_out_of_one_thing(tab, false)
  }
}

test "an Escape that's held down backs out of one thing too" {
  set_time_limit(180s)
  tab = open_in_chromium()
  tab.click("Wave A")
  open_case(tab, 1061)
  for opener in ["How it works", "Set a brush", "Columns"] {
    tab.click(opener)
    expect layers(tab).size == 3
    backs_out_of_one_thing(tab, true)
  }

  for _ in 0..2 { backs_out_of_one_thing(tab, true) }
}

test "in a text field, Escape is left to the field" {
  set_time_limit(120s)
  tab = open_in_chromium()
  tab.click("Wave B")
  open_runner(tab, 2214)
  tab.type("Hand time", "11:4")
  tab.press("escape")
  expect tab.count(css("#runner")) == 1 and tab.value("Hand time") == "11:4"
  expect is_showing(tab, 320)
}
