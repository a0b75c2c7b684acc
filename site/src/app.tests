import test_tabs { css, open_tab }
import ./helpers { open_case, open_race }
import ./invent/race

with test_tabs

test "every runner has a line, whose part either side of a missed mat is a path of its own" {
  tab = open_tab("/")
  expect tab.count(css(".field g")) == 1200

  // Bib 1033 took 1,409 s to 5K, and was next read 2,708 s later at 15K. Then 6,098 m took 1,801 s.
  measured = tab.attribute(css(".field [data-bib='1033'] .measured"), "d") else ""
  expect measured.starts_with("M0 282L50 282L100 276M300 283L350 295")
  expect tab.attribute(css(".field [data-bib='1033'] .estimated"), "d")
    == "M100 276L150 271L200 271L250 271L300 283"
}

test "a segment is drawn as measured just when both its mats read the chip" {
  set_time_limit(120s)
  number = each(4, 5)
  (tab, runners) = (open_race(number), race.invent(number).runners)
  for segment in 0..9 {
    through = "[d*='L{segment * 100 + 50} ']"
    var measured = 0, estimated = List<Text>()
    for runner in runners {
      read = runner.readings.map(reading => Int(reading.mat))
      if read.has(segment) and read.has(segment + 1) {
        measured += 1
      } else if read.any(mat => mat > segment or mat == 8) {
        estimated.push("[data-bib='{runner.bib}']")
      }
    }

    theirs = ".field :is({estimated.join(", ")})"
    expect tab.count(css(".field .measured{through}")) == measured
    expect tab.count(css(".field .estimated{through}")) == estimated.size
    expect tab.count(css("{theirs} > .estimated{through}")) == estimated.size
  }
}

test "the page fits a phone, a tablet and a laptop, and a runner's card opens in view" {
  set_time_limit(120s)
  width = each(390, 820, 1280)
  tab = open_tab("/")
  tab.resize(width, 800)
  expect not tab.overflows_horizontally(css("html"))
  open_case(tab, 1173)
  card = tab.bounding_box(css("#runner"))
  expect card.x >= 0.0 and card.x + card.width <= F64(width)
  expect card.y >= 0.0 and card.y + card.height <= 800.0
  expect not tab.overflows_horizontally(css("#runner"))
}

test "random clicking and typing breaks nothing" {
  set_time_limit(180s)
  tab = open_tab("/")
  expect not tab.overflows_horizontally(css("html"))
  tab.run_random_steps(40)
  expect not tab.overflows_horizontally(css("html"))
}

test "opening a runner and closing them doesn't move the page" {
  set_time_limit(120s)
  tab = open_tab("/")
  tab.resize(each(390, 1280), 800)
  winner = css(".winner button", text: "Idris Eze")
  tab.hover(winner)
  before = tab.bounding_box(winner)
  tab.click(winner)
  expect tab.bounding_box(winner) == before
  tab.click("Back to the list")
  expect tab.bounding_box(winner) == before
}
