import ../format
import ./runner { Reading }
import ./samples { gun, steady }

test "every second of the day is read back as the page writes it" {
  for at in 0..24 * 3600 { expect parse(format.exact_clock(at)) == Time(at) }
}

test "any fraction of a second rounds up" {
  (text, rounded) = each(
    ("11:40:07.2", "11:40:08"),
    ("11:40:07.000", "11:40:07"),
    ("11:40:07.0000000000000000000000001", "11:40:08"),
    ("11:59:59.9", "12:00:00"),
    ("23:59:58.5", "23:59:59"),
    (" 11:40:07\u{a0}", "11:40:07"),
  )
  expect parse(text).map(at => format.exact_clock(at)) == rounded
}

test "nothing else is a time of day" {
  text = each(
    "",
    "3:26:50",
    "11:40",
    "11:60:00",
    "11:40:60",
    "24:00:00",
    "23:59:59.1",
    "≈ 11:40:15",
    "11:40:07.",
    "11:40:07.2.1",
    "11:40:07,2",
    "11:40:07:2",
    "11:40:7",
    "+1:40:07",
    "11:-0:07",
    "11:40:07 pm",
    "11:40:07.-2",
    "11:38:49 (hand)",
    "11: 40:07",
  )
  expect parse(text) is none
}

test "a time has to be later than the last crossing, though not than its repeats" {
  var runner = steady(1, missing: [9])
  runner.readings.push(Reading { mat: 8, at: gun + 12_003 })
  expect read(runner, "11:20:00") fails Refusal.not_after(8, gun + 12_000)
  expect read(runner, "11:20:00.1") == gun + 12_001
}

test "it has to be later than the gun, and than a crossing that's out of order" {
  expect read(
    steady(1, delay: -600, missing: [1, 2, 3, 4, 5, 6, 7, 8, 9]),
    "08:00:00",
  ) fails Refusal.not_after_gun(:a)
  var runner = steady(1, missing: [2, 9])
  runner.readings.push(Reading { mat: 2, at: 12 * 3600 })
  expect read(runner, "11:50:00") fails Refusal.not_after(2, 12 * 3600)
}

test "a runner whom the finish mat read can't be given one" {
  expect read(steady(1), "12:00:00") fails Refusal.finish_was_read
}
