import ./rules/awards { podium }
import ./rules/course { seconds_at }
import ./rules/review { Review }
import ./rules/runner { Runner }
import ./rules/samples { shifted, steady, steady_run }

fn first_detail(runner: Runner) -> Text { findings(Review([runner]).entries[0])[0].detail }

test "a surge on any segment from 5K on is flagged by name, and holds up the podium" {
  (segment, name) = each(
    (1, "5K–10K"),
    (2, "10K–15K"),
    (3, "15K–Half"),
    (4, "Half–25K"),
    (5, "25K–30K"),
    (6, "30K–35K"),
    (7, "35K–40K"),
    (8, "40K–Finish"),
  )
  saving = seconds_at(segment, segment + 1, 300) - seconds_at(segment, segment + 1, 210)
  entries = Review([shifted(steady(1), segment + 1, -saving)]).entries
  expect findings(entries[0]) == [
    Finding {
      headline: "Sudden surge over {name}",
      detail: "3:30/km, after averaging 5:00/km until then.",
    },
  ]
  expect podium(entries, Map(), :women).waiting_on == [1]
}

test "a figure that rests on an unread start is given as a bound" {
  expect first_detail(shifted(steady(1, missing: [0]), 7, -650))
    == "2:50/km, after averaging 4:37/km at best until then."
  expect first_detail(steady(1, delay: -590, pace: 250, missing: [0]))
    == "Crossed the start at least 2:20 ahead of the 08:00 gun."
}

test "an early start that only their pace shows is marked as an estimate, flagged or not" {
  lead = "Their pace puts them at the start ≈ 6:40 ahead of the 08:00 gun."
  early = steady(1, delay: -400, missing: [0])
  expect first_detail(early) == "{lead} After it, the mat would have read them."

  field = List.filled_by(5, i => steady(i + 2, delay: i * 20, missing: [0]))
  excused = Review(field + [early]).entries[5]
  expect findings(excused) == []
  expect doubts(excused).map(it => it.detail) == ["{lead} A fast first 5K would look the same."]
}

test "an outcome is the official time, or the reason that there's none" {
  expect outcome(steady_run(1, delay: 90, missing: [4])) == "3:30:58"
  expect outcome(steady_run(1, delay: 90, missing: [0])) == "3:32:28 (gun)"
  expect outcome(steady_run(1, missing: [0, 9])) == "Finish not read"
  expect outcome(steady_run(1, missing: [8, 9])) == "Last seen at 35K"
  expect outcome(Run(Runner { ..steady(1), readings: [] })) == "Never seen"
}
