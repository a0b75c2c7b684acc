import ./rules/awards { podium }
import ./rules/course { Segment, Time, mat_count, seconds_at }
import ./rules/review { Review }
import ./rules/runner { Reading, Runner }
import ./rules/samples { gun, hand_timed, shifted, sped_up, steady, steady_run }
import ./rules/stretch { judge }
import ./sheet

fn first_detail(runner: Runner) -> Text { findings(Review([runner]).entries[0])[0].detail }

test "a surge on any segment from 5K on is flagged by name, and holds up the podium" {
  (segment, name) = each(
    (1, "5K–10K"),
    (2, "10K–15K"),
    (3, "15K–Half"),
    (4, "Half–25K"),
    (5, "25K–30K"),
    (6, "30K–35K"),
    (7, "35K–40K"),
    (8, "40K–Finish"),
  )
  saving = seconds_at(segment, segment + 1, 300) - seconds_at(segment, segment + 1, 210)
  entries = Review([shifted(steady(1), segment + 1, -saving)]).entries
  var expected: List<Finding> = [
    Finding {
      headline: "Sudden surge over {name}",
      detail: "3:30/km, after averaging 5:00/km until then.",
    },
  ]

  // Over a whole 5 km after Half, it saves 7:30.
  if 5 <= segment <= 7 {
    expected.push(Finding {
      headline: "Fast second half",
      detail: "The first half took 1:45:29, and the second 1:37:59.",
    })
  }

  expect findings(entries[0]) == expected
  expect podium(entries, Map(), :women).waiting_on == [1]
}

table Effort | pace: Int {
  even       | 300
  surging    | 200
  impossible | 100
  stopping   | 1300
  resting    | 4000
}

data Spell { segment: Segment, effort: Effort }
type Spells = List<Spell> where it.size <= 3
type Unread = List<Segment> where it.size <= 3

// The run is even but for its spells and its last segment. The mats that begin `unread` missed it.
// It's none if they'd finish after midnight, which no reading or hand time can say.
fn uneven(spells: Spells, closing: Effort, unread: Unread, is_by_hand: Bool) -> Entry? {
  var efforts = List.filled(finish, Effort.even), runner = steady(1)
  for spell in spells { efforts[spell.segment] = spell.effort }
  efforts[finish - 1] = closing
  for segment, effort in efforts {
    lost = seconds_at(segment, segment + 1, effort.pace - 300)
    if Time.of(runner.readings[finish].at + lost) is none { return none }
    runner = shifted(runner, segment + 1, lost)
  }

  times = Map.of([runner.readings[finish].at], at => (1, at))
  runner.readings.retain(it => if it.mat == finish {
    not is_by_hand
  } else {
    not unread.any(mat => mat == it.mat)
  })

  Review([runner]).with_hand_times(times)[0]
}

test "an odd stretch earlier in a run and an odd last stretch never hide each other" (
  spells: Spells,
  closing: Effort,
  unread: Unread,
  is_by_hand: Bool,
) {
  entry = uneven(spells, closing, unread, is_by_hand) else return
  seen = sightings(entry.run.runner)
  var odd = List<OddStretch>()
  for i, to in seen {
    odd += seen[..i].filter_map(from => judge(entry.run, from.mat, to.mat))
  }

  earlier = odd.filter(it => it.to != finish).min_by(it => it.pace)
  last = odd.first_where(it => it.from == seen[seen.size - 2].mat)
  expected = if earlier is none { [odd.min_by(it => it.pace), none] } else { [earlier, last] }

  named = findings(entry).filter(it => it.headline.contains(" over "))
  expect expected.filter_map(found => found.map(it => stretch_name(it.from, it.to)))
    == named.map(it => copy (it.headline.cut_text(" over ").1 else ""))
  for finding in named {
    expect finding.detail.ends_with(" Check the hand time.")
      == (is_by_hand and finding.headline.ends_with("–Finish"))
  }
}

test "a winner who gained time across her second missed mat is excused, but waited for" {
  field =
    List.filled_by(6, i => Runner { ..steady(i, delay: i * 30, missing: [2, 6]), division: :men })
  var readings = List<Reading>(), at = gun + 60
  for mat in 0..mat_count {
    if mat > 0 {
      at += seconds_at(mat - 1, mat, if mat == 7 { 264 } else { 300 })
    }

    if mat != 2 and mat != 6 { readings.push(Reading { mat, at }) }
  }

  found = Review(field + [Runner { ..steady(9), readings }])
  expect found.outages.map(outage => outage.mat) == [2, 6]

  row = sheet.row(found.entries[6], Map())
  expect row.status == "Excused" and row.time == "3:27:57"
  expect doubts(found.entries[6]).map(it => it.headline) == ["Gained time over 25K–35K"]
  expect podium(found.entries, Map(), :women).waiting_on == [9]
}

test "a figure that rests on an unread start is given as a bound" {
  expect first_detail(shifted(steady(1, missing: [0]), 7, -650))
    == "2:50/km, after averaging 4:37/km at best until then."
  expect first_detail(steady(1, delay: -590, pace: 250, missing: [0]))
    == "Crossed the start at least 2:20 ahead of the 08:00 gun."
}

test "an early start that only their pace shows is marked as an estimate, flagged or not" {
  lead = "Their pace puts them at the start ≈ 6:40 ahead of the 08:00 gun."
  early = steady(1, delay: -400, missing: [0])
  expect first_detail(early) == "{lead} After it, the mat would have read them."

  field = List.filled_by(5, i => steady(i + 2, delay: i * 20, missing: [0]))
  excused = Review(field + [early]).entries[5]
  expect findings(excused) == []
  expect doubts(excused).map(it => it.detail) == ["{lead} A fast first 5K would look the same."]
}

test "an outcome is the official time, or the reason that there's none" {
  expect outcome(steady_run(1, delay: 90, missing: [4])) == "3:30:58"
  expect outcome(steady_run(1, delay: 90, missing: [0])) == "3:32:28 (gun)"
  expect outcome(steady_run(1, missing: [0, 9])) == "Finish not read"
  expect outcome(steady_run(1, missing: [8, 9])) == "Last seen at 35K"
  expect outcome(Run(Runner { ..steady(1), readings: [] })) == "Never seen"
}

test "a hand time is marked, and so is the official time that it gives" {
  at = 11 * 3600 + 38 * 60 + 49
  run = Run(hand_timed(steady(1, delay: 90, missing: [9]), at))
  expect outcome(run) == "3:37:19 (hand)" and crossing_time(run.crossings[9]) == "11:38:49 (hand)"
  expect outcome(Run(hand_timed(steady(1, missing: [0, 9]), at))) == "3:38:49 (gun, hand)"
  expect outcome(Run(hand_timed(steady(1), at))) == "3:30:58"
}

test "a fast second half is given after an odd stretch, and before an early start or a miss" {
  entry = Review([shifted(steady(1, delay: -1, missing: [2]), 7, -400)]).entries[0]
  expect findings(entry).map(it => it.headline)
    == ["Sudden surge over 30K–35K", "Fast second half", "Started before wave A", "Not read at 10K"]
}

test "a half is marked if it rests on the gun, an estimate or a hand time" {
  expect first_detail(sped_up(steady(1), 400))
    == "The first half took 1:45:29, and the second 1:38:49."
  expect first_detail(steady(1, delay: 400, missing: [0]))
    == "The first half took 1:52:09 (gun), and the second 1:45:29."
  expect first_detail(sped_up(steady(1, missing: [4]), 600))
    == "The first half took ≈ 1:44:22, and the second ≈ 1:36:36."

  review = Review([sped_up(steady(1, missing: [9]), 400)])
  timed = review.with_hand_times(Map.of([1], bib => (bib, Time(gun + 12_258))))
  expect findings(timed[0])[0].detail
    == "The first half took 1:45:29, and the second 1:38:49 (hand)."
}
