import ./course { Mat, seconds_at }
import ./review { Review }
import ./runner { Runner }
import ./samples { shifted, sped_up, steady }

fn podium_with(extra: Runner, verdict: Verdict? = none) -> Podium {
  field = [
    steady(3, pace: 270),
    steady(1, pace: 250),
    steady(4, pace: 280),
    steady(2, pace: 260),
    extra,
  ]
  var verdicts = Map<Int, Verdict>()
  if verdict is some(given) { verdicts[extra.bib] = given }
  podium(Review(field).entries, verdicts, :women)
}

fn Podium.bibs(self) -> List<Int> { @winners.map(winner => winner.bib) }

test "the three fastest in the division win, and a tie shares its place" {
  expect podium_with(Runner { ..steady(9, pace: 200), division: :men }).bibs() == [1, 2, 3]
  tied = podium_with(steady(9, pace: 270)).winners
  expect tied.map(winner => place_among(tied, winner.seconds)) == [1, 2, 3, 3]
  expect podium_with(steady(9, pace: 250)).bibs() == [1, 9, 2]
  expect podium([], Map(), :women).winners.is_empty()
}

test "a flagged winner holds up the podium until there's a verdict" {
  flagged = steady(9, pace: 240, missing: [3])
  expect podium_with(flagged).waiting_on == [9]
  expect podium_with(flagged, verdict: :stands).bibs() == [9, 1, 2]
  expect podium_with(flagged, verdict: :withheld).bibs() == [1, 2, 3]
  expect podium_with(flagged, verdict: each(Verdict.stands, Verdict.withheld)).is_ready()
  expect podium_with(steady(9, pace: 271, missing: [3])).is_ready()
}

test "so does a winner with a fast second half" {
  expect podium_with(sped_up(steady(9, pace: 270), 360)).is_ready()
  fast = sped_up(steady(9, pace: 270), 361)
  expect podium_with(fast).waiting_on == [9] and podium_with(fast, verdict: :stands).is_ready()
}

test "an estimated finish wins nothing, but holds up a podium that it's close to" {
  expect podium_with(steady(9, pace: 200, missing: [9])).bibs() == [1, 2, 3]
  expect podium_with(steady(9, pace: 272, missing: [9])).waiting_on == [9]
  expect podium_with(steady(9, pace: 273, missing: [9])).is_ready()
}

test "a Finish outage that excuses a contender gives them no time, and their podium still waits" {
  // Five others cross an hour after them, and the mat reads either all of those or none.
  (is_down, pace) = (each(false, true), each(200, 272, 273))
  var field = List.filled_by(3, i => steady(i + 1, pace: 250 + i * 10))
  for i in 0..5 {
    field.push(steady(20 + i, delay: i * 20, pace: 360, missing: if is_down { [9] } else { [] }))
  }

  found = Review(field + [steady(9, pace: pace, missing: [9])]).entries
  expect found[8].is_flagged() != is_down and found[8].run.official_time() is none
  expect podium(found, Map(), :women).bibs() == [1, 2, 3]
  expect podium(found, Map(), :women).waiting_on == if pace <= 272 { [9] } else { [] }
}

test "one who vanishes holds up a podium only if they were on pace for it at 30K or later" {
  expect podium_with(steady(9, pace: 272, missing: [7, 8, 9])).waiting_on == [9]
  expect podium_with(steady(9, pace: 273, missing: [7, 8, 9])).is_ready()
  expect podium_with(steady(9, pace: 200, missing: [6, 7, 8, 9])).is_ready()
}

test "a runner who loses a place by being timed from the gun holds up the podium" {
  late = podium_with(steady(9, delay: 400, pace: 265, missing: [0]))
  expect late.bibs() == [1, 2, 3] and late.waiting_on == [9]
}

test "a wait is for a place that's held in doubt, or else for one that could be taken" {
  expect podium_with(steady(9, pace: 270, missing: [3])).wait_for(9) == :holds_place_in_doubt
  expect podium_with(steady(9, pace: 200, missing: [9])).wait_for(9) == :could_take_place

  // From the gun, one ties for third, and the other is a second behind.
  delay = each(211, 212)
  from_gun = steady(9, delay: delay, pace: 265, missing: [0])
  expect podium_with(from_gun).wait_for(9)
    == if delay == 211 { Wait.holds_place_in_doubt } else { Wait.could_take_place }
  expect podium_with(from_gun).wait_for(1) is none
  expect podium_with(from_gun, verdict: :stands).wait_for(9) is none
}

test "a winner timed from the gun holds up the podium, however slow their likely time is" {
  var field = List.filled_by(6, i => steady(i, delay: i * 20, missing: [0]))
  field.push(steady(9, delay: -590, pace: 310, missing: [0]))
  found = Review(field).entries
  expect not found[6].is_flagged()
  expect podium(found, Map(), :women).waiting_on.has(9)
}

test "a winner who's read anywhere from 30K on is waited for, whichever other mats miss them" {
  pattern = each(1..1024)
  missing = List.filled_by(10, mat => Mat(mat)).filter(mat => (pattern >> mat) & 1 == 1)
  if missing.count(mat => mat >= 6) == 4 { return }

  // They really beat the third of the others by 42 seconds.
  expect podium_with(steady(9, delay: 60, pace: 269, missing: missing)).waiting_on == [9]
}

test "a winner who'd be flagged for a surge is still waited for when outages blur it" {
  segment = each(2..=8)
  pace = each(165, 200, 224)
  dead: List<Mat> = each([segment], [segment + 1], [segment, segment + 1])
  if dead.has(finish) { return }

  saving = seconds_at(segment, segment + 1, 300) - seconds_at(segment, segment + 1, pace)
  var field = List.filled_by(6, i => steady(i, delay: i * 30, missing: dead))
  field.push(shifted(steady(9, delay: 60, missing: dead), segment + 1, -saving))
  found = Review(field)
  expect found.outages.size >= dead.size and found.entries.all(it => it.concerns.unexcused() == [])
  expect podium(found.entries, Map(), :women).waiting_on == [9]
}

test "a winner who was missed in an outage is waited for only if they gained two minutes there" {
  saving = each(0, 120, 121)
  var field = List.filled_by(6, i => steady(i, delay: i * 30, missing: [6]))
  field.push(shifted(steady(9, delay: 60, missing: [6]), 7, -saving))
  found = Review(field)
  expect not found.entries.any(entry => entry.is_flagged())
  expect podium(found.entries, Map(), :women).is_ready() == (saving <= 120)
}

test "a gain across any missed mat holds up the podium, whichever other mats were down" {
  (mat, other, saving) = (each(2..=8), each(1..=8), each(0, 150))
  dead: List<Mat> = [mat, other]

  // With 5K down too, there's no average to gain on across 10K.
  if mat == 2 and other == 1 { return }

  var field = List.filled_by(6, i => steady(i, delay: i * 30, missing: dead))
  field.push(shifted(steady(9, delay: 60, missing: dead), mat + 1, -saving))
  found = Review(field)
  expect not found.entries.any(entry => entry.is_flagged())
  expect podium(found.entries, Map(), :women).waiting_on == if saving == 0 { [] } else { [9] }
}

// With four paces to choose from, ties are common.
type ClosePace = Int where 250 <= it <= 253
data Rival { pace: ClosePace, is_man: Bool, is_untimed: Bool, verdict: Verdict? }

test "the winners are the first three in order of time, and anyone level with them" (
  rivals: List<Rival>,
) {
  var runners = List<Runner>(), verdicts = Map<Int, Verdict>(), order = List<(Int, Int)>()
  for bib, rival in rivals {
    runner = steady(bib, pace: rival.pace, missing: if rival.is_untimed { [9] } else { [] })
    runners.push(Runner { ..runner, division: if rival.is_man { :men } else { :women } })
    if rival.verdict is some(given) { verdicts[bib] = given }
    if rival.is_man or rival.is_untimed or rival.verdict == :withheld { continue }
    order.push((rival.pace, bib))
  }

  order.sort()
  cutoff = order.get(2)?.0 else 253
  expect podium(Review(runners).entries, verdicts, :women).bibs()
    == order.filter(it => it.0 <= cutoff).map(it => it.1)
}
