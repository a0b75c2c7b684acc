type Few = Int where 0 <= it <= 1
type Step = time(race: Few, bib: Few, at: Few?) | rule(race: Few, bib: Few, verdict: Verdict)

// The model has no ids, and simply takes a verdict away when the time changes.
test "a change of time reopens just that run, unless it's withheld" (steps: List<Step>) {
  var changes = List<Change>(), given = Map<(Int, Int), (Verdict, Text?)>()
  var times = Map<(Int, Int), Time?>(), verdicts = Map<(Int, Int), Verdict?>()
  for i, step in steps {
    match step {
      :time(race, bib, choice) => {
        at = choice.map(it => Time(40_000 + it))
        enter(edit changes, Change { race, bib, at, id: "{i}" })
        if (times.get((race, bib)) else none) != at
            and (verdicts.get((race, bib)) else none) == :stands {
          verdicts[(race, bib)] = none
        }

        times[(race, bib)] = at
      }
      :rule(race, bib, verdict) => {
        given[(race, bib)] = (verdict, latest(changes, race, bib)?.id)
        verdicts[(race, bib)] = verdict
      }
    }

    for (race, bib), at in times { expect in_race(changes, race).get(bib) == at }
    for (race, bib), (verdict, id) in given {
      expect is_in_force(verdict, id, latest(changes, race, bib))
        == ((verdicts.get((race, bib)) else none) == verdict)
    }
  }

  expect changes.size <= 4
}
