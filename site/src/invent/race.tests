import ../rules/review { Review }

test "a number always gives the same race, and another gives another" {
  expect invent(1) == invent(1)
  expect invent(1).runners != invent(2).runners
}

test "no two runners share a bib or a name" {
  runners = invent(1).runners
  expect Set.of(runners.map(runner => runner.bib)).size == 1200
  expect Set.of(runners.map(runner => runner.name)).size == 1200
}

test "estimates that spill into a quiet minute after a fault aren't a second outage" {
  expect Review(invent(174).runners).outages.map(outage => outage.mat) == [3, 7]
}

test "the review finds the planted faults and stories, and nothing else" {
  race = invent(each(1..=12))
  found = Review(race.runners)

  expect found.outages.size == race.faults.size
  for i, fault in race.faults {
    outage = found.outages[i]
    expect outage.mat == fault.mat
    expect fault.from - 60 <= outage.from < fault.from and fault.to < outage.to <= fault.to + 60
  }

  for i, athlete in race.athletes {
    entry = found.entries[i]
    match athlete.story {
      :ordinary | :stops => expect not entry.is_flagged()
      :cuts_course if entry.gaps.size == 1 => expect entry.concerns.stretch?.oddity == :too_fast
      // An outage next to the shortcut averages it with an honest segment, which makes it a surge.
      :cuts_course => expect entry.concerns.stretch?.oddity is some(:too_fast | :surge(_))
      :gets_a_lift => {
        expect entry.concerns.stretch is some(lift)
          and lift.to == lift.from + 1
          and 4 <= lift.from <= 7
        expect entry.concerns.stretch is some(lift)
          and (lift.oddity is :surge(_)) == (lift.pace >= 160)
      }
      :lingers => expect entry.concerns.stretch?.oddity == :stall
      :jumps_wave => expect entry.concerns.seconds_early == athlete.wave.gun - athlete.times[0]
      :has_weak_chip => expect entry.is_flagged() == entry.gaps.any(gap => gap.outage is none)
    }

    if entry.run.official_time() is some(time) and not time.is_from_gun {
      expect time.seconds == athlete.times[finish] - athlete.times[0]
    }
  }
}
