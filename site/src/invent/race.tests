import ../rules/awards
import ../rules/halves { halves }
import ../rules/review { Review }
import ../rules/runner { Division }

// Reviews what the mats would have read of these athletes, had they failed just at these times.
fn review_with(field: [Athlete], faults: [Fault]) -> Review {
  var rng = random.new(1)
  Review(read_chips(edit rng, field, faults))
}

test "a number always gives the same race, and another gives another" {
  expect invent(1) == invent(1)
  expect invent(1).runners != invent(2).runners
}

test "no two runners share a bib or a name" {
  runners = invent(1).runners
  expect Set.of(runners.map(runner => runner.bib)).size == 1200
  expect Set.of(runners.map(runner => runner.name)).size == 1200
}

test "estimates that spill into a quiet minute after a fault aren't a second outage" {
  expect Review(invent(174).runners).outages.map(outage => outage.mat) == [3, 7]
}

test "a failed start mat is listed, and not the lull before the next wave" {
  race = invent(each(16, 24, 92))
  found = Review(race.runners).outages.filter(outage => outage.mat == start)
  expect found.size == 1
  expect found[0].spans(race.faults[0].from) and found[0].spans(race.faults[0].to)
}

test "with five mats down in one race, each is found and no honest runner is flagged" {
  var race = invent(15), rng = random.new(each(1..=6))
  race.faults.insert(0, invent_fault(edit rng, race.athletes, start, 90))
  found = Review(read_chips(edit rng, race.athletes, race.faults))

  expect race.faults.size == 5
  for fault in race.faults {
    expect found.outages.any(
      it => it.mat == fault.mat and it.spans(fault.from) and it.spans(fault.to)
    )
  }

  for i, athlete in race.athletes {
    if athlete.story is (:ordinary | :stops) { expect not found.entries[i].is_flagged() }
  }
}

test "the review finds the planted faults and stories, and nothing else" {
  race = invent(each(1..=12))
  found = Review(race.runners)

  expect found.outages.size == race.faults.size
  for i, fault in race.faults {
    outage = found.outages[i]
    expect outage.mat == fault.mat
    passed = race.athletes
      .filter(it => not it.unread_mats.has(fault.mat))
      .filter_map(it => it.times.get(fault.mat).map(at => Int(at)))
    expect passed.filter(at => at < fault.from).max() == outage.from
    expect passed.filter(at => at > fault.to).min() == outage.to

    // A fault at the start can outlast its wave, and then nobody ends the silence until the next.
    if fault.mat != start {
      expect fault.from - 60 <= outage.from and outage.to <= fault.to + 60
    }
  }

  for i, athlete in race.athletes {
    entry = found.entries[i]
    match athlete.story {
      :ordinary | :stops => expect not entry.is_flagged()
      :cuts_course if entry.gaps().size == 1 =>
        expect entry.concerns.stretches.first()?.oddity == :too_fast
      // An outage next to the shortcut averages it with an honest segment, which makes it a surge.
      :cuts_course => expect entry.concerns.stretches.first()?.oddity is some(:too_fast | :surge(_))
      :gets_a_lift => {
        expect entry.concerns.stretches.first() is some(lift)
          and lift.to == lift.from + 1
          and 4 <= lift.from <= 7
        expect entry.concerns.stretches.first() is some(lift)
          and (lift.oddity is :surge(_)) == (lift.pace >= 160)
      }
      :lingers => expect entry.concerns.stretches.first()?.oddity == :stall
      // With no start reading, it only shows if they were at 5K sooner than 800 s after the gun.
      :jumps_wave if entry.gap_at(start) is not none => {
        lead = athlete.wave.gun + 800 - athlete.times[1]
        early = entry.concerns.early_start
        expect if lead > 0 { early == :certain(lead) } else { early is not some(:certain(_)) }
      }
      :jumps_wave =>
        expect entry.concerns.early_start == :certain(athlete.wave.gun - athlete.times[0])
      :has_weak_chip => expect entry.is_flagged() == entry.gaps().any(gap => gap.outage is none)
    }

    if entry.run.official_time() is some(time) and not time.is_from_gun {
      expect time.seconds == athlete.times[finish] - athlete.times[0]
      if entry.gap_at(4) is none {
        expect (entry.concerns.fast_second_half is not none) == (true_gain(athlete) > 360)
      }
    }
  }
}

// How much quicker their second half really was than their first.
fn true_gain(athlete: Athlete) -> Int {
  (athlete.times[4] - athlete.times[start]) - (athlete.times[finish] - athlete.times[4])
}

test "an excused start gives nobody a fast second half that they didn't run" {
  // From the gun, each gained over six minutes. Only the last really did, with a lift.
  (number, bib) = each((24, 3301), (68, 3259), (68, 3319), (1080, 3297), (1040, 2118))
  race = invent(number)
  i = race.athletes.find_where(it => it.bib == bib) else panic("they ran")
  entry = Review(race.runners).entries[i]
  expect entry.gap_at(start)?.outage is not none
  expect halves(entry.run) is some(found) and found.first - found.second > 360
  expect entry.is_flagged() == (bib == 2118)
    and (true_gain(race.athletes[i]) > 360) == (bib == 2118)
}

test "a true winner who loses their chip time is waited for, however they paced the race" {
  honest = invent(each(1..=4)).athletes.filter(it => it.story == :ordinary)
  lost: List<List<Int>> = [[0], [9], [0, 9], [8, 9], [0, 8, 9], [7, 8, 9]]
  var rng = random.new(1)
  for division in Division.all {
    leaders = honest
      .filter(it => it.division == division)
      .sorted_by(it => it.times[finish] - it.times[start])
    for winner in leaders[..3] {
      for unread_mats in lost {
        var runners: List<Runner> = [read_chip(edit rng, Athlete { ..winner, unread_mats }, [])]
        for rival in leaders[..5] {
          if rival.bib != winner.bib { runners.push(read_chip(edit rng, rival, [])) }
        }

        expect awards.podium(Review(runners).entries, Map(), division).waiting_on == [winner.bib]
      }
    }
  }
}

test "a failed finish mat is found, though 40K had missed the same runners" {
  race = invent(895)
  found = Review(race.runners)
  expect found.outages.map(outage => outage.mat) == race.faults.map(fault => fault.mat)
  for i, athlete in race.athletes {
    if athlete.story == :ordinary { expect not found.entries[i].is_flagged() }
  }
}

test "mats that fail one after another for the same runners are all found" {
  race = invent(each(1..=3))
  (first, last) = each((2, 3), (3, 5), (6, 8), (7, 8), (7, 9), (8, 9))

  // Each mat is down for as long as it takes these twenty to cross it.
  group = race.athletes
    .filter(it => it.story == :ordinary and it.wave == :b)
    .sorted_by(it => it.times[last])[150..170]
    .list()
  var faults = List<Fault>()
  for mat in first..=last {
    times = group.map(it => it.times[mat]).sorted()
    faults.push(Fault { mat, from: times[0], to: max(times[19], times[0] + 90) })
  }

  found = review_with(race.athletes, faults)
  for fault in faults {
    expect found.outages.any(
      it => it.mat == fault.mat and it.spans(fault.from) and it.spans(fault.to)
    )
  }

  for i, athlete in race.athletes {
    if athlete.story is (:ordinary | :stops) { expect not found.entries[i].is_flagged() }
  }
}

test "a wave jumper's estimate doesn't make an outage of the lull before their gun" {
  found = Review(invent(44).runners)
  expect found.outages.count(outage => outage.mat == start) == 1
  expect found.entries.any(entry => entry.bib == 3274 and entry.is_flagged())
}

test "whoever crosses in an outage is estimated near the truth, and never flagged for that miss" {
  race = invent(each(1..=3))
  mat = each(0..=9)
  story = each(athletes.Story.jumps_wave, athletes.Story.ordinary)

  // The mat fails around someone from the middle of a wave.
  target = race.athletes.filter(it => it.story == story and it.bib % 1000 > 60).first()
    else panic("every race has them")
  at = target.times[mat]
  fault = Fault { mat, from: at - 60, to: at + if mat == start { 30 } else { 240 } }
  found = review_with(race.athletes, [fault])

  expect found.outages.any(it => it.mat == mat and it.spans(at))
  for i, athlete in race.athletes {
    entry = found.entries[i]
    gap = entry.gap_at(mat) else continue
    if athlete.story is not (:ordinary | :jumps_wave) { continue }
    expect (gap.at - athlete.times[mat]).abs() <= 180
    expect gap.outage is not none and entry.concerns.unexcused() == []
  }
}

test "one stray estimate doesn't make an outage of the lull between two waves" {
  expect Review(invent(100).runners).outages.count(outage => outage.mat == start) == 1
}

test "wherever in a wave the start mat fails, it's blamed for that time and no other" {
  set_time_limit(120s)
  field = invent(each(1..=4)).athletes.filter(it => it.wave is (:c | :d))
  for step in 0..20 {
    from = Wave.c.gun + 5 + step * 10
    found = review_with(field, [Fault { mat: start, from, to: from + 90 }])
    expect found.outages.map(it => it.spans(from) and it.spans(from + 90)) == [true]
  }
}
