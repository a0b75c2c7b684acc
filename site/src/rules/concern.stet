// Decides which runs need a second look, and why.
import ./course { Mat, finish, half, mat_count, start }
import ./early_start { EarlyStart }
import ./excuse { Gap, are_gaps_of }
import ./halves { Halves, are_halves_of }
import ./outage { Outage }
import ./run { Run }
import ./stretch { OddStretch, is_last_reading, is_odd }

pub data Concerns {
  stretches: List<OddStretch> = [],
  fast_second_half: Halves? = none,
  early_start: EarlyStart? = none,
  // Every miss. One is a concern only if no outage excuses it.
  gaps: List<Gap> = [],
}

pub fn Concerns.is_flagged(self) -> Bool {
  not @stretches.is_empty()
    or @fast_second_half is not none
    or @early_start is not none
    or @gaps.any(gap => gap.outage is none)
}

// The mats that missed the runner when no outage could be the reason.
pub fn Concerns.unexcused(self) -> List<Mat> {
  claim result.is_empty() != @gaps.any(gap => gap.outage is none)
  claim every mat in 0..mat_count {
    result.has(mat) == any gap in @gaps { gap.mat == mat and gap.outage is none }
  }

  @gaps.filter(gap => gap.outage is none).map(gap => gap.mat)
}

// Orders flagged runs, with the likeliest to have gained time first.
pub fn Concerns.rank(self) -> Int {
  match @stretches.first()?.oddity {
    some(:too_fast) => 0
    some(:surge(_)) => 1
    some(:stall) => 2
    none if @fast_second_half is not none => 3
    none => if @early_start is not none { 4 } else { 5 }
  }
}

pub fn concerns(run: Run, outages: [Outage]) -> Concerns {
  // No outage lets off two readings that are too close or too far apart, a surge, or a start before
  // the gun.
  claim every to in 0..mat_count {
    every from in 0..to {
      if is_odd(run, from, to) { not result.stretches.is_empty() and result.is_flagged() }
    }
  }

  claim if run.crossings[start] is :recorded(at) and at < run.runner.wave.gun {
    result.early_start is some(:certain(lead))
      and lead == run.runner.wave.gun - at
      and result.is_flagged()
  }

  // An odd last stretch doesn't hide an earlier one.
  claim every to in 0..finish {
    every from in 0..to {
      if is_odd(run, from, to) {
        result.stretches.first() is some(first) and first.to < finish
      }
    }
  }

  // Nor does an earlier one hide it.
  claim every from in 0..finish {
    if is_last_reading(run, from) and is_odd(run, from, finish) {
      result.stretches.first()?.to == finish or result.stretches.get(1)?.from == from
    }
  }

  // No other stretch is held against a runner.
  claim result.stretches.size <= 2
  claim if result.stretches.get(1) is some(last) {
    last.to == finish
      and is_last_reading(run, last.from)
      and is_odd(run, last.from, finish)
      and result.stretches[0].to < finish
  }

  claim every odd in result.stretches { odd.from < odd.to and is_odd(run, odd.from, odd.to) }

  // Nobody has a fast second half unless it's over six minutes quicker than their first.
  claim if result.fast_second_half is some(found) {
    are_halves_of(run, found) and found.first - found.second > 360
  }

  // Anyone whose is that quick is flagged for it, unless they're excused at the start or at Half.
  claim if halves.halves(run) is some(found)
      and found.first - found.second > 360
      and (run.crossings[start] is :recorded(_) or result.unexcused().has(start))
      and (run.crossings[half] is :recorded(_) or result.unexcused().has(half)) {
    result.fast_second_half == found and result.is_flagged()
  }

  // The halves have no say in any other concern.
  claim result.stretches == stretch.to_name(run)
    and result.early_start == early_start.judge(run, outages)
    and result.gaps == excuse.gaps(run, outages, result.early_start)

  // Every miss is there, and is excused just when an outage could have taken it.
  claim are_gaps_of(run, outages, result.gaps)

  // A Finish outage excuses an unread finish unless it was over before they could have got there.
  claim if run.crossings[finish] is :estimated(guess) {
    run.crossings[finish - 1] is :recorded(left)
      and result.unexcused().has(finish) == every down in outages {
        down.mat != finish or down.to < min(left + 2195 * 160 / 1000, guess.at)
      }
  }

  early = early_start.judge(run, outages)
  Concerns {
    stretches: stretch.to_name(run),
    fast_second_half: halves.fast_second_half(run, outages),
    early_start: early,
    gaps: excuse.gaps(run, outages, early),
  }
}
