// Proves, from the runner's side, that nobody is flagged because a mat was down.
import ./concern { concerns }
import ./course { Mat, fastest_human_pace, half, mat_count, seconds_at, start }
import ./halves { is_too_quick }
import ./outage { Outage }
import ./run { Run, could_pass }
import ./stretch { judge }

// `real` is what the mats would have recorded if nothing had failed, and `seen` is what they did.
// Either may have its finish timed by hand.
spec fn is_part_of(seen: Run, real: Run) -> Bool {
  seen.runner.wave == real.runner.wave and every mat in 0..mat_count {
    if seen.crossings[mat].known_time() is some(at) { real.crossings[mat].known_time() == at }
  }
}

spec fn crossed_while_down(outages: [Outage], real: Run, mat: Mat) -> Bool {
  real.crossings[mat].known_time() is some(at)
    and any down in outages { down.mat == mat and down.from <= at <= down.to }
}

// The two agree, except where the runner really crossed a mat while it was down.
spec fn lost_only_to(outages: [Outage], real: Run, seen: Run) -> Bool {
  is_part_of(seen, real) and every mat in 0..mat_count {
    if real.crossings[mat].known_time() is not none and seen.crossings[mat].known_time() is none {
      crossed_while_down(outages, real, mat)
    }
  }
}

// They never beat 2:40/km, though they may have been as slow as they like.
spec fn has_human_pace(run: Run) -> Bool {
  every to in 0..mat_count {
    every from in 0..to {
      if run.crossings[from].known_time() is some(left)
          and run.crossings[to].known_time() is some(arrived) {
        arrived - left >= seconds_at(from, to, fastest_human_pace)
      }
    }
  }
}

// They also started on or after the gun.
spec fn is_possible(run: Run) -> Bool {
  run.crossings[start] is :recorded(started)
    and started >= run.runner.wave.gun
    and has_human_pace(run)
}

// A reading that an outage took is never held against a runner, however slowly they ran, and
// whichever other readings were lost, to outages or to their own chip.
pub proof fn lost_reading_is_excused(real: Run, seen: Run, outages: [Outage], mat: Mat) {
  require is_part_of(seen, real)
  require is_possible(real)
  require crossed_while_down(outages, real, mat)
  claim not concerns(seen, outages).unexcused().has(mat)

  at = real.crossings[mat].known_time() else return
  if seen.crossings[mat] is not :estimated(_) { return }
  prove could_pass(seen.runner, mat, at)
}

// Someone who's flagged for an early start isn't also charged with a start that an outage took,
// however early they set off, and however far out their estimate is.
pub proof fn early_lost_start_is_excused(real: Run, seen: Run, outages: [Outage]) {
  require is_part_of(seen, real)
  require has_human_pace(real)
  require crossed_while_down(outages, real, start)
  claim if concerns(seen, outages).early_start is not none {
    not concerns(seen, outages).unexcused().has(start)
  }
}

// A runner who wouldn't have been flagged isn't flagged now, whether they finished or dropped out,
// however many readings the outages took, and however far out the estimates are.
pub proof fn outages_flag_nobody(real: Run, seen: Run, outages: [Outage]) {
  require lost_only_to(outages, real, seen)
  require not concerns(real, []).is_flagged()
  claim not concerns(seen, outages).is_flagged()

  // Losing readings can't make it seem that they got further than they did.
  prove every mat in 0..mat_count {
    if real.crossings[mat] is :not_reached { seen.crossings[mat] is :not_reached }
  }

  if real.crossings[start] is :recorded(_) { outages_add_no_concern(real, seen, outages) }

  prove every mat in 0..mat_count { not concerns(seen, outages).unexcused().has(mat) }
  prove concerns(seen, outages).unexcused().first() is none
}

// This also covers a runner who made a long stop or surged, whose own chip failed somewhere, or who
// dropped out after 40K. All that can be held against them is what would have been anyway.
pub proof fn outages_add_no_concern(real: Run, seen: Run, outages: [Outage]) {
  require lost_only_to(outages, real, seen)
  require is_possible(real)
  claim if concerns(real, []).stretches.is_empty() { concerns(seen, outages).stretches.is_empty() }

  claim if real.crossings[half] is not :estimated(_)
      and concerns(real, []).fast_second_half is none {
    concerns(seen, outages).fast_second_half is none
  }

  claim concerns(seen, outages).early_start is none
  claim every mat in 0..mat_count {
    if concerns(seen, outages).unexcused().has(mat) { real.crossings[mat].known_time() is none }
  }

  prove every to in 0..mat_count {
    every from in 0..to {
      judge(real, from, to) is not none or judge(seen, from, to) is none
    }
  } by {
    stretch_stays_plausible(real, seen, outages, from, to)
  }

  prove every mat in 0..mat_count {
    if real.crossings[mat].known_time() is not none {
      not concerns(seen, outages).unexcused().has(mat)
    }
  } by {
    if crossed_while_down(outages, real, mat) { lost_reading_is_excused(real, seen, outages, mat) }
  }

  lost_start_is_not_early(real, seen, outages)
  if real.crossings[half] is :recorded(_) { fast_half_was_really_run(real, seen, outages) }
}

// Whatever the outages took, a runner with a fast second half really ran one, going by when they
// crossed the start and Half, and not by the gun or an estimate.
pub proof fn fast_half_was_really_run(real: Run, seen: Run, outages: [Outage]) {
  require lost_only_to(outages, real, seen)
  require is_possible(real)
  require real.crossings[half] is :recorded(_)
  claim if concerns(seen, outages).fast_second_half is not none {
    real.crossings[start] is :recorded(started)
      and real.crossings[half] is :recorded(halfway)
      and is_too_quick(real, started, halfway)
  }

  :recorded(started) = real.crossings[start] else return
  :recorded(halfway) = real.crossings[half] else return
  prove could_pass(seen.runner, start, started) and could_pass(seen.runner, half, halfway)
}

// They really started after the gun and in an outage, so that outage gives them the benefit of the
// doubt.
proof fn lost_start_is_not_early(real: Run, seen: Run, outages: [Outage]) {
  require lost_only_to(outages, real, seen)
  require is_possible(real)
  claim concerns(seen, outages).early_start is none

  start_is_no_earlier(real, seen, outages)
}

// They didn't reach their first reading faster than anyone can, so they started no later than that
// allows.
proof fn start_is_no_earlier(real: Run, seen: Run, outages: [Outage]) {
  require lost_only_to(outages, real, seen)
  require is_possible(real)
  claim if seen.latest_start() is some(latest) {
    real.crossings[start] is :recorded(started) and started <= latest
  }
}

// Any stretch that can still be judged was judged before, against an average that was no better.
proof fn stretch_stays_plausible(real: Run, seen: Run, outages: [Outage], from: Mat, to: Mat) {
  require lost_only_to(outages, real, seen)
  require is_possible(real)
  require from < to
  claim if judge(real, from, to) is none { judge(seen, from, to) is none }

  start_is_no_earlier(real, seen, outages)
}
