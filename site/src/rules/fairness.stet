// Proves, from the runner's side, that nobody is flagged because a mat was down.
import ./concern { concerns }
import ./course { Mat, mat_count }
import ./outage { Outage }
import ./run { Run, could_pass }
import ./stretch

// `real` is what perfect mats would have recorded, and `seen` is what these did. They agree, except
// where the runner really crossed a mat while it was down.
spec fn lost_only_to(outages: [Outage], real: Run, seen: Run) -> Bool {
  seen.runner.wave == real.runner.wave and every mat in 0..mat_count {
    real.crossings[mat] is :recorded(at) and match seen.crossings[mat] {
      :recorded(read_at) => read_at == at
      else => any down in outages { down.mat == mat and down.from <= at <= down.to }
    }
  }
}

// A finisher who wouldn't have been flagged isn't flagged now, however many readings the outages
// took, and however far out the estimates are.
pub proof fn outages_flag_nobody(real: Run, seen: Run, outages: [Outage]) {
  require lost_only_to(outages, real, seen)
  require not concerns(real, []).is_flagged()
  claim not concerns(seen, outages).is_flagged()

  // Any stretch that can still be judged was judged before, so only the misses need an argument.
  prove every mat in 0..mat_count { is_explained(seen, mat, outages) } by {
    loss_is_explained(real, seen, outages, mat)
  }

  prove concerns(seen, outages).unexplained.is_empty()
}

spec fn is_explained(run: Run, mat: Mat, outages: [Outage]) -> Bool {
  :estimated(guess) = run.crossings[mat] else return true
  any down in outages { down.explains(mat, guess) }
}

// The real crossing is within the estimate's bounds and within an outage, so the two overlap.
proof fn loss_is_explained(real: Run, seen: Run, outages: [Outage], mat: Mat) {
  require lost_only_to(outages, real, seen)
  require every to in 0..mat_count {
    every from in 0..to { stretch.judge(real, from, to) is none }
  }

  require real.crossings[0] is :recorded(started) and started >= real.runner.wave.gun
  claim is_explained(seen, mat, outages)

  :recorded(at) = real.crossings[mat] else return
  if seen.crossings[mat] is not :estimated(_) { return }
  prove could_pass(seen.runner, mat, at)
}
