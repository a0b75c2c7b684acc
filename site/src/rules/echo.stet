// Drops the silences that only look like outages because estimates spill over from a real one.
import ./course { start }
import ./estimate { Estimate, usual_error }
import ./outage { Outage }
import ./silence { least_due }

// An echo is dropped only for a silence that stays, so that its runners still have their excuse.
pub fn without_echoes(silences: [Outage], guesses: [Estimate]) -> List<Outage> {
  claim every down in result { silences.has(down) }
  claim every silence in silences {
    result.has(silence) or any down in result { takes_over(down, silence, guesses) }
  }

  sources = silences.filter(it => not echoes_any(it, silences, guesses))
  var kept = List<Outage>()
  for place, silence in silences {
    invariant every done in silences[..place] {
      kept.has(done)
        or (not sources.has(done) and any source in sources { takes_over(source, done, guesses) })
    }

    if sources.has(silence) or not echoes_any(silence, sources, guesses) { kept.push(silence) }
  }

  kept
}

fn echoes_any(silence: Outage, others: [Outage], guesses: [Estimate]) -> Bool {
  claim if result {
    any other in others { takes_over(other, silence, guesses) }
  }

  for other in others {
    if is_echo_of(silence, other, guesses) { return true }
  }

  false
}

// Estimates spill over an outage's edges, and can make a lull beside it look like another. The lull
// has fewer estimates. The long one between two waves may not, so the start goes by fewer a minute.
fn is_echo_of(silence: Outage, other: Outage, guesses: [Estimate]) -> Bool {
  claim if result { takes_over(other, silence, guesses) }

  (own, others) =
    (guesses.count(it => silence.spans(it.at)), guesses.count(it => other.spans(it.at)))
  is_quieter = if silence.mat == start {
    own * (other.to - other.from) < others * (silence.to - silence.from)
  } else {
    own < others
  }

  // A few estimates are always far out, but it would take this many to blame the mat afresh.
  strays = guesses.count(it => silence.spans(it.at) and other.distance(it.at) > usual_error)
  is_quieter
    and strays < least_due
    and guesses.all(it => not silence.spans(it.at) or other.meets(silence.mat, it))
}

// Nothing is lost if `kept` is listed in place of `echo`.
pub spec fn takes_over(kept: Outage, echo: Outage, guesses: [Estimate]) -> Bool {
  is_no_smaller = guesses.count(it => kept.spans(it.at)) >= guesses.count(it => echo.spans(it.at))
  (echo.mat == start or is_no_smaller)
    and guesses.count(guess => is_stray(kept, echo, guess)) < 5
    and every guess in guesses {
      if echo.spans(guess.at) { kept.meets(echo.mat, guess) }
    }
}

// The guess is in the silence, and over two minutes from `down`.
pub spec fn is_stray(down: Outage, silence: Outage, guess: Estimate) -> Bool {
  silence.from < guess.at < silence.to and not (down.from - 120 <= guess.at <= down.to + 120)
}

pub proof fn takes_over_itself(down: Outage, guesses: [Estimate]) {
  claim takes_over(down, down, guesses)
}

pub proof fn takes_over_part(down: Outage, whole: Outage, part: Outage, guesses: [Estimate]) {
  claim if takes_over(down, whole, guesses)
      and part.mat == whole.mat
      and whole.from <= part.from
      and part.to <= whole.to {
    takes_over(down, part, guesses)
  }
}
