// Puts what the review found about a runner into words.
import ./format
import ./rules/awards { Wait }
import ./rules/course { Mat, finish, half, mat_name, start, stretch_name }
import ./rules/early_start { EarlyStart, estimated_lead }
import ./rules/excuse { Gap }
import ./rules/halves { Halves }
import ./rules/hand_time_input { Refusal }
import ./rules/paste { Problem }
import ./rules/review { Entry }
import ./rules/run { Crossing, Run, sightings }
import ./rules/runner { Runner, Wave, recorded_at }
import ./rules/split { Split }
import ./rules/stretch { OddStretch, blurred_gain }
import ./rules/unofficial

pub data Finding { key headline: Text, detail: Text }

// Why the runner is flagged, with the gravest reason first.
pub fn findings(entry: Entry) -> List<Finding> {
  claim result.is_empty() != entry.is_flagged()

  var found = entry.concerns.stretches.map(stretch => odd_stretch(stretch, entry.run))
  if entry.concerns.fast_second_half is some(halves) {
    found.push(fast_second_half(halves, entry.run))
  }

  if entry.concerns.early_start is some(early) { found.push(started_early(early, entry.run)) }
  if not entry.concerns.unexcused().is_empty() {
    found.push(Finding {
      headline: "Not read at {entry.concerns.unexcused().map(mat_name).join(", ")}",
      detail: "No outage accounts for it. Check that they passed there.",
    })
  }

  found
}

// Without a start reading, a figure that goes back to the start is only a bound.
fn has_start(run: Run) -> Bool { run.crossings[start] is :recorded(_) }

fn after_averaging(average: Int, run: Run) -> Text {
  bound = if has_start(run) { "" } else { " at best" }
  "after averaging {format.pace(average)}/km{bound} until then"
}

fn ahead_of_gun(seconds: Int, wave: Wave) -> Text {
  lead = format.approximate(format.duration(seconds))
  "Their pace puts them at the start {lead} ahead of the {format.clock(wave.gun)} gun."
}

fn started_early(early: EarlyStart, run: Run) -> Finding {
  wave = run.runner.wave
  match early {
    :certain(seconds) => {
      lead = (if has_start(run) { "" } else { "at least " }) + format.duration(seconds)
      Finding {
        headline: "Started before wave {wave.letter}",
        detail: "Crossed the start {lead} ahead of the {format.clock(wave.gun)} gun.",
      }
    }
    :probable(seconds) => Finding {
      headline: "Probably started before wave {wave.letter}",
      detail: "{ahead_of_gun(seconds, wave)} After it, the mat would have read them.",
    }
  }
}

fn odd_stretch(stretch: OddStretch, run: Run) -> Finding {
  name = stretch_name(stretch.from, stretch.to)
  pace = "{format.pace(stretch.pace)}/km"
  advice = if run.crossings[stretch.to] is :by_hand(_) {
    " Check the hand time."
  } else if stretch.oddity == :stall {
    " The chip may have been read late."
  } else {
    ""
  }

  match stretch.oddity {
    :too_fast => Finding {
      headline: "Impossible pace over {name}",
      detail: "{pace} is faster than the marathon record.{advice}",
    }
    :surge(average) => Finding {
      headline: "Sudden surge over {name}",
      detail: "{pace}, {after_averaging(average, run)}.{advice}",
    }
    :stall => Finding {
      headline: "Long stop over {name}",
      detail: "{pace} is slower than a walk.{advice}",
    }
  }
}

fn fast_second_half(halves: Halves, run: Run) -> Finding {
  first = half_time(halves.first, run) + marks(not has_start(run), false)
  second = half_time(halves.second, run) + marks(false, run.is_hand_timed())
  Finding {
    headline: "Fast second half",
    detail: "The first half took {first}, and the second {second}.",
  }
}

// Both halves are estimates if the crossing between them is.
fn half_time(seconds: Int, run: Run) -> Text {
  claim result.starts_with("≈") == (run.crossings[half] is :estimated(_))

  time = format.duration(seconds)
  if run.crossings[half] is :estimated(_) { format.approximate(time) } else { time }
}

// Why a missed reading isn't held against the runner, or none if it is.
pub fn excuse_for(gap: Gap) -> Finding? {
  claim (result is none) == (gap.outage is none)

  outage = try gap.outage
  down = "The mat was down {format.clock(outage.from)}–{format.clock(outage.to)}"
  Finding {
    headline: "Excused at {mat_name(gap.mat)}",
    detail: if gap.is_long_shot() {
      "{down}. They probably didn't pass then, but could have."
    } else {
      "{down}, about when they would have passed."
    },
  }
}

// What the crew may have to rule on, though it's no reason to flag the runner.
pub fn doubts(entry: Entry) -> List<Finding> {
  run = entry.run
  var found = List<Finding>()
  if entry.concerns.early_start is none and estimated_lead(run) is some(seconds) {
    found.push(Finding {
      headline: "May have started early",
      detail: "{ahead_of_gun(seconds, run.runner.wave)} A fast first 5K would look the same.",
    })
  }

  if entry.concerns.stretches.is_empty() and blurred_gain(run) is some(fast) {
    found.push(Finding {
      headline: "Gained time over {stretch_name(fast.from, fast.to)}",
      detail: "{format.pace(fast.pace)}/km, {after_averaging(fast.average, run)}. "
        + "The missed reading could hide a surge.",
    })
  }

  if run.crossings[finish] is :not_reached and run.due_at(finish) is some(due) {
    found.push(Finding {
      headline: "Stopped, or missed from there on",
      detail: "If they carried on, they finished at {format.approximate(format.clock(due.at))}.",
    })
  }

  found
}

// Whether the text gives the time that the chip's own readings, the gun and a hand time settle,
// with its marks. With no finish time, it has to be a reason and not a time.
pub spec fn tells_official_time(text: Str, runner: Runner) -> Bool {
  gun = runner.wave.gun
  match (
    recorded_at(runner.readings, start),
    recorded_at(runner.readings, finish),
    runner.hand_time,
  ) {
    (some(started), some(finished), _) => text.bytes == format.on_stopwatch(finished - started)
    (none, some(finished), _) => text.bytes == format.on_stopwatch(finished - gun) + " (gun)".bytes
    (some(started), none, some(finished)) =>
      text.bytes == format.on_stopwatch(finished - started) + " (hand)".bytes
    (none, none, some(finished)) =>
      text.bytes == format.on_stopwatch(finished - gun) + " (gun, hand)".bytes
    (_, none, none) => text == "Finish not read"
      or text == "Never seen"
      or any mat: Mat { text == "Last seen at {mat_name(mat)}" }
  }
}

table marks(is_from_gun: Bool, is_by_hand: Bool) -> Str {
  false | false => ""
  true  | false => " (gun)"
  false | true  => " (hand)"
  true  | true  => " (gun, hand)"
}

// The official time, or else why there isn't one.
pub fn outcome(run: Run) -> Text {
  claim tells_official_time(result, run.runner)

  if run.official_time() is some(time) {
    return format.duration(time.seconds) + marks(time.is_from_gun, time.is_by_hand)
  }

  if run.crossings[finish] is :estimated(_) { return "Finish not read" }
  last = sightings(run.runner).last() else return "Never seen"
  "Last seen at {mat_name(last.mat)}"
}

// What a runner likely took, if their finish is estimated or they're timed from the gun.
pub fn unofficial_time(run: Run) -> Text? {
  spec is_from_gun = run.official_time() is some(time) and time.is_from_gun
  claim (result is not none) == (is_from_gun or run.crossings[finish] is :estimated(_))
  claim if result is some(text) {
    text.starts_with(if is_from_gun { "≈" } else { "On pace for ≈" })
      and text.ends_with(", which isn't official.")
  }

  if unofficial.to_estimated_finish(run) is some(seconds) {
    return "On pace for {format.approximate(format.duration(seconds))}, which isn't official."
  }

  time = format.approximate(format.duration(try unofficial.from_estimated_start(run)))
  "{time} from their estimated start, which isn't official."
}

pub fn crossing_time(crossing: Crossing) -> Text {
  claim result.starts_with("≈") == (crossing is :estimated(_))
  claim result.ends_with(" (hand)") == (crossing is :by_hand(_))

  match crossing {
    :recorded(at) => format.exact_clock(at)
    :by_hand(at) => "{format.exact_clock(at)} (hand)"
    :estimated(guess) => format.approximate(format.exact_clock(guess.at))
    :not_reached => ""
  }
}

pub fn split_pace(split: Split) -> Text {
  claim result.starts_with("≈") == split.is_estimated

  pace = format.pace(split.pace)
  if split.is_estimated { format.approximate(pace) } else { pace }
}

pub table wait(why: Wait) -> Str {
  :holds_place_in_doubt => "The award waits because they hold a place and are in doubt."
  :could_take_place     => "The award waits because they could take a place."
}

pub fn refusal(why: Refusal) -> Text {
  match why {
    :not_a_time => "Write the time of day as HH:MM:SS, from 00:00:00 to 23:59:59."
    :finish_was_read => "The finish mat read this runner."
    :not_after_gun(wave) => "It must be later than their gun, at {format.exact_clock(wave.gun)}."
    :not_after(mat, at) =>
      "It must be later than their {mat_name(mat)} crossing, at {format.exact_clock(at)}."
  }
}

pub fn problem(found: Problem) -> Text {
  match found {
    :malformed => "Write a bib and a time, with a comma, a tab or spaces between them."
    :unknown_bib(bib) => "Nobody in this race has bib {bib}."
    :refused(why) => refusal(why)
    :second_time(bib) => "An earlier line gives bib {bib} a different time."
  }
}
