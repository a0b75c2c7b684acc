// One runner's race: a crossing for each mat, and an official time.
import ./course { Mat, Time, fastest_human_pace, finish, mat_count, seconds_at, start }
import ./estimate { Estimate, Sighting }
import ./runner { Runner, recorded_at }

// An estimate and a hand time are cases of their own, so no code can take one for a reading by
// accident.
pub type Crossing = recorded(Time) | by_hand(Time) | estimated(Estimate) | not_reached

pub fn Crossing.recorded_time(self) -> Time? {
  if self is :recorded(at) { at } else { none }
}

// The time that a run is judged by, whether a mat recorded it or the crew entered it.
pub fn Crossing.known_time(self) -> Time? {
  match self {
    :recorded(at) | :by_hand(at) => at
    else => none
  }
}

pub fn Crossing.estimate(self) -> Estimate? {
  if self is :estimated(guess) { guess } else { none }
}

// The time for a chart to draw, whether it's known or estimated.
pub fn Crossing.best_time(self) -> Int? {
  match self {
    :recorded(at) | :by_hand(at) => at
    :estimated(guess) => guess.at
    :not_reached => none
  }
}

// Someone last read at this mat, 30K, or at 35K has probably stopped, but may only have been missed
// from there on.
const first_late_mat: Mat = 6

// A runner whose start wasn't read is timed from their wave's gun.
pub data OfficialTime { seconds: Int, is_from_gun: Bool, is_by_hand: Bool = false }

pub type Run { pub readonly runner: Runner, pub readonly crossings: List<Crossing> }
  claim @crossings.size == mat_count
  // A crossing passes for recorded exactly when the chip was read there, and then has that time.
  claim every mat in 0..mat_count {
    @crossings[mat].recorded_time() == recorded_at(@runner.readings, mat)
  }
  // The only other time that's known is a hand time, at a finish that wasn't read.
  claim every mat in 0..mat_count { @crossings[mat].known_time() == @runner.known_at(mat) }
  claim every mat in 0..mat_count { has_fair_bounds(@runner, mat, @crossings[mat]) }
  claim has_soonest_finish(@runner, @crossings[finish])
  // Every other mat that the runner got to has an estimate, and none beyond that does.
  claim every mat in 0..mat_count {
    (@crossings[mat] is not :not_reached) == got_to(@runner, mat)
  }

// Whether the runner is known to have crossed this mat or a later one. Anyone read at 40K is taken
// to have finished.
pub spec fn got_to(runner: Runner, mat: Mat) -> Bool {
  any other in 0..mat_count {
    other >= min(mat, finish - 1) and runner.known_at(other) is not none
  }
}

// Whether the gun and their known crossings allow the runner to have passed `mat` at this time.
pub spec fn could_pass(runner: Runner, mat: Mat, at: Time) -> Bool {
  at >= runner.wave.gun + seconds_at(start, mat, fastest_human_pace)
    and every other in 0..mat_count {
      if runner.known_at(other) is some(seen) {
        estimate.is_in_reach(Sighting { mat: other, at: seen }, mat, at)
      }
    }
}

pub spec fn has_fair_bounds(runner: Runner, mat: Mat, crossing: Crossing) -> Bool {
  :estimated(guess) = crossing else return true
  every at: Time {
    if could_pass(runner, mat, at) { estimate.is_in_bounds(guess, mat, at) }
  }
}

// An estimated finish may have been as soon as 2:40/km from 40K allows, and no sooner, unless the
// estimate itself is.
pub spec fn has_soonest_finish(runner: Runner, crossing: Crossing) -> Bool {
  :estimated(guess) = crossing else return true
  recorded_at(runner.readings, finish - 1) is some(left)
    and guess.earliest == min(left + seconds_at(finish - 1, finish, fastest_human_pace), guess.at)
}

pub fn Run.new(take runner: Runner) -> Run {
  claim result.runner == runner

  seen = sightings(runner)
  var crossings = List<Crossing>()
  for mat in 0..mat_count { crossings.push(crossing(runner, seen, mat)) }
  Run { runner, crossings }
}

// The runner's known crossings, in course order.
pub fn sightings(runner: Runner) -> List<Sighting> {
  claim every seen in result { runner.known_at(seen.mat) == seen.at }
  claim has_every_crossing(runner, result)

  var seen = List<Sighting>()
  for mat in 0..mat_count {
    if runner.known_at(mat) is some(at) { seen.push(Sighting { mat, at }) }
  }

  seen
}

spec fn has_every_crossing(runner: Runner, seen: [Sighting]) -> Bool {
  is_in_order = every j in 0..seen.size {
    every i in 0..j { seen[i].mat < seen[j].mat }
  }

  is_in_order and every mat in 0..mat_count {
    if runner.known_at(mat) is some(at) { seen.has(Sighting { mat, at }) }
  }
}

fn crossing(runner: Runner, seen: [Sighting], mat: Mat) -> Crossing {
  proved require every other in seen { runner.known_at(other.mat) == other.at }
  proved require has_every_crossing(runner, seen)
  claim result.recorded_time() == recorded_at(runner.readings, mat)
  claim result.known_time() == runner.known_at(mat)
  claim has_fair_bounds(runner, mat, result)
  claim if mat == finish { has_soonest_finish(runner, result) }
  claim (result is not :not_reached) == got_to(runner, mat)

  if recorded_at(runner.readings, mat) is some(at) { return :recorded(at) }
  if runner.known_at(mat) is some(at) { return :by_hand(at) }
  guess = estimate.estimate(seen, runner.wave.gun, mat) else return :not_reached
  :estimated(guess)
}

pub fn Run.official_time(self) -> OfficialTime? {
  // The chip's own readings, the gun and a hand time settle it, so no estimate can.
  spec started = recorded_at(@runner.readings, start)
  claim match @runner.known_at(finish) {
    none => result is none
    some(finished) => result is some(time)
      and time.seconds == finished - (started else @runner.wave.gun)
      and time.is_from_gun == (started is none)
      and time.is_by_hand == (recorded_at(@runner.readings, finish) is none)
  }

  finish_time = try @crossings[finish].known_time()
  is_by_hand = @is_hand_timed()
  match @crossings[start] {
    :recorded(at) => OfficialTime { seconds: finish_time - at, is_from_gun: false, is_by_hand }
    else => OfficialTime { seconds: finish_time - @runner.wave.gun, is_from_gun: true, is_by_hand }
  }
}

pub fn Run.is_hand_timed(self) -> Bool { @crossings[finish] is :by_hand(_) }

// The start reading, or without one, the last moment at which the runner could have set off and
// still reached their first known crossing. It gives them all the benefit of the doubt, and is
// never official.
pub fn Run.latest_start(self) -> Int? {
  claim if @crossings[start] is :recorded(at) { result == some(Int(at)) }
  claim (result is none) == every mat in 0..mat_count { @crossings[mat].known_time() is none }
  claim if result is some(latest) {
    any mat in 0..mat_count {
      @crossings[mat].known_time() is some(at)
        and at - latest == seconds_at(start, mat, fastest_human_pace)
        and every earlier in 0..mat { @crossings[earlier].known_time() is none }
    }
  }

  for mat in 0..mat_count {
    if @crossings[mat].known_time() is some(at) {
      return at - seconds_at(start, mat, fastest_human_pace)
    }
  }

  none
}

// When the runner should have passed a mat that didn't read them. That's their estimate, or if they
// vanished late in the race, when they'd have come by had they carried on.
pub fn Run.due_at(self, mat: Mat) -> Estimate? {
  claim match @crossings[mat] {
    :recorded(_) | :by_hand(_) => result is none
    :estimated(guess) => result == guess
    :not_reached => (result is not none) == was_seen_from_30k(@runner)
  }

  if @crossings[mat] is not :not_reached { return @crossings[mat].estimate() }
  seen = sightings(@runner)
  last = try seen.last_where(it => it.mat >= first_late_mat)
  estimate.beyond(last, seen, @runner.wave.gun, mat)
}

pub spec fn was_seen_from_30k(runner: Runner) -> Bool {
  any mat in 6..mat_count { runner.known_at(mat) is not none }
}
