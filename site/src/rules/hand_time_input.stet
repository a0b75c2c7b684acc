// Reads a finish time that the crew has typed, and decides whether a runner can be given it.
import unicode
import ./course { Mat, Time, finish, mat_count }
import ./runner { Runner, Wave, recorded_at }

pub type Refusal =
  | not_a_time
  | finish_was_read
  | not_after_gun(Wave)
  | not_after(mat: Mat, at: Time)

// The finish mat didn't read them, and the time is later than their gun and every recorded
// crossing.
pub spec fn can_be_given(runner: Runner, at: Time) -> Bool {
  recorded_at(runner.readings, finish) is none
    and at > runner.wave.gun
    and every mat in 0..mat_count {
      if recorded_at(runner.readings, mat) is some(crossed) { at > crossed }
    }
}

pub fn is_allowed_for(runner: Runner) -> Bool { recorded_at(runner.readings, finish) is none }

pub fn refusal(runner: Runner, at: Time) -> Refusal? {
  claim (result is none) == can_be_given(runner, at)

  if not is_allowed_for(runner) { return :finish_was_read }
  if at <= runner.wave.gun { return :not_after_gun(runner.wave) }
  for mat in reverse 0..mat_count {
    if recorded_at(runner.readings, mat) is some(crossed) and at <= crossed {
      return :not_after(mat, crossed)
    }
  }

  none
}

pub fn read(runner: Runner, text: Str) -> Time {
  claim succeeds == (parse(text) is some(at) and can_be_given(runner, at))
  claim if succeeds { parse(text) == result }

  at = parse(text) else fail Refusal.not_a_time
  if refusal(runner, at) is some(why) { fail why }
  at
}

// Reads a time of day such as 11:38:49 or 11:40:07.2, and rounds it up to a whole second.
pub fn parse(text: Str) -> Time? {
  (clock, fraction) = unicode.trim(text).cut('.')
  [hours, minutes, seconds] = clock.split(':').list() else return none
  whole = (try part(hours, 24)) * 3600 + (try part(minutes, 60)) * 60 + (try part(seconds, 60))
  digits = fraction else "0"
  if digits.is_empty() or not digits.bytes.all(digit => digit.is_digit()) { return none }
  Time.of(if digits.bytes.all(digit => digit == '0') { whole } else { whole + 1 })
}

fn part(text: Str, limit: Int) -> Int? {
  number = try text.bytes.parse_digits(10)
  if text.size == 2 and number < limit { number } else { none }
}
