// Reads many hand times at once, from lines that each have a bib and a time.
import unicode
import ./course { Time }
import ./hand_time_input { Refusal, can_be_given }
import ./review { Entry, HandTimes }

const separators = ascii_set(", \t")

pub type Problem = malformed | unknown_bib(Int) | refused(Refusal) | second_time(bib: Int)

// Lines are numbered from 1, blank ones included.
pub data BadLine { key number: Int, problem: Problem }

// `skipped` has the bibs of those whom the finish mat read.
pub type Pasted = accepted(times: HandTimes, skipped: Set<Int>) | rejected(List<BadLine>)

type Line = blank | skipped(bib: Int) | timed(bib: Int, at: Time) | bad(Problem)

fn read_line(entries: [Entry], text: Str) -> Line {
  claim if result is :timed(bib, at) {
    any entry in entries { entry.bib == bib and can_be_given(entry.run.runner, at) }
  }

  if text.is_blank() { return :blank }
  line = unicode.trim(text)
  end = line.bytes.find_in(separators) else line.size
  bib = line.bytes[..end].parse_digits(10) else return :bad(:malformed)
  entry = entries.first_where(it => it.bib == bib) else return :bad(:unknown_bib(bib))
  if not hand_time_input.is_allowed_for(entry.run.runner) { return :skipped(bib) }

  rest = line[end..].trim()
  time = rest.strip_prefix(",") else rest
  if time.is_empty() { return :bad(:malformed) }
  at = hand_time_input.read(entry.run.runner, time) catch why { return :bad(:refused(why)) }
  :timed(bib, at)
}

pub fn read(entries: [Entry], lines: [Str]) -> Pasted {
  // It's all or nothing: no line is bad, and every time that a line gives is its runner's.
  claim if result is :accepted(times, _) {
    every text in lines { is_taken(read_line(entries, text), times) }
  }

  // Nobody else gets a time, and nobody gets one that their card would refuse.
  claim if result is :accepted(times, _) {
    every bib, at in times {
      (any text in lines { read_line(entries, text) == :timed(bib, at) })
        and any entry in entries { entry.bib == bib and can_be_given(entry.run.runner, at) }
    }
  }

  // A paste is only rejected for a line that's at fault, and none that's bad by itself goes
  // unnamed.
  claim if result is :rejected(named) {
    not named.is_empty() and every it in named { is_at_fault(entries, lines, it.number - 1) }
  }

  claim every index in 0..lines.size {
    if read_line(entries, lines[index]) is :bad(problem) {
      result is :rejected(named) and named.has(BadLine { number: index + 1, problem })
    }
  }

  var times = HandTimes(), skipped = Set<Int>(), bad = List<BadLine>()
  for index, text in lines {
    invariant every done in lines[..index] {
      not bad.is_empty() or is_taken(read_line(entries, done), times)
    }

    invariant every bib, at in times {
      any done in lines[..index] { read_line(entries, done) == :timed(bib, at) }
    }

    invariant every it in bad { is_at_fault(entries, lines, it.number - 1) }

    number = index + 1
    match read_line(entries, text) {
      :blank => {}
      :skipped(bib) => skipped.add(bib)
      :bad(problem) => bad.push(BadLine { number, problem })
      :timed(bib, at) => match times.get(bib) {
        none => times[bib] = at
        some(first) => if first != at { bad.push(BadLine { number, problem: :second_time(bib) }) }
      }
    }
  }

  if bad.is_empty() { :accepted(times, skipped) } else { :rejected(bad) }
}

spec fn is_taken(line: Line, times: HandTimes) -> Bool {
  match line {
    :timed(bib, at) => times.get(bib) == at
    :bad(_) => false
    else => true
  }
}

// The line is bad by itself, or an earlier one gives its runner a different time.
spec fn is_at_fault(entries: [Entry], lines: [Str], index: Int) -> Bool {
  0 <= index < lines.size and match read_line(entries, lines[index]) {
    :bad(_) => true
    :timed(bib, at) => any earlier in lines[..index] {
      read_line(entries, earlier) is :timed(same, other) and same == bib and other != at
    }
    else => false
  }
}
