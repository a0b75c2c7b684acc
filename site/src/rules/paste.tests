import ./review { Review }
import ./samples { gun, steady }

// The finish mat missed bibs 1 and 2, who left 40K at 11:20:00, and read bib 3.
fn pasted(text: Str) -> Pasted {
  read(Review([steady(1, missing: [9]), steady(2, missing: [9]), steady(3)]).entries, text.lines())
}

fn accepted(times: [(Int, Time)], skipped: [Int] = []) -> Pasted {
  :accepted(Map.of(times, it => it), Set.of(skipped))
}

const noon: Time = 12 * 3600

test "a comma, a tab or spaces come between a bib and its time" {
  between = each(",", ", ", " , ", "\t", " ", "    ", ",\t")
  expect pasted("\u{feff} 1{between}12:00:00 \r\n2{between}12:00:00.4\r\n")
    == accepted([(1, noon), (2, noon + 1)])
}

test "blank lines and repeats are ignored" {
  expect pasted("") == accepted([])
  expect pasted("\n1 12:00:00\n \t\n1,12:00:00\n1 11:59:59.5") == accepted([(1, noon)])
}

test "a runner whom the finish mat read is skipped once, whatever their lines say" {
  expect pasted("3 12:00:00\n3 07:00:00\n3 DNF\n1 12:00:00") == accepted([(1, noon)], skipped: [3])
}

test "a bad line is named by its number, and nothing is accepted" {
  (line, problem) = each(
    ("Bib, Time", Problem.malformed),
    ("2", Problem.malformed),
    ("2,", Problem.malformed),
    ("-2 12:00:00", Problem.malformed),
    ("2;12:00:00", Problem.malformed),
    ("12:00:00 2", Problem.malformed),
    ("99999999999999999999 12:00:00", Problem.malformed),
    ("4 12:00:00", Problem.unknown_bib(4)),
    ("2,,12:00:00", Problem.refused(:not_a_time)),
    ("2,12:00:00,5", Problem.refused(:not_a_time)),
    ("2 11:20:00", Problem.refused(:not_after(8, gun + 12_000))),
    ("1 12:00:01", Problem.second_time(1)),
  )
  expect pasted("1 12:00:00\n\n{line}\n3 12:00:00") == :rejected([BadLine { number: 3, problem }])
}

test "every bad line is named" {
  :rejected(bad) =
    pasted("x\n1 12:00:00\n1 12:00:01\n1 12:00:00\n4 12:00:00\n1 12:00:02") else panic("it's bad")
  expect bad.map(it => it.number) == [1, 3, 5, 6]
}

test "any text is accepted or has a bad line" (text: Text) {
  expect pasted("1{text}") != :rejected([])
}
