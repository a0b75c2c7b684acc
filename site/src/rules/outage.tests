import ./course { finish }
import ./samples { gun, steady_run }

// Thirty runners pass 10K, `spacing` seconds apart. It misses those whose place is in `missed`.
fn field(spacing: Int, missed: [Int]) -> List<Run> {
  List.filled_by(
    30,
    i => steady_run(i, delay: i * spacing, missing: if missed.has(i) { [2] } else { [] }),
  )
}

fn at_10k(from: Int, to: Int) -> Outage {
  Outage { mat: 2, from: gun + 3000 + from, to: gun + 3000 + to }
}

test "five missed in a row are an outage, from the reading before them to the one after" {
  expect detect(field(20, [10, 11, 12, 13, 14])) == [at_10k(180, 300)]
  expect detect(field(20, [10, 11, 12, 13])) == []
}

test "the silence has to last a minute" {
  expect detect(field(10, [10, 11, 12, 13, 14])) == [at_10k(90, 150)]
  expect detect(field(9, [10, 11, 12, 13, 14])) == []
}

test "misses among good readings are the chips' fault, and a quiet mat isn't down" {
  expect detect(field(100, [2, 4, 6, 8, 10, 12, 14, 16])) == []
  expect detect(field(600, [])) == []
  expect detect([]) == []
}

test "a mat can come on late, and die for good" {
  expect detect(field(20, [0, 1, 2, 3, 4, 25, 26, 27, 28, 29]))
    == [at_10k(-1, 100), at_10k(480, 581)]
  expect detect(field(20, List.filled_by(30, i => i))) == [at_10k(-1, 581)]
}

// Runners who pass 10K at these offsets. It reads the first group and misses the second.
fn passing(read: List<Int>, missed: List<Int>, pace: Int = 300) -> List<Run> {
  head_start = 3000 - pace * 10
  read.map(at => steady_run(at, delay: at))
    + missed.map(at => steady_run(at, delay: at + head_start, pace: pace, missing: [2]))
}

fn bunch(first: Int, count: Int = 5) -> List<Int> { List.filled_by(count, i => first + i) }

test "59 seconds aren't an outage, and an estimate on a reading isn't in the silence" {
  expect detect(passing([0, 60], bunch(1))) == [at_10k(0, 60)]
  expect detect(passing([0, 59], bunch(1))) == []
  expect detect(passing([0, 60], bunch(each(0, 56)))) == []
}

test "a lull is an outage's echo until five of its estimates are over two minutes from it" {
  (readings, lost, down) = ([0, 400, 500, 900], bunch(410, count: 20), at_10k(400, 500))
  expect detect(passing(readings, lost + bunch(620))) == [down]
  expect detect(passing(readings, lost + bunch(621))) == [down, at_10k(500, 900)]
  expect detect(passing(readings, lost + bunch(276))) == [down]
  expect detect(passing(readings, lost + bunch(275))) == [at_10k(0, 400), down]
}

test "the echo has fewer estimates in all, or at the start fewer a minute, and a tie keeps both" {
  (mat, count, lengths) = each(
    (0, 11, [120].list()),
    (0, 10, [120, 60]),
    (0, 9, [60]),
    (2, 9, [120]),
    (2, 6, [120]),
    (2, 5, [120, 60]),
  )
  runs = [0, 120, 180].map(at => steady_run(at, delay: at))
    + (bunch(50, count: count) + bunch(130)).map(at => steady_run(at, delay: at, missing: [mat]))
  expect detect(runs).map(it => it.to - it.from) == lengths
}

// Neither is long enough for an estimate in it to be over two minutes from the other.
type Length = Int where 60 <= it <= 120
type Missed = Int where 5 <= it <= 9
data Silence { seconds: Length, missed: Missed }

test "of two neighboring silences at any mat, only the quieter is dropped" (
  mat: Mat,
  first: Silence,
  second: Silence,
) {
  (middle, end) = (first.seconds, first.seconds + second.seconds)
  runs = [0, middle, end].map(at => steady_run(at, delay: at))
    + (bunch(20, count: first.missed) + bunch(middle + 20, count: second.missed)).map(
      at => steady_run(at, delay: at, missing: [mat])
    )

  lead = if mat == start {
    first.missed * second.seconds - second.missed * first.seconds
  } else {
    first.missed - second.missed
  }

  zero = gun + course.meters(mat) * 300 / 1000
  var expected = List<Outage>()
  if lead >= 0 { expected.push(Outage { mat, from: zero, to: zero + middle }) }
  if lead <= 0 {
    expected.push(Outage { mat, from: zero + middle, to: zero + end })
  }

  expect detect(runs) == expected
}

test "a silence stays if its runners were too fast to have met the outage beside it" {
  // At 3:00 a kilometer, they can be at most 100 s ahead of their estimates.
  (readings, lost) = ([0, 300, 420], bunch(100, count: 20))
  expect detect(passing(readings, lost + bunch(396), pace: 180)) == [at_10k(0, 300)]
  expect detect(passing(readings, lost + bunch(397), pace: 180))
    == [at_10k(0, 300), at_10k(300, 420)]
}

test "a silence stays if it's only the echo of an echo" {
  missed = bunch(100, count: 40) + bunch(250, count: 10) + bunch(350)
  expect detect(passing([0, 200, 310, 400], missed)) == [at_10k(0, 200), at_10k(310, 400)]
}

test "each mat's outage is found at that mat alone" {
  mat = each(0..=9)
  runs = List.filled_by(
    7,
    i => steady_run(i, delay: i * 20, missing: if 1 <= i <= 5 { [mat] } else { [] }),
  )
  from = gun + course.meters(mat) * 300 / 1000
  expect detect(runs) == [Outage { mat, from, to: from + 120 }]
}

test "a silence at the finish is no echo of an outage that its runner would have had to stop for" {
  // The finish misses one runner, four more an hour later, and twenty in the outage just after.
  missed = [100] + bunch(3590, count: 4) + bunch(3650, count: 20)
  read: List<Int> = [0, 3600, 3700]
  runs = read.map(at => steady_run(at, delay: at))
    + missed.map(at => steady_run(at, delay: at, missing: [finish]))
  first = gun + 12_658
  expect detect(runs).map(it => (it.from - first, it.to - first)) == [(0, 3600), (3600, 3700)]
}
