import ./samples { gun, steady_run }

// Thirty runners pass 10K, `spacing` seconds apart. It misses those whose place is in `missed`.
fn field(spacing: Int, missed: [Int]) -> List<Run> {
  List.filled_by(
    30,
    i => steady_run(i, delay: i * spacing, missing: if missed.has(i) { [2] } else { [] }),
  )
}

fn at_10k(from: Int, to: Int) -> Outage {
  Outage { mat: 2, from: gun + 3000 + from, to: gun + 3000 + to }
}

test "five missed in a row are an outage, from the reading before them to the one after" {
  expect detect(field(20, [10, 11, 12, 13, 14])) == [at_10k(180, 300)]
  expect detect(field(20, [10, 11, 12, 13])) == []
}

test "the silence has to last a minute" {
  expect detect(field(10, [10, 11, 12, 13, 14])) == [at_10k(90, 150)]
  expect detect(field(9, [10, 11, 12, 13, 14])) == []
}

test "misses among good readings are the chips' fault, and a quiet mat isn't down" {
  expect detect(field(100, [2, 4, 6, 8, 10, 12, 14, 16])) == []
  expect detect(field(600, [])) == []
  expect detect([]) == []
}

test "a mat can come on late, and die for good" {
  expect detect(field(20, [0, 1, 2, 3, 4, 25, 26, 27, 28, 29]))
    == [at_10k(-1, 100), at_10k(480, 581)]
  expect detect(field(20, List.filled_by(30, i => i))) == [at_10k(-1, 581)]
}

test "a gap goes to the nearest outage that the runner could have met" {
  outages = [at_10k(0, 100), at_10k(400, 500)]
  at = gun + 3000 + 300
  expect explaining(outages, 2, Estimate { at, earliest: at - 700, latest: at + 700 }) == outages[1]
  expect explaining(outages, 2, Estimate { at, earliest: at - 700, latest: at + 99 }) == outages[0]
  expect explaining(outages, 2, Estimate { at, earliest: at - 199, latest: at + 99 }) is none
  expect explaining(outages, 3, Estimate { at, earliest: at - 700, latest: at + 700 }) is none
}
