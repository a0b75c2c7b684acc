test "a burst of readings is one crossing, timed by the earliest whatever their order" {
  readings = [
    Reading { mat: 2, at: 502 },
    Reading { mat: 1, at: 100 },
    Reading { mat: 2, at: 500 },
    Reading { mat: 2, at: 500 },
    Reading { mat: 2, at: 501 },
  ]

  expect recorded_at(readings, 1) == 100
  expect recorded_at(readings, 2) == 500
  expect recorded_at(readings, 3) is none
}

test "a feed that's sent twice, once backward, gives the same crossings" (
  readings: List<Reading>,
  mat: Mat,
) {
  expect recorded_at(readings.reversed() + readings, mat) == recorded_at(readings, mat)
}
