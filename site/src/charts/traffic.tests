import ../rules/review { Review }
import ../rules/runner { Reading }
import ../rules/samples { gun, steady }

test "a runner counts once, in the minute of their first reading, and estimates are kept apart" {
  var read_twice = steady(1, delay: 59)
  read_twice.readings.push(Reading { mat: 1, at: gun + 1561 })
  entries = Review([
    read_twice,
    steady(2),
    steady(3, delay: 60),
    steady(4, missing: [1]),
    steady(5),
  ]).entries

  traffic = Traffic(entries, Set.of([1, 2, 3, 4]), 1, Minutes.around(gun + 1500, gun + 1560, 1))
  expect traffic == Traffic { recorded: [0, 2, 1, 0], estimated: [0, 1, 0, 0] }
  expect traffic.tallest_bar() == 3
  expect bars(traffic.recorded, []) == "M1 0v-2h1v2zM2 0v-1h1v1z"
  expect bars(traffic.estimated, traffic.recorded) == "M1 -2v-1h1v1z"
}

test "times are placed along the minutes" {
  minutes = Minutes { first: 475, count: 100 }
  expect minutes.ticks(60) == [8 * 3600, 9 * 3600]
  expect minutes.percent_along(9 * 3600 + 30) == 65.5
}

test "a peak is marked just when it takes estimates to reach it" {
  expect Traffic { recorded: [5, 3], estimated: [0, 2] }.peak() == "5"
  expect Traffic { recorded: [5, 3], estimated: [0, 3] }.peak() == "≈ 6"
  expect Traffic { recorded: [], estimated: [] }.peak() == "0"
}
