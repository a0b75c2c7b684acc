fn measured(pace: Int) -> Split { Split { pace, is_estimated: false } }

test "the columns either side of a missed mat are drawn apart from the measured ones" {
  guessed = Split { pace: 320, is_estimated: true }
  splits = [measured(300), guessed, guessed, measured(900)]
  expect path(splits, false) == "M0 300L50 300L100 310M300 460L350 600L400 600"
  expect path(splits, true) == "M100 310L150 320L200 320L250 320L300 460"
  expect path([], false) == ""
}

test "the distance to a line follows its slope, and there's none past its end" {
  splits = [measured(300), measured(400)]
  expect distance(splits, 20, 290) == 10
  expect distance(splits, 75, 325) == 0
  expect distance(splits, 125, 380) == 5
  expect distance(splits, 200, 400) is none
}
