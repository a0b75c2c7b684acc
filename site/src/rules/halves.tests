import ./samples { gun, hand_timed, shifted, steady, steady_run }

// At 5:00/km, each half takes 6,329 s.
test "the halves run from the start reading to Half, and from there to the finish" {
  expect halves(Run(shifted(steady(1, delay: 90), 5, -100))) == Halves { first: 6329, second: 6229 }
}

test "the gun stands in for an unread start, an estimate for Half, and a hand time for the finish" {
  expect halves(steady_run(1, delay: 90, missing: [0])) == Halves { first: 6419, second: 6329 }

  // Of the 100 s that they gained from 15K to 25K, an even pace puts 61 before Half.
  expect halves(Run(shifted(steady(1, missing: [4]), 5, -100)))
    == Halves { first: 6268, second: 6290 }
  expect halves(Run(hand_timed(steady(1, missing: [9]), gun + 12_700)))
    == Halves { first: 6329, second: 6371 }
}

test "someone with no official time has no halves" {
  expect halves(steady_run(1, missing: [9])) is none
  expect halves(steady_run(1, missing: [5, 6, 7, 8, 9])) is none
}
