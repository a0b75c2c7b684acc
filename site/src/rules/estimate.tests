fn seen(pairs: [(Mat, Time)]) -> List<Sighting> { pairs.map(((mat, at)) => Sighting { mat, at }) }

test "a missed mat is placed by distance, and not halfway between its neighbors" {
  // The half is 6,098 m into these 10 km, which took 3,000 seconds.
  found = estimate(seen([(3, 10_000), (5, 13_000)]), 0, 4)
  expect found == Estimate { at: 11_829, earliest: 10_975, latest: 12_376 }
}

test "several missed mats in a row share one pace" {
  sightings = seen([(0, 1000), (3, 5500)])
  expect estimate(sightings, 0, 1)?.at == 2500
  expect estimate(sightings, 0, 2)?.at == 4000
}

test "a missed start follows from the first measured pace, but isn't just before the gun" {
  sightings = seen([(1, 2600), (2, 4100)])
  expect estimate(sightings, 1000, 0) == Estimate { at: 1100, earliest: 1000, latest: 1800 }
  expect estimate(sightings, 1200, 0)?.at == 1200
  expect estimate(seen([(2, 4000)]), 1000, 1)?.at == 2500
}

test "a start that comes out over two minutes before the gun is left there, if 5K read them" {
  sightings = seen([(1, 2600), (2, 4100)])
  expect estimate(sightings, 1220, 0)?.at == 1220
  expect estimate(sightings, 1221, 0) == Estimate { at: 1100, earliest: 980, latest: 1800 }
  expect estimate(seen([(2, 4100), (3, 5600)]), 1221, 0)?.at == 1221
}

test "a missed finish is projected from the last measured pace" {
  found = estimate(seen([(0, 0), (7, 10_000), (8, 12_000)]), 0, 9)
  expect found == Estimate { at: 12_878, earliest: 12_351, latest: 14_634 }
}

test "nothing is estimated for a runner who stopped, or who was never seen" {
  expect estimate(seen([(0, 0), (7, 10_000)]), 0, each(8, 9)) is none
  expect estimate([], 0, each(0..=9)) is none
}

test "a shortcut leaves no room for doubt about the time" {
  expect estimate(seen([(5, 9000), (7, 10_000)]), 0, 6)
    == Estimate { at: 9500, earliest: 9500, latest: 9500 }
}
