import ./course { Time }
import ./review { Review }
import ./samples { gun, steady }

test "a verdict comes before a flag, a flag before a hand time, and that before an excuse" {
  // An outage at 10K excuses the first five. The last two have hand times.
  field = List.filled_by(5, i => steady(i, delay: i * 20, missing: [2]))
  review = Review(
    field + [
      steady(5, delay: 200),
      steady(6, delay: 200, missing: [9]),
      steady(7, missing: [2, 9]),
      steady(8, missing: [2, 3, 9]),
    ]
  )
  entries = review.with_hand_times(Map.of([7, 8], bib => (bib, Time(gun + 12_658))))[4..]

  expect entries.map(it => status_of(it, none))
    == [:excused, :clear, :flagged, :hand_timed, :flagged]
  expect entries.map(it => status_of(it, :stands))
    == [:stands, :stands, :left_untimed, :stands, :stands]
  expect entries.all(it => status_of(it, :withheld) == :withheld)
}
