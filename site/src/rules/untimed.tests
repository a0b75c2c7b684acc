import ./awards { Verdict }
import ./review { Review }
import ./samples { gun, steady }

test "those read from 30K on who have no time or verdict are listed by when they're due, then bib" {
  review = Review([
    steady(1, delay: 50, missing: [9]),
    steady(3, missing: [7, 8, 9]),
    steady(2, missing: [0, 6, 7, 9]),
    steady(4, missing: [6, 7, 8, 9]),
    steady(5),
    steady(6, missing: [9]),
    steady(7, missing: [9]),
  ])
  entries = review.with_hand_times(Map.of([6], bib => (bib, course.Time(gun + 12_700))))
  verdict = each(Verdict.stands, Verdict.withheld)
  found = needing_time(entries, Map.of([7], bib => (bib, verdict)))
  expect found.map(it => (it.bib, it.due - gun, Int(it.last_read)))
    == [(2, 12_658, 8), (3, 12_658, 6), (1, 12_708, 8)]
}
