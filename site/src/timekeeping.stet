// The crew's hand times, which this browser keeps.
import page
import storage
import ./desk
import ./rules/course { Time }
import ./rules/timings { Timing }

// Only :unsent outlasts a crash.
live saved = storage.slot("timings", List<Timing>(), area: :unsent)

pub live hand_times = timings.in_race(@saved.value, desk.race_number)

pub fn latest(bib: Int) -> Timing? { timings.latest(@saved.value, desk.race_number, bib) }

// Saves all the times at once. A time of none removes that runner's.
pub fn enter(times: [(Int, Time?)]) {
  (race, id) = (desk.race_number, page.uuid())
  @saved.change(all => {
    for (bib, at) in times { timings.enter(edit all, Timing { race, bib, at, id }) }
  })
}
