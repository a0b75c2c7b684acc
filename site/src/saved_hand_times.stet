// The crew's hand times, which this browser keeps.
import page
import storage
import ./desk
import ./rules/course { Time }
import ./rules/hand_time_changes { Change }

// Only :unsent outlasts a crash. The key is the one that browsers have already saved under.
live saved = storage.slot("timings", List<Change>(), area: :unsent)

pub live in_this_race = hand_time_changes.in_race(@saved.value, desk.race_number)

pub fn latest_change(bib: Int) -> Change? {
  hand_time_changes.latest(@saved.value, desk.race_number, bib)
}

// Saves all the times at once. A time of none removes that runner's.
pub fn enter(times: [(Int, Time?)]) {
  (race, id) = (desk.race_number, page.uuid())
  @saved.change(all => {
    for (bib, at) in times {
      hand_time_changes.enter(edit all, Change { race, bib, at, id })
    }
  })
}
