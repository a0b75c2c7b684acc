// Who the crew should look for in the finish camera's footage.
import ./awards { Verdicts }
import ./course { Mat, finish, mat_count }
import ./review { Entry }
import ./run { sightings }
import ./runner { recorded_at }

// `due` is an estimate of when they finished.
pub data Untimed { bib: Int, name: Text, due: Int, last_read: Mat }

// They were read at 30K or later, and have no finish reading, no hand time and no verdict.
spec fn needs_time(entry: Entry, verdicts: Verdicts) -> Bool {
  runner = entry.run.runner
  (any mat in 6..mat_count { recorded_at(runner.readings, mat) is not none })
    and recorded_at(runner.readings, finish) is none
    and runner.hand_time is none
    and not verdicts.has(entry.bib)
}

// Returns them in the order in which they were due.
pub fn needing_time(entries: [Entry], verdicts: Verdicts) -> List<Untimed> {
  claim result.size == entries.count(entry => needs_time(entry, verdicts))
  claim every entry in entries {
    if needs_time(entry, verdicts) {
      any it in result { it.bib == entry.bib }
    }
  }

  claim every it in result {
    any entry in entries {
      entry.bib == it.bib and needs_time(entry, verdicts) and entry.run.due_at(finish)?.at == it.due
    }
  }

  claim every i in 1..result.size {
    (result[i - 1].due, result[i - 1].bib) <= (result[i].due, result[i].bib)
  }

  var found = List<Untimed>()
  for entry in entries {
    if verdicts.has(entry.bib) { continue }
    due = entry.run.due_at(finish) else continue
    last = sightings(entry.run.runner).last() else panic("only a runner who was read is due")
    found.push(Untimed {
      bib: entry.bib,
      name: entry.run.runner.name,
      due: due.at,
      last_read: last.mat,
    })
  }

  found.sorted_by(it => (it.due, it.bib))
}
