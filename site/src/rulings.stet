// The crew's verdicts, which this browser keeps, and the podiums that follow from them.
import json { Json }
import storage
import ./desk
import ./rules/awards { Verdict }
import ./rules/runner { Division }

data Ruling { race: Int, bib: Int, verdict: Verdict }
Ruling is Json

// Only :unsent outlasts a crash. Earlier versions saved in :local, so it starts from what's there.
live saved_earlier = storage.slot("rulings", List<Ruling>())
live saved = storage.slot("rulings", @saved_earlier.value, area: :unsent)

pub live verdicts =
  Map.of(@saved.value.filter(it => it.race == desk.race_number), it => (it.bib, it.verdict))

pub live open_count = desk.flagged.count(entry => not @verdicts.has(entry.bib))

pub live podiums =
  Division.all.map(division => awards.podium(desk.review.entries, @verdicts, division))

pub fn holds_up_award(bib: Int) -> Bool { @podiums.any(podium => podium.waiting_on.has(bib)) }

// A verdict of none reopens the run.
pub fn decide(bib: Int, verdict: Verdict?) {
  race = desk.race_number
  @saved.change(rulings => {
    rulings.retain(it => it.race != race or it.bib != bib)
    if verdict is some(given) { rulings.push(Ruling { race, bib, verdict: given }) }
  })
}
