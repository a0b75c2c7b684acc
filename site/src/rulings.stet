// The crew's verdicts, which this browser keeps, and the podiums that follow from them.
import json { Json }
import storage
import ./desk
import ./rules/awards { Verdict, Wait }
import ./rules/hand_time_changes { is_in_force }
import ./rules/runner { Division }
import ./saved_hand_times

// `given_on` is the id of the latest change to the runner's hand time when the verdict was given.
data Ruling { race: Int, bib: Int, verdict: Verdict, given_on: Text? = none }
Ruling is Json { given_on as "timing" }

// Only :unsent outlasts a crash. Earlier versions saved in :local, so it starts from what's there.
live saved_earlier = storage.slot("rulings", List<Ruling>())
live saved = storage.slot("rulings", @saved_earlier.value, area: :unsent)

pub live verdicts = Map.of(@saved.value.filter(it => applies(it)), it => (it.bib, it.verdict))

pub live open_count = desk.flagged.count(entry => not @verdicts.has(entry.bib))

pub live podiums =
  Division.all.map(division => awards.podium(desk.with_hand_times, @verdicts, division))

fn applies(ruling: Ruling) -> Bool {
  ruling.race == desk.race_number
    and is_in_force(ruling.verdict, ruling.given_on, saved_hand_times.latest_change(ruling.bib))
}

pub fn wait_for(bib: Int) -> Wait? { @podiums.filter_map(podium => podium.wait_for(bib)).first() }

pub fn holds_up_award(bib: Int) -> Bool { wait_for(bib) is not none }

// A verdict of none reopens the run.
pub fn decide(bib: Int, verdict: Verdict?) {
  (race, given_on) = (desk.race_number, saved_hand_times.latest_change(bib)?.id)
  @saved.change(rulings => {
    rulings.retain(it => it.race != race or it.bib != bib)
    if verdict is some(given) { rulings.push(Ruling { race, bib, verdict: given, given_on }) }
  })
}
