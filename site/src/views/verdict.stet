// The crew's decision about one run.
import icons { Icon }
import ../rules/awards { Verdict }
import ../rules/review { Entry }
import ../rulings
import ../wording

pub view VerdictButtons(entry: Entry) {
  <div class="verdicts" role="group" aria-label="Verdict">
    <Choice bib={entry.bib} verdict={:stands}>
      <Icon name={icons.check}/>
      if entry.run.official_time() is none { "Leave untimed" } else { "Let it stand" }
    </Choice>
    <Choice bib={entry.bib} verdict={:withheld}><Icon name={icons.ban}/>"Withhold"</Choice>
    <button
      class="ghost"
      disabled={not rulings.verdicts.has(entry.bib)}
      on.click={rulings.decide(entry.bib, none)}
    >
      "Reopen"
    </button>
  </div>
}

view Choice(bib: Int, verdict: Verdict, children: view()) {
  <button
    class="choice"
    aria-pressed={rulings.verdicts.get(bib) == verdict}
    on.click={rulings.decide(bib, verdict)}
  >
    children()
  </button>
}

pub view VerdictBadge(entry: Entry) {
  if rulings.verdicts.get(entry.bib) is some(given) {
    <span class="badge" class.success={given == :stands}>{wording.verdict(entry, given)}</span>
  } else if rulings.holds_up_award(entry.bib) {
    <span class="badge danger"><Icon name={icons.trophy}/>"Award waits"</span>
  } else if entry.run.is_hand_timed() and not entry.is_flagged() {
    <span class="badge">"Hand timed"</span>
  }
}
