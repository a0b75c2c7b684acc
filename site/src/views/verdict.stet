// The crew's decision about one run.
import icons { Icon }
import ../rules/awards { Verdict }
import ../rules/review { Entry }
import ../rulings

pub view VerdictButtons(entry: Entry) {
  <div class="verdicts" role="group" aria-label="Verdict">
    <Choice bib={entry.bib} verdict={:stands}>
      <Icon name={icons.check}/>
      if entry.run.official_time() is none { "Leave untimed" } else { "Let it stand" }
    </Choice>
    <Choice bib={entry.bib} verdict={:withheld}><Icon name={icons.ban}/>"Withhold"</Choice>
    <button
      class="ghost"
      disabled={not rulings.verdicts.has(entry.bib)}
      on.click={rulings.decide(entry.bib, none)}
    >
      "Reopen"
    </button>
  </div>
}

view Choice(bib: Int, verdict: Verdict, children: view()) {
  <button
    class="choice"
    aria-pressed={rulings.verdicts.get(bib) == verdict}
    on.click={rulings.decide(bib, verdict)}
  >
    children()
  </button>
}
