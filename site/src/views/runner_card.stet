// The evidence about one runner.
import icons { Icon }
import ../desk
import ../rules/awards
import ../rules/hand_time_input
import ../rules/review { Entry }
import ../rulings
import ../wording { Finding }
import ./badges { StatusBadge }
import ./hand_time_form { HandTimeForm }
import ./splits_table { SplitsTable }
import ./verdict { VerdictButtons }

pub view RunnerCard(entry: Entry) {
  runner = entry.run.runner

  <section id="runner" tabindex="-1" class="panel" aria-labelledby="runner-name">
    <Stepper bib={entry.bib}/>
    <div class="who">
      <span class="bib wave-{runner.wave.name}">"{entry.bib}"</span>
      <h2 id="runner-name">{runner.name}</h2>
      <small class="muted">"{runner.division.title} · Wave {runner.wave.letter}"</small>
    </div>
    <div class="time">
      <small class="muted">"Official time"</small>
      <div>
        <strong id="official">{wording.outcome(entry.run)}</strong><StatusBadge entry={entry}/>
      </div>
      if wording.unofficial_time(entry.run) is some(text) {
        <small class="projection">{text}</small>
      }
    </div>
    if rulings.wait_for(entry.bib) is some(why) { <p class="wait">{wording.wait(why)}</p> }
    for finding in wording.findings(entry) { <Note finding={finding} class="concern"/> }
    for finding in entry.gaps().filter_map(wording.excuse_for) {
      <Note finding={finding} class="excuse"/>
    }
    for finding in wording.doubts(entry) { <Note finding={finding} class="doubt"/> }
    if not entry.is_flagged() { <p class="status success">"Not flagged"</p> }
    if hand_time_input.is_allowed_for(runner) { <HandTimeForm key={entry.bib} entry={entry}/> }
    if awards.takes_verdict(entry) or rulings.verdicts.has(entry.bib) {
      <VerdictButtons entry={entry}/>
    }
    <SplitsTable entry={entry}/>
  </section>
}

view Note(finding: Finding, ...p) {<p ...><b>{finding.headline}</b>" {finding.detail}"</p>}

view Stepper(bib: Int) {
  <div class="stepper">
    <button class="ghost small" on.click={desk.select(none)}>
      <Icon name={icons.arrow_left}/>"Back to the list"
    </button>
    if desk.queue.find_where(entry => entry.bib == bib) is some(place) {
      <small class="muted">"{place + 1} of {desk.queue.size}"</small>
      <button
        class="icon small"
        aria-label="Previous flagged run"
        disabled={place == 0}
        on.click={desk.step_through_queue(-1)}
      >
        <Icon name={icons.chevron_left}/>
      </button>
      <button
        class="icon small"
        aria-label="Next flagged run"
        disabled={place == desk.queue.size - 1}
        on.click={desk.step_through_queue(1)}
      >
        <Icon name={icons.chevron_right}/>
      </button>
    }
  </div>
}
