// The runs that need a second look.
import ../desk
import ../rules/review { Entry }
import ../rulings
import ../wording
import ./badges { StatusBadge }

pub view Queue() {
  live hidden = desk.flagged.size - desk.queue.size

  <section id="queue" class="panel" aria-labelledby="queue-title">
    <header>
      <h2 id="queue-title">"Needs a second look"</h2>
      <p>{desk.queue.size.with_noun("run", "runs")}</p>
    </header>
    if rulings.open_count == 0 {
      <p class="alert success">"Every flagged run has a verdict."</p>
    }
    <ul class="queue" on.pointerleave={desk.hover(none)}>
      for entry in desk.queue { <li><Case entry={entry}/></li> }
    </ul>
    if desk.queue.is_empty() {
      <p class="all-clear">"None of the runners shown is flagged."</p>
    }
    if @hidden > 0 {
      <p class="muted">"The filter hides {@hidden.with_noun("flagged run", "flagged runs")}."</p>
    }
  </section>
}

view Case(entry: Entry) {
  runner = entry.run.runner

  <button
    class="plain case"
    class.decided={rulings.verdicts.has(entry.bib)}
    data-bib={entry.bib}
    on.click={desk.select(entry.bib)}
    on.pointerenter={desk.hover(entry.bib)}
  >
    <span class="bib wave-{runner.wave.name}">"{entry.bib}"</span>
    <b>{runner.name}</b>
    <StatusBadge entry={entry}/>
    <small>{wording.findings(entry)[0].headline}</small>
  </button>
}
