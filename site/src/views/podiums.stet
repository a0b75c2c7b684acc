// Each division's podium, and whether it can be announced. The filter doesn't apply here.
import ../desk
import ../rules/awards { Podium, place_among }
import ../rules/review { Entry }
import ../rulings
import ../wording

pub view Podiums() {
  <section id="awards" class="panel" aria-labelledby="awards-title">
    <header>
      <h2 id="awards-title">"Awards"</h2>
      <p>
        "By official time, from the whole field. A podium waits on a winner who's in doubt, or a close rival with no start or finish time."
      </p>
    </header>
    <div class="podiums">
      for podium in rulings.podiums { <PodiumCard podium={podium}/> }
    </div>
  </section>
}

view PodiumCard(podium: Podium) {
  <div class="podium" data-division={podium.division.name}>
    <h3>
      {podium.division.title}
      if podium.is_ready() {
        <span class="badge success">"Ready"</span>
      } else {
        <span class="badge danger">"On hold"</span>
      }
    </h3>
    for winner in podium.winners {
      place = place_among(podium.winners, winner.seconds)
      <div class="winner">
        <span class="medal place-{place}">"{place}"</span>
        <RunnerLink bib={winner.bib}/>
        <b>{wording.outcome(entry_named(winner.bib).run)}</b>
      </div>
    }
    if not podium.is_ready() {
      <p class="waiting">
        "Waiting on" for bib in podium.waiting_on { <RunnerLink bib={bib}/> }
      </p>
    }
  </div>
}

fn entry_named(bib: Int) -> Entry {
  desk.entry_for(bib) else panic("a podium names only this race's runners")
}

view RunnerLink(bib: Int) {
  <button class="link" on.click={desk.select(bib)}>{entry_named(bib).run.runner.name}</button>
}
