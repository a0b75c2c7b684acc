// Each division's podium, and whether it can be announced. The filter doesn't apply here.
import ../desk
import ../format
import ../rules/awards { Podium, place_among }
import ../rulings

pub view Podiums() {
  <section id="awards" class="panel" aria-labelledby="awards-title">
    <header>
      <h2 id="awards-title">"Awards"</h2>
      <p>
        "By official time, from the whole field. A podium waits on a winner who's in doubt, or a close rival with no chip time."
      </p>
    </header>
    <div class="podiums">
      for podium in rulings.podiums { <PodiumCard podium={podium}/> }
    </div>
  </section>
}

view PodiumCard(podium: Podium) {
  <div class="podium" data-division={podium.division.name}>
    <h3>
      {podium.division.title}
      if podium.is_ready() {
        <span class="badge success">"Ready"</span>
      } else {
        <span class="badge danger">"On hold"</span>
      }
    </h3>
    for winner in podium.winners {
      place = place_among(podium.winners, winner.seconds)
      <div class="winner">
        <span class="medal place-{place}">"{place}"</span>
        <RunnerLink bib={winner.bib}/>
        <b>{format.duration(winner.seconds)}</b>
      </div>
    }
    if not podium.is_ready() {
      <p class="waiting">
        "Waiting on" for bib in podium.waiting_on { <RunnerLink bib={bib}/> }
      </p>
    }
  </div>
}

view RunnerLink(bib: Int) {
  entry = desk.entry_for(bib) else panic("a podium names only this race's runners")

  <button class="link" on.click={desk.select(bib)}>{entry.run.runner.name}</button>
}
