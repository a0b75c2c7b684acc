// When each wave crossed the start. A wave's row is also its filter.
import ../charts/traffic { Minutes, Traffic }
import ../desk
import ../format
import ../rules/course { start }
import ../rules/runner { Wave }
import ./bars { Stacked }

const minutes = Minutes.around(Wave.a.gun, Wave.d.gun + 240, 1)

live tallest = Traffic(desk.readings_only.entries, desk.everyone, start, minutes).tallest_bar()

pub view Waves() {
  <section class="panel" aria-labelledby="waves-title">
    <header><h2 id="waves-title">"Start waves"</h2><p>"Starters per minute"</p></header>
    for wave in Wave.all { <WaveRow wave={wave}/> }
    <div class="guns">
      for wave in Wave.all {
        <span style.left="{minutes.percent_along(wave.gun)}%">{format.clock(wave.gun)}</span>
      }
    </div>
  </section>
}

view WaveRow(wave: Wave) {
  live members = desk.readings_only.entries.filter(entry => entry.run.runner.wave == wave)
  live whole = Traffic(@members, desk.everyone, start, minutes)
  live count = @members.count(entry => desk.is_shown(entry))

  <button
    class="plain wave wave-{wave.name}"
    aria-label="Wave {wave.letter}"
    aria-pressed={desk.filter.wave == wave}
    on.click={desk.toggle_wave(wave)}
  >
    <b>{wave.letter}</b>
    <span class="strip">
      <Stacked
        whole={@whole}
        part={Traffic(@members, desk.shown, start, minutes)}
        tallest={@tallest}
      />
      // One runner's bar is too low to notice, so those who jumped the gun get a dot.
      for entry in @members if entry.concerns.early_start is not none and desk.is_shown(entry) {
        at = entry.run.crossings[start].recorded_time() else continue
        <i
          class="early"
          style.left="{minutes.percent_along(at)}%"
          data-tip="Bib {entry.bib} started before the gun"
        ></i>
      }
    </span>
    <small class="count">"{@count}"</small>
  </button>
}
