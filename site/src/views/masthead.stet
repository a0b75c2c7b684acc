// The page's title, and how the review stands.
import icons { Icon }
import ../desk
import ../rules/run { sightings }
import ../rulings
import ./guide { Guide }

live reading_count = desk.readings_only.entries.sum(entry => entry.run.runner.readings.size)
live crossing_count = desk.readings_only.entries.sum(entry => sightings(entry.run.runner).size)
live gaps = desk.readings_only.entries.flat_map(entry => entry.gaps())

pub view Masthead() {
  var shows_guide = false

  <header class="masthead dark">
    <div class="title">
      <Icon name={icons.timer}/>
      <h1>"Marathon Split Review"</h1>
      <RacePicker/>
    </div>
    <Figures/>
    <button class="ghost" aria-label="How it works" on.click={@shows_guide = true}>
      <Icon name={icons.book_open}/><span class="wide-only">"How it works"</span>
    </button>
  </header>
  if @shows_guide { <Guide on.close={@shows_guide = false}/> }
}

view Figures() {
  <div class="figures">
    <p>
      <b>{@crossing_count.with_commas()}</b>" crossings in {@reading_count.with_commas()} readings"
    </p>
    <p class="amber">
      <b>"{@gaps.count(gap => gap.outage is not none)} of {@gaps.size}"</b>
      " misses put down to outages"
    </p>
    <p class.red={rulings.open_count > 0}>
      <b>"{rulings.open_count} of {desk.flagged.size}"</b>" flagged runs still open"
    </p>
    <p>
      <b>"{rulings.podiums.count(podium => podium.is_ready())} of {rulings.podiums.size}"</b>
      <button class="link" on.click={Window.scroll_to("awards")}>" podiums ready"</button>
    </p>
  </div>
}

view RacePicker() {
  <div class="race">
    "Invented race {desk.race_number}"
    <button
      class="ghost icon small"
      aria-label="Previous race"
      disabled={desk.race_number <= 1}
      on.click={desk.open_race(desk.race_number - 1)}
    >
      <Icon name={icons.chevron_left}/>
    </button>
    <button
      class="ghost icon small"
      aria-label="Next race"
      on.click={desk.open_race(desk.race_number + 1)}
    >
      <Icon name={icons.chevron_right}/>
    </button>
  </div>
}
