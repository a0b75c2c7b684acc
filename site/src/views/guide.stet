// Explains the review's rules to the crew.
import widgets/dialog
import ../format
import ../rules/course { fastest_human_pace, slowest_pace }
import ../rules/halves { allowed_gain }
import ../rules/silence { least_due, least_silence }

pub view Guide(on.close) {
  <dialog.Dialog aria-labelledby="guide-title" on.close={on.close()}>
    <div class="stack">
      <h2 id="guide-title" tabindex="-1" autofocus>"An hour until the awards"</h2>
      <p>
        "Go through the flagged runs, starting with those that an award waits on. "
        "Let each one stand or withhold it, until every podium is ready."
      </p>
      <p>
        <b>"Readings. "</b>
        "A mat often reads a chip several times. That's one crossing, timed by the first. "
        "An official time runs from the start reading, or else the wave's gun, to the finish reading or a hand time."
      </p>
      <p>
        <b>"Estimates. "</b>
        "A missed crossing is placed at an even pace from the runner's nearest readings. "
        "It's always dashed, amber, ringed or marked ≈, and it's never official."
      </p>
      <p>
        <b>"Outages. "</b>
        "A mat was likely down if it recorded nobody for {least_silence} seconds or more, "
        "while at least {least_due} runners were due there. "
        "Anyone who could have been there then is excused."
      </p>
      <p>
        <b>"Flags. "</b>
        "A run is flagged for a stretch faster than {format.pace(fastest_human_pace)}/km "
        "or slower than {format.pace(slowest_pace)}/km, "
        "a pace that cuts over a quarter off the runner's average so far, "
        "a fast second half, a start before the gun, or a miss that no outage explains."
      </p>
      <p>
        <b>"Fast second half. "</b>
        "The second half was more than {allowed_gain / 60} minutes quicker than the first. "
        "They meet at Half, and add up to the official time. "
        "If a miss at the start or at Half is excused, it has to hold whenever in the outage they crossed."
      </p>
      <p>
        <b>"Hand times. "</b>
        "If a runner's finish wasn't read, enter the time of day from the finish camera on their card, like 11:38:49, "
        "or paste many at once under “Needs a finish time”. "
        "The run is judged as if the mat had read it then, and its time is marked (hand). "
        "Adding, changing or removing one reopens the run, unless it's withheld. "
        "It changes nothing about the mats, and a start can't be entered by hand."
      </p>
      <button class="primary" on.click={on.close()}>"Back to the race"</button>
    </div>
  </dialog.Dialog>
}
