// Saves, changes or removes the hand time of a runner whose finish wasn't read.
import ../rules/course { finish }
import ../rules/hand_time_input { Refusal }
import ../rules/review { Entry }
import ../saved_hand_times
import ../wording

pub view HandTimeForm(entry: Entry) {
  var typed = ""
  var refusal: Refusal? = none

  fn save() {
    at = hand_time_input.read(entry.run.runner, @typed) catch why {
      @refusal = why
      return
    }

    saved_hand_times.enter([(entry.bib, at)])
    (@typed, @refusal) = ("", none)
  }

  fn remove() {
    saved_hand_times.enter([(entry.bib, none)])
    @refusal = none
  }

  <form id="hand-time" on.submit={save()}>
    <label>
      "Hand time"
      <input
        placeholder="HH:MM:SS"
        autocomplete="off"
        aria-describedby="hand-time-note"
        aria-invalid={@refusal is not none}
        value={edit @typed}
      />
    </label>
    <button>"Save"</button>
    <button
      type="button"
      class="ghost"
      disabled={not entry.run.is_hand_timed()}
      on.click={remove()}
    >
      "Remove"
    </button>
    <small id="hand-time-note" class="muted" role="status">
      if entry.run.is_hand_timed() {
        "Finished at {wording.crossing_time(entry.run.crossings[finish])}."
      } else {
        "The time of day at which they finished, from the camera."
      }
    </small>
    if @refusal is some(why) {
      <small class="danger" role="alert">{wording.refusal(why)}</small>
    }
  </form>
}
