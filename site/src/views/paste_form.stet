// Saves many hand times at once.
import ../desk
import ../rules/paste { Pasted }
import ../saved_hand_times
import ../wording

pub view PasteForm() {
  var text = ""
  var outcome: Pasted? = none

  fn save() {
    pasted = paste.read(desk.with_hand_times, @text.lines())
    if pasted is :accepted(times, _) {
      saved_hand_times.enter(times.map((bib, at) => (bib, some(at))))
      @text = ""
    }

    @outcome = pasted
  }

  <form id="paste" on.submit={save()}>
    <label>
      "Paste hand times"
      <textarea
        placeholder="Bib, HH:MM:SS"
        spellcheck="false"
        aria-describedby="paste-note"
        value={edit @text}
      ></textarea>
    </label>
    <div class="row">
      <small id="paste-note" class="muted">"A bib and a time of day on each line."</small>
      <button class="end" disabled={@text.is_blank()}>"Save all"</button>
    </div>
    <div class="outcome" role="status">
      if @outcome is some(:accepted(times, skipped)) {
        <p>
          "{times.size.with_noun("runner", "runners")} timed, {skipped.size} skipped"
          if skipped.size > 0 { " because the finish mat read them" }
          "."
        </p>
      } else if @outcome is some(:rejected(lines)) {
        <p class="danger">"Nothing was saved."</p>
        <ul>
          for line in lines {
            <li><b>"Line {line.number}: "</b>{wording.problem(line.problem)}</li>
          }
        </ul>
      }
    </div>
  </form>
}
