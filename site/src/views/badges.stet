// The badges that say where a run stands.
import icons { Icon }
import ../rules/review { Entry }
import ../rules/status { status_of }
import ../rulings

// For the list and the card, which show flags and excuses in their own ways. No award waits on a
// run that has a verdict.
pub view StatusBadge(entry: Entry) {
  status = status_of(entry, rulings.verdicts.get(entry.bib))

  if rulings.holds_up_award(entry.bib) {
    <AwardWaitsBadge/>
  } else if status is not (:flagged | :excused | :clear) {
    <span class="badge" class.success={status is :stands | :left_untimed}>{status.label}</span>
  }
}

pub view AwardWaitsBadge() {
  <span class="badge danger"><Icon name={icons.trophy}/>"Award waits"</span>
}
