// Where a run stands. Every badge, and the spreadsheet, goes by this.
import ./awards { Verdict }
import ./review { Entry }

pub table Status | label: Str {
  withheld       | "Withheld"
  stands         | "Stands"
  left_untimed   | "Left untimed"
  flagged        | "Flagged"
  hand_timed     | "Hand timed"
  excused        | "Excused"
  clear          | "Clear"
}

pub fn status_of(entry: Entry, verdict: Verdict?) -> Status {
  match verdict {
    some(:withheld) => :withheld
    some(:stands) => if entry.run.official_time() is none { :left_untimed } else { :stands }
    none if entry.is_flagged() => :flagged
    none if entry.run.is_hand_timed() => :hand_timed
    none => if entry.gaps().is_empty() { :clear } else { :excused }
  }
}
