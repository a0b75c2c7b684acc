// The results, as rows for the table and as a spreadsheet.
import csv
import fields
import ./rules/awards { Verdicts }
import ./rules/course { finish, mat_count, mat_name }
import ./rules/review { Entry }
import ./rules/status { status_of }
import ./wording

// `seconds` is the official time, for sorting, and `time` is how it's written. `is_open` says that
// the run is flagged and has no verdict.
pub data ResultRow {
  bib: Int,
  name: Text,
  division: Text,
  wave: Text,
  seconds: Int?,
  time: Text,
  missed: Text,
  status: Text,
  is_open: Bool,
}

pub ResultRow is fields.Fields

pub fn row(entry: Entry, verdicts: Verdicts) -> ResultRow {
  claim result.bib == entry.run.runner.bib and result.name == entry.run.runner.name
  claim wording.tells_official_time(result.time, entry.run.runner)
  claim result.seconds == entry.run.official_time()?.seconds
  claim (result.status == "Flagged") == (entry.is_flagged() and not verdicts.has(entry.bib))
  claim result.is_open == (result.status == "Flagged")
  claim (result.status == "Withheld") == (verdicts.get(entry.bib) == :withheld)
  claim (result.status == "Hand timed")
    == (entry.run.is_hand_timed() and not entry.is_flagged() and not verdicts.has(entry.bib))

  runner = entry.run.runner
  status = status_of(entry, verdicts.get(entry.bib))
  var missed = entry.gaps().map(gap => mat_name(gap.mat))
  if entry.run.is_hand_timed() { missed.push(mat_name(finish)) }
  ResultRow {
    bib: entry.bib,
    name: runner.name,
    division: runner.division.title,
    wave: runner.wave.letter,
    seconds: entry.run.official_time()?.seconds,
    time: wording.outcome(entry.run),
    missed: missed.join(", "),
    status: status.label,
    is_open: status == :flagged,
  }
}

// One runner's line of the spreadsheet.
fn cells(entry: Entry, verdicts: Verdicts) -> List<Text> {
  claim result.size == 7 + mat_count and result[0] == "{entry.run.runner.bib}"
  claim wording.tells_official_time(result[4], entry.run.runner)
  claim every mat in 0..mat_count {
    result[7 + mat].starts_with("≈") == (entry.run.crossings[mat] is :estimated(_))
  }

  claim every mat in 0..mat_count {
    result[7 + mat].ends_with(" (hand)") == (entry.run.crossings[mat] is :by_hand(_))
  }

  ResultRow { bib, name, division, wave, time, status, .. } = row(entry, verdicts)
  concerns = wording.findings(entry).map(finding => finding.headline).join("; ")
  summary: List<Text> = ["{bib}", name, division, wave, time, status, concerns]
  summary + entry.run.crossings.map(wording.crossing_time)
}

pub fn to_csv(entries: [Entry], verdicts: Verdicts) -> Text {
  var out = csv.Writer.for_people(',')
  headings: List<Text> = ["Bib", "Name", "Division", "Wave", "Official time", "Status", "Concerns"]
  out.write_row(headings + List.filled_by(mat_count, mat => mat_name(mat)))
  for entry in entries { out.write_row(cells(entry, verdicts)) }

  // Without a byte order mark, Excel would garble the sign that marks an estimate.
  "\u{feff}" + out.take_text()
}
