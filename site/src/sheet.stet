// The results, as rows for the table and as a spreadsheet.
import csv
import fields
import ./rules/awards { Verdicts }
import ./rules/course { mat_count, mat_name }
import ./rules/review { Entry }
import ./wording

// `seconds` is the official time, for sorting, and `time` is how it's written.
pub data ResultRow {
  bib: Int,
  name: Text,
  division: Text,
  wave: Text,
  seconds: Int?,
  time: Text,
  missed: Text,
  status: Text,
}

pub ResultRow is fields.Fields

pub fn row(entry: Entry, verdicts: Verdicts) -> ResultRow {
  runner = entry.run.runner
  ResultRow {
    bib: entry.bib,
    name: runner.name,
    division: runner.division.title,
    wave: runner.wave.letter,
    seconds: entry.run.official_time()?.seconds,
    time: wording.outcome(entry.run),
    missed: entry.gaps.map(gap => mat_name(gap.mat)).join(", "),
    status: status(entry, verdicts),
  }
}

fn status(entry: Entry, verdicts: Verdicts) -> Text {
  if verdicts.get(entry.bib) is some(given) { return wording.verdict(entry, given) }
  if entry.is_flagged() { "Flagged" } else if entry.gaps.is_empty() { "Clear" } else { "Excused" }
}

pub fn to_csv(entries: [Entry], verdicts: Verdicts) -> Text {
  var out = csv.Writer.for_people(',')
  headings: List<Text> = ["Bib", "Name", "Division", "Wave", "Official time", "Status", "Concerns"]
  out.write_row(headings + List.filled_by(mat_count, mat => mat_name(mat)))
  for entry in entries {
    ResultRow { bib, name, division, wave, time, status: state, .. } = row(entry, verdicts)
    concerns = wording.findings(entry).map(finding => finding.headline).join("; ")
    cells: List<Text> = ["{bib}", name, division, wave, time, state, concerns]
    out.write_row(cells + entry.run.crossings.map(wording.crossing_time))
  }

  // Without a byte order mark, Excel would garble the sign that marks an estimate.
  "\u{feff}" + out.take_text()
}
