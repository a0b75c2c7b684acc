// One runner's crossing of each mat.
import fields
import extra/data_table
import ../rules/course { Mat, mat_count, mat_name }
import ../rules/review { Entry }
import ../wording

data SplitRow { mat: Text, time: Text, pace: Text, source: Text, is_estimated: Bool }
SplitRow is fields.Fields

fn row_at(entry: Entry, mat: Mat) -> SplitRow {
  crossing = entry.run.crossings[mat]
  reads = entry.run.runner.readings.count(reading => reading.mat == mat)
  SplitRow {
    mat: mat_name(mat),
    time: wording.crossing_time(crossing),
    pace: entry.splits.get(mat - 1).map(split => wording.split_pace(split)) else "",
    source: match crossing {
      :recorded(_) => reads.with_noun("read", "reads")
      :by_hand(_) => "the crew"
      :estimated(_) => "estimated"
      :not_reached => "not seen"
    },
    is_estimated: crossing is :estimated(_),
  }
}

pub view SplitsTable(entry: Entry) {
  live rows = List.filled_by(mat_count, mat => row_at(entry, mat))
  live columns = [
    data_table.column("mat", "Mat", sortable: false),
    data_table.column("time", "Crossed", sortable: false, numeric: true),
    data_table.column("pace", "Pace", sortable: false, numeric: true),
    data_table.column("source", "From", sortable: false),
  ]
  live table = data_table.table(@rows, row => row.mat, @columns)

  <data_table.Table table={@table} label="Splits" cards={false} class="splits">
    view cell(row, field) {
      <span class.guessed={row.is_estimated}>{@table.cell_text(row, field)}</span>
    }
  </data_table.Table>
}
