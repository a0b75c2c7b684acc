// The results of the runners who are shown.
import browser
import icons { Icon }
import extra/data_table { DataTable }
import ../desk
import ../rulings
import ../sheet

fn download() {
  text = sheet.to_csv(desk.with_hand_times, rulings.verdicts)
  Files.download(File([text], "race-{desk.race_number}-results.csv"))
}

pub view Results() {
  live all_rows = desk.with_hand_times.map(entry => sheet.row(entry, rulings.verdicts))
  live rows = @all_rows.filter(row => desk.shown.has(row.bib))
  live columns = [
    data_table.column("name", "Runner"),
    data_table.column("bib", "Bib"),
    data_table.column("division", "Division"),
    data_table.column("wave", "Wave", cell_class: "wide-only"),
    data_table.column("seconds", "Official time", searchable: false),
    data_table.column("missed", "Missed at"),
    data_table.column("status", "Status", filter: true),
  ]
  var query = data_table.Query { page_size: 10 }
  live table = data_table.table(
    @rows,
    row => "{row.bib}",
    @columns,
    @query,
    default_sort: "seconds",
    on.query: @query = value,
  )

  <section id="results" class="panel" aria-labelledby="results-title">
    <header><h2 id="results-title">"Results"</h2><p>"The runners shown in the charts"</p></header>
    <DataTable table={@table} label="Results" cards={false} empty="Nobody passes the filter.">
      view cell(row, field) {
        match field {
          "name" => <button class="link" on.click={desk.select(row.bib)}>{row.name}</button>
          "bib" => "{row.bib}"
          "seconds" => "{row.time}"
          "status" => <span class="badge" class.danger={row.is_open}>{row.status}</span>
          else => "{@table.cell_text(row, field)}"
        }
      }
      view buttons() {
        <button on.click={download()}><Icon name={icons.download}/>"Download all"</button>
      }
    </DataTable>
  </section>
}
