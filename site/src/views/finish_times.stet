// The runners whom the crew should look for in the finish camera's footage.
import fields
import extra/data_table
import ../desk
import ../format
import ../rules/course { mat_name }
import ../rules/untimed { Untimed }
import ../rulings
import ./badges { AwardWaitsBadge }
import ./paste_form { PasteForm }

data UntimedRow { due: Text, bib: Int, name: Text, last_read: Text, award_waits: Bool }
UntimedRow is fields.Fields

fn row_for(runner: Untimed) -> UntimedRow {
  UntimedRow {
    due: format.approximate(format.exact_clock(runner.due)),
    bib: runner.bib,
    name: runner.name,
    last_read: mat_name(runner.last_read),
    award_waits: rulings.holds_up_award(runner.bib),
  }
}

pub view FinishTimes() {
  live everyone = untimed.needing_time(desk.with_hand_times, rulings.verdicts)
  live rows = @everyone.filter(it => desk.shown.has(it.bib)).map(it => row_for(it))
  live hidden = @everyone.size - @rows.size
  live columns = [
    data_table.column("due", "Due", sortable: false),
    data_table.column("bib", "Bib", sortable: false),
    data_table.column("name", "Runner", sortable: false),
    data_table.column("last_read", "Last read", sortable: false),
    data_table.column("award_waits", "Award", sortable: false),
  ]

  // The list is short, so it's all on one page, which scrolls.
  live query = data_table.Query { page_size: desk.with_hand_times.size }
  live table = data_table.table(@rows, row => "{row.bib}", @columns, @query)

  <section id="finish-times" class="panel" aria-labelledby="finish-times-title">
    <header>
      <h2 id="finish-times-title">"Needs a finish time"</h2>
      <p>
        "{@rows.size.with_noun("runner", "runners")}, in the order they were due."
        if @hidden > 0 { " The filter hides {@hidden} more." }
      </p>
    </header>
    <div class="sides">
      <data_table.Table
        table={@table}
        label="Needs a finish time"
        cards={false}
        empty="None of the runners shown needs one."
        class="untimed"
      >
        view cell(row, field) {
          match field {
            "due" => <span class="due">{row.due}</span>
            "bib" => "{row.bib}"
            "name" => <button class="link row-link" on.click={desk.select(row.bib)}>
              {row.name}
            </button>
            "award_waits" => if row.award_waits { <AwardWaitsBadge/> }
            else => "{@table.cell_text(row, field)}"
          }
        }
      </data_table.Table>
      <PasteForm key={desk.race_number}/>
    </div>
  </section>
}
