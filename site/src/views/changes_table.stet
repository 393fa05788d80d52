// Every change to figures that had been logged, oldest first.
import fields
import locale
import extra/data_table { column }
import ../rules/changes { Change }
import ./log_table { all_rows }

data Row { number: Int, tray: Text, reference: Text, was: Text, now: Text, at: Moment }
pub Row is fields.Fields

fn rows(made: [Change]) -> List<Row> {
  List.filled_by(made.size, number => {
    change = made[number]
    Row {
      number,
      tray: change.tray.code(),
      reference: change.reference,
      was: change.was_text(),
      now: change.fate_text(),
      at: change.at,
    }
  })
}

pub view ChangesTable(made: [Change]) {
  var query = all_rows
  live columns = [
    column("tray", "Tray", sortable: false),
    column("reference", "Parcel", sortable: false),
    column("was", "Was logged as", sortable: false, cell_class: "wrap"),
    column("now", "Change", sortable: false, cell_class: "wrap"),
    column("at", "Time", sortable: false),
  ]
  live table =
    data_table.table(rows(made), row => "{row.number}", @columns, @query, on.query: @query = value)

  <section class="card stack changes">
    <h2>"Changes to the log"</h2>
    if made.is_empty() {
      <p class="muted">"No change was recorded."</p>
    } else {
      <data_table.Table table={@table} label="Changes to the log">
        view cell(row, field) {
          match field {
            "tray" => <span class="code">{row.tray}</span>
            "at" => "{locale.moment_time(row.at)}"
            else => "{@table.cell_text(row, field)}"
          }
        }
      </data_table.Table>
    }
  </section>
}
