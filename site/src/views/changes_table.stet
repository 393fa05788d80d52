// Every change to figures that had been logged, oldest first.
import fields
import locale
import extra/data_table { column }
import ../rules/shift { Shift }
import ./tables { all_rows }

data Row {
  number: Int,
  tray: Text,
  reference: Text,
  was: Text,
  now: Text,
  at: Moment,
  by: Text,
  reason: Text,
}

pub Row is fields.Fields

fn rows(shift: Shift) -> List<Row> {
  made = shift.shown_changes() else []
  List.filled_by(made.size, number => {
    change = made[number]
    Row {
      number,
      tray: change.tray.code(),
      reference: change.reference,
      was: change.was_text(),
      now: change.fate_text(),
      at: change.at,
      by: shift.author_of(change),
      reason: change.reason(),
    }
  })
}

pub view ChangesTable(shift: Shift) {
  var query = all_rows
  live made = rows(shift)
  live columns = [
    column("tray", "Tray", sortable: false),
    column("reference", "Parcel", sortable: false, cell_class: "typed"),
    column("was", "Was logged as", sortable: false, cell_class: "wrap"),
    column("now", "Change", sortable: false, cell_class: "wrap"),
    column("at", "Time", sortable: false),
    column("by", "By", sortable: false, cell_class: "typed"),
    column("reason", "Reason", sortable: false, cell_class: "wrap typed"),
  ]
  live table =
    data_table.table(@made, row => "{row.number}", @columns, @query, on.query: @query = value)

  <section class="card stack changes">
    <h2>"Changes to the log"</h2>
    if @made.is_empty() {
      <p class="muted">"No change was recorded."</p>
    } else {
      <data_table.Table table={@table} label="Changes to the log">
        view cell(row, field) {
          match field {
            "tray" => <span class="code">{row.tray}</span>
            "at" => "{locale.moment_time(row.at)}"
            else => "{@table.cell_text(row, field)}"
          }
        }
      </data_table.Table>
    }
  </section>
}
