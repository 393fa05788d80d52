// Every reading of a shift, in the order that they were taken.
import fields
import locale
import extra/data_table { column }
import ../rules/shift { Shift }
import ./tables { all_rows }

data Row {
  tray: Text,
  occasion: Text,
  stones: Int,
  carats: Text,
  seal: Text,
  at: Moment,
  by: Text,
  is_final: Bool,
}

pub Row is fields.Fields

fn rows(shift: Shift) -> List<Row> {
  taken = shift.shown_readings() else []
  taken.map(reading => Row {
    tray: reading.tray.code(),
    occasion: reading.occasion(),
    stones: reading.weighing.stones,
    carats: reading.weighing.scale.show(reading.weighing.weight),
    seal: reading.seal,
    at: reading.at,
    by: shift.reader_of(reading),
    is_final: not taken.any(other => other.tray == reading.tray and other.round > reading.round),
  })
}

pub view ReadingsTable(shift: Shift) {
  var query = all_rows
  live columns = [
    column("tray", "Tray"),
    column("occasion", "Reading"),
    column("stones", "Stones"),
    column("carats", "Carats", sortable: false, numeric: true),
    column("seal", "Seal", cell_class: "typed"),
    column("at", "Time"),
    column("by", "By", cell_class: "typed"),
    column("is_final", "Standing", cell_class: "card-top"),
  ]
  live table =
    data_table.table(rows(shift), row => row.seal, @columns, @query, on.query: @query = value)

  <section class="card stack readings">
    <h2>"Every reading"</h2>
    <data_table.Table table={@table} label="Readings" empty="No tray was weighed back.">
      view cell(row, field) {
        match field {
          "tray" => <span class="code">{row.tray}</span>
          "at" => "{locale.moment_time(row.at)}"
          "is_final" if row.is_final => <span class="badge">"Final"</span>
          "is_final" => <span class="badge warning">"Rechecked"</span>
          else => "{@table.cell_text(row, field)}"
        }
      }
    </data_table.Table>
  </section>
}
