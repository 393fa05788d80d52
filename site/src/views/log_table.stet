import fields
import icons { Icon }
import extra/data_table { column }
import ../rules/parcel { Parcel }
import ../rules/readings { TrayId, codes }
import ./tables { all_rows }

data Row { tray: Int, code: Text, grade: Text, from: Text, stones: Text, carats: Text, now: Text }
pub Row is fields.Fields

fn rows(parcel: Parcel, number: Int) -> List<Row> {
  parcel.sorting.positions().map(tray => {
    filled = parcel.sorting.trays[tray]
    logged = parcel.logged(tray)
    Row {
      tray,
      code: TrayId { parcel: number, tray }.code(),
      grade: filled.grade.text(),
      from: if tray == 0 { "Issued" } else { codes(number, filled.sources) },
      stones: logged.map(it => "{it.stones}") else "–",
      carats: logged.map(it => it.scale.show(it.weight)) else "–",
      now: if parcel.sorting.holds_stones(tray) { "On the bench" } else { "Emptied" },
    }
  })
}

pub view LogTable(parcel: Parcel, number: Int, can_edit: Bool = true, on.edit: Int) {
  live columns = [
    column("code", "Tray", sortable: false),
    column("grade", "Color and size", sortable: can_edit),
    column("from", "From", sortable: false),
    column("stones", "Stones", sortable: false, numeric: true),
    column("carats", "Carats", sortable: false, numeric: true),
    column("now", "Now", sortable: can_edit),
    data_table.actions_column("Edit"),
  ].filter(it => can_edit or it.field != "actions")
  var query = all_rows
  live table = data_table.table(
    rows(parcel, number),
    row => row.code,
    @columns,
    @query,
    on.query: @query = value,
  )

  <data_table.Table table={@table} label="Trays of {parcel.sorting.reference}">
    view cell(row, field) {
      match field {
        "code" => <span class="code">{row.code}</span>
        "actions" => <button
          class="ghost icon small"
          aria-label="Edit figures for {row.code}"
          on.click={on.edit(row.tray)}
        >
          <Icon name={icons.pencil}/>
        </button>
        else => "{@table.cell_text(row, field)}"
      }
    }
  </data_table.Table>
}
