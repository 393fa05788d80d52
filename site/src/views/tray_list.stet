// The list of a shift's trays, to print for whoever receives them.
import fields
import icons { Icon }
import extra/data_table { column }
import ../rules/shift { Shift }
import ../rules/tray_list { Figures, ParcelList, Total }
import ./heading { ParcelHeading, ShiftHeading }
import ./status_badge { StatusBadge }
import ./tables { all_rows }

// Where the list was opened from, which is where its way back leads.
pub type Origin = shift | home

pub fn has_tray_list(shift: Shift) -> Bool { not shift.sortings().is_empty() }

pub view TrayListLink(address: Str, shift: Shift, origin: Origin = :shift) {
  if has_tray_list(shift) {
    <a
      class={if origin == :home { "button ghost small" } else { "button" }}
      href="?shift={address}&list={origin.name}"
    >
      <Icon name={icons.list_checks}/>"Tray list"
    </a>
  }
}

pub view TrayList(address: Str, shift: Shift, has_other_copy: Bool, origin: Origin) {
  <ShiftHeading title="Tray list" shift={shift}>
    match origin {
      :shift => <a class="button" href="?shift={address}">
        <Icon name={icons.arrow_left}/>"Back to the shift"
      </a>
      :home => <a class="button" href="/"><Icon name={icons.arrow_left}/>"Back to all shifts"</a>
    }
    <button class="primary" on.click={Window.print()}><Icon name={icons.printer}/>"Print"</button>
  </ShiftHeading>
  <p class="row standing">
    <StatusBadge stage={shift.stage} has_other_copy={has_other_copy}/>
    if shift.stage.hides_figures() {
      <span class="muted">"Stones and carats stay hidden until the counting is over."</span>
    }
  </p>
  for number, sorting in shift.sortings() key number {
    <ParcelTrays shift={shift} number={number} reference={sorting.reference}/>
  }
}

view ParcelTrays(shift: Shift, number: Int, reference: Str) {
  live listed = tray_list.of_parcel(shift, number)

  <section class="card stack">
    <ParcelHeading number={number} reference={reference}/>
    <Trays listed={@listed} reference={reference}/>
    <h3>"Totals"</h3>
    <Totals listed={@listed} reference={reference}/>
  </section>
}

const dash = "–"

fn stones(figures: Figures?) -> Text { figures.map(it => "{it.stones}") else dash }

fn carats(figures: Figures?) -> Text { figures.map(it => it.scale.show(it.weight)) else dash }

fn note(figures: Figures?) -> Text {
  if figures?.is_logged == true { "logged" } else { "" }
}

data TrayRow { code: Text, grade: Text, stones: Text, carats: Text, seal: Text, note: Text }
pub TrayRow is fields.Fields

view Trays(listed: ParcelList, reference: Str) {
  var query = all_rows
  live columns = [
    column("code", "Tray", sortable: false),
    column("grade", "Color and size", sortable: false),
    column("stones", "Stones", sortable: false, numeric: true),
    column("carats", "Carats", sortable: false, numeric: true),
    column("note", "Note", sortable: false),
    column("seal", "Seal", sortable: false),
  ]
  live rows = listed.rows.map(row => TrayRow {
    code: row.tray.code(),
    grade: row.grade.text(),
    stones: stones(row.figures),
    carats: carats(row.figures),
    seal: row.seal else dash,
    note: note(row.figures),
  })

  live table = data_table.table(@rows, row => row.code, @columns, @query, on.query: @query = value)

  <data_table.Table class="trays" table={@table} label="Trays of {reference}">
    view cell(row, field) {
      match field {
        "code" => <span class="code">{row.code}</span>
        else => "{@table.cell_text(row, field)}"
      }
    }
  </data_table.Table>
}

data TotalRow { name: Text, trays: Text, stones: Text, carats: Text, note: Text }
pub TotalRow is fields.Fields

fn TotalRow.of(name: Text, total: Total) -> TotalRow {
  TotalRow {
    name,
    trays: "{total.trays}",
    stones: stones(total.figures),
    carats: carats(total.figures),
    note: note(total.figures),
  }
}

view Totals(listed: ParcelList, reference: Str) {
  var query = all_rows
  live columns = [
    column("name", "Color and size", sortable: false),
    column("trays", "Trays", sortable: false, numeric: true),
    column("stones", "Stones", sortable: false, numeric: true),
    column("carats", "Carats", sortable: false, numeric: true),
    column("note", "Note", sortable: false),
  ]
  live rows = listed.grades.map(it => TotalRow.of(it.grade.text(), it.total))
    + [TotalRow.of("Whole parcel", listed.total)]
  live table = data_table.table(@rows, row => row.name, @columns, @query, on.query: @query = value)

  <data_table.Table class="totals" table={@table} label="Totals of {reference}"/>
}
