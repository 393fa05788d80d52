// One parcel's part of the shift record.
import fields
import extra/data_table { column }
import ../rules/balance { Balance, total_stones, total_weight }
import ../rules/findings { ParcelFindings, Result }
import ../rules/parcel { Parcel }
import ../rules/readings { Reading, TrayId, codes, latest }
import ../rules/shift { Shift }
import ../rules/weighing { Scale, Weighing }
import ../rules/wording
import ./heading { ParcelHeading }
import ./log_table { LogTable }
import ./sorting_map { Mark, SortingMap }
import ./tables { all_rows }

pub view ParcelReport(shift: Shift, number: Int, found: ParcelFindings) {
  live taken = shift.shown_readings() else []
  live marks = found.parcel.sorting.positions().map(tray => {
    usual = mark(found.parcel, TrayId { parcel: number, tray }, @taken)
    if found.wrong.has(tray) { Mark { ..usual, tone: :wrong } } else { usual }
  })

  parcel = found.parcel

  <section class="card stack parcel">
    <ParcelHeading number={number} reference={parcel.sorting.reference}/>
    if found.whole is some(whole) {
      <Totals whole={whole} scale={shift.scale}/>
    } else {
      <p class="alert warning">"Some of this parcel's trays weren't weighed back."</p>
      // Neither the map nor a comparison gives these figures, so the screen would lack them.
      for tray in parcel.sorting.on_bench() {
        id = TrayId { parcel: number, tray }
        if parcel.logged(tray) is some(logged) and latest(@taken, id) is none {
          <p class="unread">
            "{id.code()} wasn't weighed back, and was logged as {logged.text()}."
          </p>
        }
      }
    }
    if not found.unchecked.is_empty() {
      <p class="alert warning unchecked">
        "{found.unchecked.map(tray => TrayId { parcel: number, tray }.code()).join(", ")}: logged but not checked. These figures are in no comparison, so don't rely on them."
      </p>
    }
    <Comparisons parcel={parcel} results={found.results} scale={shift.scale}/>
    <SortingMap sorting={parcel.sorting} number={number} marks={@marks}/>
    // On paper this takes the map's place.
    <div class="printed-log">
      <h3>"Trays as logged"</h3>
      <LogTable parcel={parcel} number={number} can_edit={false}/>
    </div>
  </section>
}

fn mark(parcel: Parcel, id: TrayId, taken: [Reading]) -> Mark {
  if not parcel.sorting.holds_stones(id.tray) {
    return Mark { tone: :emptied, detail: parcel.logged(id.tray)?.text() else "Not logged" }
  }

  found = latest(taken, id) else return Mark { tone: :flagged, detail: "Not weighed back" }
  Mark { tone: :done, detail: found.text() }
}

fn total(weighings: [Weighing], scale: Scale) -> Text {
  "{total_stones(weighings).with_noun("stone", "stones")} · {scale.show(total_weight(weighings))} ct"
}

fn difference(compared: Balance, scale: Scale) -> Text {
  "{wording.stone_difference(compared)} · {wording.weight_difference(compared, scale)}"
}

view Totals(whole: Balance, scale: Scale) {
  <dl class="stats">
    <div><dt>"Issued"</dt><dd>{total(whole.went_in, scale)}</dd></div>
    <div><dt>"Weighed back"</dt><dd>{total(whole.came_out, scale)}</dd></div>
    <div><dt>"Difference"</dt><dd>{difference(whole, scale)}</dd></div>
  </dl>
}

data Row {
  id: Text,
  trays: Text,
  against: Text,
  went_in: Text,
  came_out: Text,
  difference: Text,
  allowance: Text,
  agrees: Bool,
}

pub Row is fields.Fields

fn Row.of(result: Result, parcel: Parcel, scale: Scale) -> Row {
  comparison = result.comparison
  compared = comparison.balance
  is_whole = comparison.branch.trays == parcel.sorting.positions()
  Row {
    id: codes(comparison.parcel, comparison.branch.trays),
    trays: if is_whole { "Whole parcel" } else { comparison.text() },
    against: if comparison.branch.on_bench.is_empty() { "Split" } else { "Weigh-back" },
    went_in: total(compared.went_in, scale),
    came_out: total(compared.came_out, scale),
    difference: difference(compared, scale),
    allowance: "{wording.allowance(compared)} from {compared.weighing_count()} weighings",
    agrees: result.agrees,
  }
}

view Comparisons(parcel: Parcel, results: [Result], scale: Scale) {
  var query = all_rows
  live columns = [
    column("trays", "Branch", sortable: false, cell_class: "wrap"),
    column("against", "Checked at"),
    column("went_in", "Went in", sortable: false, numeric: true),
    column("came_out", "Came out", sortable: false, numeric: true),
    column("difference", "Difference", sortable: false, numeric: true),
    column("allowance", "Allowance", sortable: false),
    column("agrees", "Result", cell_class: "card-top"),
  ]
  live rows = results.map(it => Row.of(it, parcel, scale))
  live table = data_table.table(@rows, row => row.id, @columns, @query, on.query: @query = value)

  <data_table.Table
    table={@table}
    label="Comparisons for {parcel.sorting.reference}"
    empty="Nothing could be compared."
  >
    view cell(row, field) {
      match field {
        "agrees" if row.agrees => <span class="badge success">"Agrees"</span>
        "agrees" => <span class="badge danger">"Disagrees"</span>
        else => "{@table.cell_text(row, field)}"
      }
    }
  </data_table.Table>
}
