// Lists every figure that was entered in a shift, for a spreadsheet.
import csv
import ./readings { TrayId, codes }
import ./shift { Shift }
import ./sorting { Sorting }
import ./weighing { Weighing }

const header: List<Text> = [
  "Sorter", "Parcel", "Tray", "Color and size", "From", "Stones", "Carats", "Scale step", "Entry",
  "Seal", "Time", "By", "Note",
]

// Returns none while the figures are hidden.
pub fn to_csv(shift: Shift) -> Text? {
  parcels = try shift.figures()
  taken = try shift.shown_readings()
  made = try shift.shown_changes()

  // A spreadsheet would otherwise drop the zeros from a seal such as 00417.
  formats = header.map(name => if name is "Parcel" | "Seal" | "Note" {
    csv.ColumnFormat.words
  } else {
    :general
  })

  var out = csv.Writer.for_people(',', formats)
  out.write_row(header)
  for number, parcel in parcels {
    for tray in parcel.sorting.positions() {
      logged = parcel.logged(tray) else continue
      id = TrayId { parcel: number, tray }
      by = made.last_where(it => it.tray == id).map(it => shift.author_of(it)) else shift.sorter
      entry: List<Text> = [if tray == 0 { "Issued" } else { "Logged" }, "", "", by, ""]
      out.write_row(cells(shift, parcel.sorting, id, logged) + entry)
    }
  }

  // The row has the old figures. Its tray may have gone, so it has no color, size or sources.
  for change in made {
    tray: List<Text> = [shift.sorter, change.reference, change.tray.code(), "", ""]
    entry: List<Text> = [
      change.fate_text(),
      "",
      "{change.at}",
      shift.author_of(change),
      change.reason(),
    ]
    out.write_row(tray + figure_cells(change.was) + entry)
  }

  for reading in taken {
    entry: List<Text> = [
      reading.occasion(),
      reading.seal,
      "{reading.at}",
      shift.reader_of(reading),
      "",
    ]
    sorting = parcels[reading.tray.parcel].sorting
    out.write_row(cells(shift, sorting, reading.tray, reading.weighing) + entry)
  }

  if shift.stage is :signed(signature) {
    entry: List<Text> = [
      "Signed: {signature.settlement.label}",
      "",
      "{signature.at}",
      shift.supervisors_name(),
      signature.note,
    ]
    out.write_row([shift.sorter] + List.filled(header.size - entry.size - 1, "") + entry)
  }

  // Excel needs this mark to read the file as UTF-8.
  "\u{feff}{out.take_text()}"
}

fn cells(shift: Shift, sorting: Sorting, id: TrayId, weighing: Weighing) -> List<Text> {
  tray = sorting.trays[id.tray]
  names: List<Text> = [
    shift.sorter,
    sorting.reference,
    id.code(),
    tray.grade.text(),
    codes(id.parcel, tray.sources),
  ]
  names + figure_cells(weighing)
}

fn figure_cells(weighing: Weighing) -> List<Text> {
  scale = weighing.scale
  ["{weighing.stones}", scale.show(weighing.weight), scale.step_text()]
}
