import ./parcel { NewTray, Parcel }
import ./readings { Reading, TrayId }
import ./shift { LogEntry, Refusal, Shift, Supervisor }
import ./weighing { Count, Scale, Weighing, Weight }

pub const blank = NewTray {}
pub const floor_two = Supervisor { name: "Floor Two", scale: :hundredths }

pub fn weighed(stones: Count, weight: Weight, scale: Scale = :hundredths) -> Weighing {
  Weighing { stones, weight, scale }
}

pub fn logged(stones: Count, weight: Weight) -> NewTray {
  NewTray { logged: weighed(stones, weight) }
}

// 0 is split into 1 and 2, which are logged. Then 1 goes into 3 and 4, and 2 into 5 and 6, which
// aren't.
pub fn two_branches() -> Parcel {
  var parcel = Parcel("Two branches", weighed(30, 30))
  parcel.sort([0], [logged(10, 10), logged(20, 20)])
  parcel.sort([1], [blank, blank])
  parcel.sort([2], [blank, blank])
  parcel
}

// This is for the audit, which looks only at a reading's tray and figures.
pub fn reading_of(tray: Int, weighing: Weighing, parcel: Int = 0) -> Reading {
  Reading { tray: TrayId { parcel, tray }, round: 0, weighing, seal: "", at: Moment.epoch() }
}

pub fn shift_after(entries: [LogEntry]) -> Shift {
  var shift = Shift("Naledi", :hundredths, Moment.epoch())
  for entry in entries { shift.log(entry, shift.started) }
  shift
}

// This is in the shift's round, by whoever's turn it is. The seals go S0, S1 and so on.
pub fn next_reading(shift: Shift, tray: TrayId, weighing: Weighing) -> Reading {
  Reading {
    ..reading_of(tray.tray, weighing, parcel: tray.parcel),
    round: shift.round,
    seal: "S{shift.sealings().size}",
    by: shift.reader() else :sorter,
  }
}

pub fn read_next(edit shift: Shift, weighing: Weighing) {
  tray = shift.due.first() else fail Refusal.out_of_date
  shift.record(next_reading(shift, tray, weighing))
}
