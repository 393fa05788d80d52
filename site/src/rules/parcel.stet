// A parcel's sorting, with the figures that were logged along the way.
import json { Json }
import ./readings { TrayId }
import ./sorting { Grade, Sorting }
import ./weighing { Weighing }

// A tray may be filled without being counted and weighed. A difference then can't be narrowed as
// far.
pub data NewTray { grade: Grade = Grade {}, logged: Weighing? = none }

pub type Parcel {
  pub readonly sorting: Sorting,
  pub readonly issued: Weighing,
  log: Map<Int, Weighing>,
}
  // An undone tray leaves no figures for the next one to inherit.
  claim every tray, _ in @log { 0 < tray < @sorting.trays.size }

pub Parcel is Json

pub fn Parcel.new(reference: Str, issued: Weighing) -> Parcel {
  claim result.logged(0) == issued and result.sorting.trays.size == 1

  Parcel { sorting: Sorting(reference), issued, log: Map() }
}

// Returns what a tray held when it was filled, if that was logged.
pub fn Parcel.logged(self, tray: Int) -> Weighing? {
  if tray == 0 { @issued } else { @log.get(tray) }
}

pub fn Parcel.sort(edit self, sources: [Int], filled: [NewTray]) {
  spec kept = old @sorting.trays.size
  claim if fails { identical(self, old self) }
  claim every tray in 0..kept { @logged(tray) == (old self).logged(tray) }
  claim if succeeds {
    every offset, tray in filled { @logged(kept + offset) == tray.logged }
  }

  first = @sorting.trays.size
  @sorting.sort(sources, filled.map(tray => tray.grade))
  for offset, tray in filled {
    if tray.logged is some(weighing) { @log[first + offset] = weighing }
  }
}

// Logs a tray's figures late, or mends ones that were mistyped.
pub fn Parcel.set_logged(edit self, tray: Int, weighing: Weighing) {
  require 0 <= tray < @sorting.trays.size
  claim @logged(tray) == weighing and @sorting == old @sorting
  claim every other: Int { other == tray or @logged(other) == (old self).logged(other) }

  if tray == 0 { @issued = weighing } else { @log[tray] = weighing }
}

// The first tray has the slip's figures, which can't be blanked.
pub fn Parcel.blank(edit self, tray: Int) {
  require tray > 0
  claim @logged(tray) is none and @sorting == old @sorting
  claim every other: Int { other == tray or @logged(other) == (old self).logged(other) }

  _ = @log.swap_remove(tray)
}

pub fn Parcel.undo_last_sort(edit self) {
  claim every tray in 0..@sorting.trays.size { @logged(tray) == (old self).logged(tray) }

  @sorting.undo_last_sort()
  remaining = @sorting.trays.size
  @log.retain((tray, _) => tray < remaining)
}

pub fn has_tray(parcels: [Parcel], id: TrayId) -> Bool {
  0 <= id.parcel < parcels.size and 0 <= id.tray < parcels[id.parcel].sorting.trays.size
}
