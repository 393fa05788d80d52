// Says when a set of trays holds too much, without saying how to find one. The claims in
// overfills.stet, audit.stet and shift.stet are in these terms.
import ./balance { is_gain }
import ./parcel { Parcel }
import ./readings { Reading, TrayId, latest }
import ./weighing { Weighing }

// Stones can have come from this logged source to the tray through nothing but blank trays.
pub spec fn is_last_weighing(parcel: Parcel, source: Int, tray: Int) -> Bool {
  decreases max(tray, 0)

  filled = parcel.sorting.trays.get(tray) else return false
  any from in filled.sources {
    if parcel.logged(from) is none {
      is_last_weighing(parcel, source, from)
    } else {
      from == source
    }
  }
}

// A blank tray on the bench has its latest reading. A logged one's is compared with its log.
pub spec fn held(parcel: Parcel, number: Int, tray: Int, readings: [Reading]) -> Weighing? {
  if parcel.logged(tray) is none and parcel.sorting.holds_stones(tray) {
    latest(readings, TrayId { parcel: number, tray })
  } else {
    parcel.logged(tray)
  }
}

pub spec fn holds_too_much(parcel: Parcel, number: Int, set: [Int], readings: [Reading]) -> Bool {
  opaque
  every_tray = range_list(0, parcel.sorting.trays.size)
  sources = every_tray.filter(source => set.any(tray => is_last_weighing(parcel, source, tray)))
  filled = every_tray.filter(tray => tray > 0 and set.has(tray))
  is_gain(
    sources.filter_map(tray => parcel.logged(tray)),
    filled.filter_map(tray => held(parcel, number, tray, readings)),
  )
}

pub spec fn has_no_overfill(parcel: Parcel, number: Int, readings: [Reading]) -> Bool {
  every set: List<Int> { not holds_too_much(parcel, number, set, readings) }
}
