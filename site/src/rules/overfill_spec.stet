// Says when trays hold too much, without saying how to find them. The claims in overfills.stet,
// audit.stet and shift.stet are in these three terms:
// - `exceeds` is just the arithmetic, for any trays and any sources.
// - `holds_too_much` is the rule. It holds a set of trays against the last weighings of their
//   stones, and is for claiming that no such set is missed.
// - `is_overfilled` is for claiming that nothing is made up. It takes an overfill that was found,
//   whose sources may be further back, and asks that its stones could have come from nowhere else.
import ./balance { is_gain }
import ./overfills { Overfill, is_only_from }
import ./parcel { Parcel }
import ./readings { Reading, TrayId, latest }
import ./sorting { Sorting }
import ./weighing { Weighing }

// A parcel's contents have an item for each tray, which is none if nothing says what it had.
pub spec fn logged_contents(parcel: Parcel) -> [Weighing?] {
  range_list(0, parcel.sorting.trays.size).map(tray => parcel.logged(tray))
}

// A blank tray on the bench has its latest reading. A logged one's is compared with its log.
pub spec fn known_contents(parcel: Parcel, number: Int, readings: [Reading]) -> [Weighing?] {
  range_list(0, parcel.sorting.trays.size).map(tray => {
    if parcel.logged(tray) is none and parcel.sorting.holds_stones(tray) {
      latest(readings, TrayId { parcel: number, tray })
    } else {
      parcel.logged(tray)
    }
  })
}

pub spec fn in_tray(contents: [Weighing?], tray: Int) -> Weighing? { try contents.get(tray) }

pub spec fn exceeds(parcel: Parcel, contents: [Weighing?], filled: [Int], sources: [Int]) -> Bool {
  is_gain(
    sources.filter_map(tray => parcel.logged(tray)),
    filled.filter_map(tray => in_tray(contents, tray)),
  )
}

// Stones can have come from this logged source to the tray through nothing but blank trays.
pub spec fn is_last_weighing(parcel: Parcel, source: Int, tray: Int) -> Bool {
  decreases max(tray, 0)

  filled = parcel.sorting.trays.get(tray) else return false
  any from in filled.sources {
    if parcel.logged(from) is none {
      is_last_weighing(parcel, source, from)
    } else {
      from == source
    }
  }
}

pub spec fn holds_too_much(parcel: Parcel, contents: [Weighing?], set: [Int]) -> Bool {
  opaque
  every_tray = range_list(0, parcel.sorting.trays.size)
  sources = every_tray.filter(source => set.any(tray => is_last_weighing(parcel, source, tray)))
  exceeds(parcel, contents, every_tray.filter(tray => tray > 0 and set.has(tray)), sources)
}

pub spec fn has_no_overfill(parcel: Parcel, contents: [Weighing?]) -> Bool {
  every set: List<Int> { not holds_too_much(parcel, contents, set) }
}

pub spec fn is_overfilled(parcel: Parcel, contents: [Weighing?], found: Overfill) -> Bool {
  bounds_its_trays(parcel, found)
    and (every tray in found.filled { in_tray(contents, tray) is not none })
    and found.read == found.filled.filter(tray => parcel.logged(tray) is none)
    and exceeds(parcel, contents, found.filled, found.sources)
}

// Every way into the trays upstream was logged. The trays that are held against those were filled
// from them alone, and none counts twice.
pub spec fn bounds_its_trays(parcel: Parcel, found: Overfill) -> Bool {
  (sorting, inside) = (parcel.sorting, found.upstream)
  every_tray = range_list(0, sorting.trays.size)
  found.sources == every_tray.filter(it => inside.has(it) and not is_only_from(sorting, it, inside))
    and (every tray in found.sources { parcel.logged(tray) is not none })
    and are_filled_from(sorting, found.filled, inside)
}

pub spec fn are_filled_from(sorting: Sorting, trays: [Int], inside: [Int]) -> Bool {
  (every at in 1..trays.size { trays[at - 1] < trays[at] }) and every tray in trays {
    tray < sorting.trays.size and not inside.has(tray) and is_only_from(sorting, tray, inside)
  }
}
