// Says what a branch is, without saying how to find one. The claims in branches.stet and audit.stet
// are in these terms.
import ./branches { Branch, Reach }
import ./parcel { Parcel }
import ./sorting { Sorting }

// No stone gets into or out of these trays without being logged. Trays that were tipped out
// together are all inside or all outside, and a blank tray is on the same side as its sources.
pub spec fn is_enclosed(parcel: Parcel, trays: [Int]) -> Bool {
  every at, tray in parcel.sorting.trays {
    every source in tray.sources {
      trays.has(source) == comes_from(parcel.sorting, at, trays)
        and (parcel.logged(at) is not none or trays.has(source) == trays.has(at))
    }
  }
}

pub spec fn comes_from(sorting: Sorting, tray: Int, others: [Int]) -> Bool {
  0 <= tray < sorting.trays.size
    and any source in sorting.trays[tray].sources { others.has(source) }
}

// The branch lists its trays, and those at its edges, once each and in order.
pub spec fn has_true_edges(sorting: Sorting, branch: Branch) -> Bool {
  every_tray = range_list(0, sorting.trays.size)
  inside = branch.trays
  inside == every_tray.filter(tray => inside.has(tray))
    and branch.entering == inside.filter(tray => not comes_from(sorting, tray, inside))
    and branch.passed_on
      == every_tray.filter(tray => not inside.has(tray) and comes_from(sorting, tray, inside))
    and branch.on_bench == inside.filter(tray => sorting.holds_stones(tray))
}

pub spec fn surrounds(parcel: Parcel, trays: [Int], start: Int, reach: Reach) -> Bool {
  trays.has(start)
    and is_enclosed(parcel, trays)
    and if reach == :bench {
      every tray in 0..parcel.sorting.trays.size {
        if comes_from(parcel.sorting, tray, trays) { trays.has(tray) }
      }
    }
}

// A tray that the branch could do without would lend it allowance, and let two errors cancel.
pub spec fn is_narrowest(parcel: Parcel, trays: [Int], start: Int, reach: Reach) -> Bool {
  surrounds(parcel, trays, start, reach) and every others: List<Int> {
    if surrounds(parcel, others, start, reach) {
      every tray in trays { others.has(tray) }
    }
  }
}

// A parcel's branches are the narrowest ones around each of its logged trays, for each reach. The
// one that runs from the slip to the bench is the whole parcel.
pub spec fn is_branch(parcel: Parcel, branch: Branch) -> Bool {
  any start in 0..parcel.sorting.trays.size { starts_at(parcel, branch, start) }
}

pub spec fn starts_at(parcel: Parcel, branch: Branch, start: Int) -> Bool {
  opaque
  parcel.logged(start) is not none
    and has_true_edges(parcel.sorting, branch)
    and any reach: Reach { is_narrowest(parcel, branch.trays, start, reach) }
}
