// Finds trays that were logged with more than there was to fill them. A split that has an unlogged
// tray can't be balanced until the bench is read, and perhaps not then. But its logged trays can
// never hold more than went into it.
import ./balance { Balance }
import ./branches { Branch }
import ./parcel { Parcel }
import ./sorting { Sorting }

// How far back a tray's stones are followed.
type Origin = last_weighings | slip

// In each of these branches, the logged trays that it `passed_on` to hold more than entered it.
pub fn all(parcel: Parcel) -> List<Branch> {
  claim every branch in result { is_overfilled(parcel, branch) }

  var found = List<Branch>()
  for tray in 1..parcel.sorting.trays.size {
    if parcel.logged(tray) is none { continue }
    for origin in Origin.all {
      branch = leading_to(parcel, tray, origin)
      if gave_too_much(parcel, branch) and not found.has(branch) { found.push(branch) }
    }
  }

  found
}

fn leading_to(parcel: Parcel, tray: Int, origin: Origin) -> Branch {
  require 0 <= tray < parcel.sorting.trays.size
  claim bounds_its_trays(parcel, result)

  sorting = parcel.sorting
  var inside = Set.of(sorting.trays[tray].sources)
  for at in reverse 1..tray {
    invariant every later in inside { later <= at or is_traced(parcel, inside, later) }

    if inside.has(at) and (origin == :slip or parcel.logged(at) is none) {
      for source in sorting.trays[at].sources { inside.add(source) }
    }
  }

  prove every it in inside { it == 0 or is_traced(parcel, inside, it) }
  trays = sorting.positions().filter(it => inside.has(it))
  prove every it: Int {
    trays.has(it) == (0 <= it < sorting.trays.size and inside.has(it))
  }

  prove every it in trays {
    parcel.logged(it) is not none or is_only_from(sorting, it, trays)
  }

  Branch {
    trays,
    entering: sorting.positions()
      .filter(it => trays.has(it) and not is_only_from(sorting, it, trays)),
    passed_on: sorting.positions().filter(
      it => not trays.has(it) and is_only_from(sorting, it, trays) and parcel.logged(it) is not none
    ),
    on_bench: [],
  }
}

// The tray was logged, or its stones have been followed back to its sources.
spec fn is_traced(parcel: Parcel, inside: Set<Int>, tray: Int) -> Bool {
  filled = parcel.sorting.trays.get(tray) else return false
  parcel.logged(tray) is not none or every source in filled.sources { inside.has(source) }
}

pub fn is_only_from(sorting: Sorting, tray: Int, others: [Int]) -> Bool {
  tray > 0 and sorting.trays[tray].sources.all(source => others.has(source))
}

fn gave_too_much(parcel: Parcel, branch: Branch) -> Bool {
  claim result == exceeds(parcel, branch)

  compared = Balance {
    went_in: branch.entering.filter_map(tray => parcel.logged(tray)),
    came_out: branch.passed_on.filter_map(tray => parcel.logged(tray)),
  }

  compared.has_gained()
}

pub spec fn is_overfilled(parcel: Parcel, branch: Branch) -> Bool {
  bounds_its_trays(parcel, branch) and exceeds(parcel, branch)
}

// Every way into the branch was logged, and the trays that it passed on to were filled from it
// alone.
pub spec fn bounds_its_trays(parcel: Parcel, branch: Branch) -> Bool {
  (sorting, inside) = (parcel.sorting, branch.trays)
  every_tray = range_list(0, sorting.trays.size)
  branch.entering
      == every_tray.filter(it => inside.has(it) and not is_only_from(sorting, it, inside))
    and branch.passed_on == every_tray.filter(
      it => not inside.has(it)
        and is_only_from(sorting, it, inside)
        and parcel.logged(it) is not none
    )
    and every tray in branch.entering { parcel.logged(tray) is not none }
}

pub spec fn exceeds(parcel: Parcel, branch: Branch) -> Bool {
  went_in = branch.entering.filter_map(tray => parcel.logged(tray))
  came_out = branch.passed_on.filter_map(tray => parcel.logged(tray))
  balance.is_gain(went_in, came_out)
}
