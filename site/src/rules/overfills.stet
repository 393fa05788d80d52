// Finds trays that hold more than there was to fill them. A split that has an unlogged tray can't
// be balanced until the bench is read, and even then a total can hide one tray's excess behind
// another's shortage. But no set of trays can hold more than the last weighings of their stones.
//
// Each overfill is given as a branch. Its `trays` are those that the stones came through, and its
// `passed_on` and `on_bench` are the logged and the read trays that hold more than entered those.
import ./audit
import ./audit_spec { is_fully_read }
import ./balance { Measure }
import ./branches { Branch }
import ./parcel { Parcel }
import ./readings { Reading, TrayId, latest }
import ./sorting { Sorting }
import ./supply { Supply }
import ./weighing { Weighing }

// How far back a tray's stones are followed.
type Origin = last_weighings | slip

// Returns each tray's logged figures, or else its latest reading if it's on the bench.
fn figures_of(parcel: Parcel, number: Int, readings: [Reading]) -> List<Weighing?> {
  claim result.size == parcel.sorting.trays.size
  claim every tray, figures in result {
    figures
      == if parcel.logged(tray) is none and parcel.sorting.holds_stones(tray) {
        latest(readings, TrayId { parcel: number, tray })
      } else {
        parcel.logged(tray)
      }
  }

  parcel.sorting.positions().map(tray => {
    if parcel.logged(tray) is some(logged) { return some(logged) }
    found = try latest(readings, TrayId { parcel: number, tray })
    if parcel.sorting.holds_stones(tray) { some(found) } else { none }
  })
}

// Returns the overfills that the log shows by itself.
pub fn in_log(parcel: Parcel) -> List<Branch> {
  claim every branch in result { is_overfilled(parcel, 0, branch, []) }

  among(parcel, 0, [], Origin.all, [])
}

// Returns those that it takes readings to show. A tray that's overfilled in the log is left out,
// since it would be too much with any readings.
pub fn in_readings(parcel: Parcel, number: Int, readings: [Reading]) -> List<Branch> {
  claim every branch in result { is_overfilled(parcel, number, branch, readings) }

  among(parcel, number, readings, [:last_weighings], in_log(parcel).flat_map(it => it.passed_on))
}

fn among(
  parcel: Parcel,
  number: Int,
  readings: [Reading],
  origins: [Origin],
  left_out: [Int],
) -> List<Branch> {
  claim every branch in result { is_overfilled(parcel, number, branch, readings) }

  (sorting, figures) = (parcel.sorting, figures_of(parcel, number, readings))
  weighed = sorting.positions()
    .filter(tray => tray > 0 and figures[tray] is not none and not left_out.has(tray))

  prove every tray in weighed {
    parcel.logged(tray) is not none or latest(readings, TrayId { parcel: number, tray }) is not none
  }

  // One split at a time is tried first, since that's what a sorter can most easily look into.
  var found = List<Branch>()
  for at, tray in weighed {
    if at > 0 and sorting.trays[weighed[at - 1]].sources == sorting.trays[tray].sources { continue }
    for origin in origins {
      branch = leading_to(parcel, [tray], origin, weighed)
      if gave_too_much(parcel, number, branch, readings) and not found.has(branch) {
        found.push(branch)
      }
    }
  }

  loop {
    named = found.flat_map(it => it.passed_on + it.on_bench)
    set = overfilled_set(parcel, figures, weighed.filter(tray => not named.has(tray)))
      else return found
    branch = leading_to(parcel, set, :last_weighings, weighed.filter(tray => set.has(tray)))
    if not gave_too_much(parcel, number, branch, readings) { panic("a shortfall is an overfill") }
    found.push(branch)
  }
}

// Returns some of these trays that together have more than the last weighings of their stones.
fn overfilled_set(parcel: Parcel, figures: [Weighing?], trays: [Int]) -> List<Int>? {
  (positions, sources) = (parcel.sorting.positions(), last_weighings(parcel))
  for measure in Measure.all {
    supply = Supply {
      needs: positions.map(it => if trays.has(it) { measure.least(figures[it]) } else { 0 }),
      stocks: positions.map(it => measure.most(parcel.logged(it))),
      sources: copy sources,
    }

    if supply.shortfall() is some(set) { return set }
  }

  none
}

// Returns the logged trays in which each tray's stones may have been weighed last.
fn last_weighings(parcel: Parcel) -> List<Set<Int>> {
  var found = List<Set<Int>>()
  for tray in parcel.sorting.trays {
    var last = Set<Int>()
    for source in tray.sources {
      if parcel.logged(source) is not none {
        last.add(source)
      } else {
        for earlier in found[source] { last.add(earlier) }
      }
    }

    found.push(last)
  }

  found
}

// Follows the stones of the `filled` trays back, and holds any of the `weighed` against them that
// had no others.
fn leading_to(parcel: Parcel, filled: [Int], origin: Origin, weighed: [Int]) -> Branch {
  claim bounds_its_trays(parcel, result)
  claim every tray in result.on_bench { weighed.has(tray) }

  sorting = parcel.sorting
  var inside = Set.of(filled.flat_map(tray => sorting.trays[tray].sources))
  for at in reverse 1..sorting.trays.size {
    invariant every later in inside { later <= at or is_traced(parcel, inside, later) }

    if inside.has(at) and (origin == :slip or parcel.logged(at) is none) {
      for source in sorting.trays[at].sources { inside.add(source) }
    }
  }

  prove every it in inside { it <= 0 or is_traced(parcel, inside, it) }
  trays = sorting.positions().filter(it => inside.has(it))
  prove every it: Int {
    trays.has(it) == (0 <= it < sorting.trays.size and inside.has(it))
  }

  prove every it in trays {
    parcel.logged(it) is not none or is_only_from(sorting, it, trays)
  }

  logged = weighed.filter(it => parcel.logged(it) is not none)
  read_back = weighed.filter(it => parcel.logged(it) is none and sorting.holds_stones(it))
  Branch {
    trays,
    entering: sorting.positions()
      .filter(it => trays.has(it) and not is_only_from(sorting, it, trays)),
    passed_on: filled_from(sorting, trays, logged),
    on_bench: filled_from(sorting, trays, read_back),
  }
}

fn filled_from(sorting: Sorting, inside: [Int], candidates: [Int]) -> List<Int> {
  claim are_filled_from(sorting, result, inside) and every tray in result { candidates.has(tray) }

  sorting.positions()
    .filter(it => candidates.has(it) and not inside.has(it) and is_only_from(sorting, it, inside))
}

// The tray was logged, or its stones have been followed back to its sources.
spec fn is_traced(parcel: Parcel, inside: Set<Int>, tray: Int) -> Bool {
  filled = parcel.sorting.trays.get(tray) else return false
  parcel.logged(tray) is not none or every source in filled.sources { inside.has(source) }
}

pub fn is_only_from(sorting: Sorting, tray: Int, others: [Int]) -> Bool {
  tray > 0 and sorting.trays[tray].sources.all(source => others.has(source))
}

fn gave_too_much(parcel: Parcel, number: Int, branch: Branch, readings: [Reading]) -> Bool {
  claim result == exceeds(parcel, number, branch, readings)

  audit.balance_of(parcel, number, branch, readings).has_gained()
}

pub spec fn is_overfilled(
  parcel: Parcel,
  number: Int,
  branch: Branch,
  readings: [Reading],
) -> Bool {
  bounds_its_trays(parcel, branch)
    and is_fully_read(number, branch, readings)
    and exceeds(parcel, number, branch, readings)
}

// Every way into the branch was logged. The trays that are held against it were filled from it
// alone, and none of them counts twice.
pub spec fn bounds_its_trays(parcel: Parcel, branch: Branch) -> Bool {
  (sorting, inside) = (parcel.sorting, branch.trays)
  every_tray = range_list(0, sorting.trays.size)
  branch.entering
      == every_tray.filter(it => inside.has(it) and not is_only_from(sorting, it, inside))
    and (every tray in branch.entering { parcel.logged(tray) is not none })
    and are_filled_from(sorting, branch.passed_on, inside)
    and (every tray in branch.passed_on { parcel.logged(tray) is not none })
    and are_filled_from(sorting, branch.on_bench, inside)
    and every tray in branch.on_bench { parcel.logged(tray) is none and sorting.holds_stones(tray) }
}

spec fn are_filled_from(sorting: Sorting, trays: [Int], inside: [Int]) -> Bool {
  (every at in 1..trays.size { trays[at - 1] < trays[at] }) and every tray in trays {
    tray < sorting.trays.size and not inside.has(tray) and is_only_from(sorting, tray, inside)
  }
}

pub spec fn exceeds(parcel: Parcel, number: Int, branch: Branch, readings: [Reading]) -> Bool {
  went_in = branch.entering.filter_map(tray => parcel.logged(tray))
  came_out = branch.passed_on.filter_map(tray => parcel.logged(tray))
    + branch.on_bench.filter_map(tray => latest(readings, TrayId { parcel: number, tray }))
  balance.is_gain(went_in, came_out)
}
