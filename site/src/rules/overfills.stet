// Finds trays that hold more than there was to fill them. A split that has an unlogged tray can't
// be balanced until the bench is read, and even then a total can hide one tray's excess behind
// another's shortage. But no set of trays can hold more than the last weighings of their stones.
//
// Each overfill is given as a branch. Its `trays` are those that the stones came through, and its
// `passed_on` and `on_bench` are the logged and the read trays that hold more than entered those.
import ./audit
import ./audit_spec { is_fully_read }
import ./balance { Measure, rounding_step }
import ./branches { Branch }
import ./overfill_spec { has_no_overfill, held, holds_too_much, is_last_weighing }
import ./parcel { Parcel }
import ./readings { Reading, TrayId, latest }
import ./sorting { Sorting }
import ./supply { Supply, total }
import ./weighing { Weighing }

part proofs/overfills

// How far back a tray's stones are followed.
type Origin = last_weighings | slip

// Returns the overfills that the log shows by itself.
pub fn in_log(parcel: Parcel) -> List<Branch> {
  claim every branch in result { is_overfilled(parcel, 0, branch, []) }
  claim if result.is_empty() { has_no_overfill(parcel, 0, []) }

  among(parcel, 0, [], Origin.all, [])
}

// Returns those that it takes readings to show. A tray that's overfilled in the log is left out,
// since it would be too much with any readings.
pub fn in_readings(parcel: Parcel, number: Int, readings: [Reading]) -> List<Branch> {
  claim every branch in result { is_overfilled(parcel, number, branch, readings) }
  claim if result.is_empty() and in_log(parcel).is_empty() {
    has_no_overfill(parcel, number, readings)
  }

  among(parcel, number, readings, [:last_weighings], in_log(parcel).flat_map(it => it.passed_on))
}

fn among(
  parcel: Parcel,
  number: Int,
  readings: [Reading],
  origins: [Origin],
  left_out: [Int],
) -> List<Branch> {
  claim every branch in result { is_overfilled(parcel, number, branch, readings) }
  claim if result.is_empty() and left_out.is_empty() { has_no_overfill(parcel, number, readings) }

  sorting = parcel.sorting
  weighed = sorting.positions().filter(
    tray => tray > 0
      and figures_of(parcel, number, tray, readings) is not none
      and not left_out.has(tray)
  )

  prove every tray in weighed {
    parcel.logged(tray) is not none or latest(readings, TrayId { parcel: number, tray }) is not none
  }

  // One split at a time is tried first, since that's what a sorter can most easily look into.
  var found = List<Branch>()
  for at, tray in weighed {
    if at > 0 and sorting.trays[weighed[at - 1]].sources == sorting.trays[tray].sources { continue }
    for origin in origins {
      branch = leading_to(parcel, [tray], origin, weighed)
      if gave_too_much(parcel, number, branch, readings) and not found.has(branch) {
        found.push(branch)
      }
    }
  }

  loop {
    named = found.flat_map(it => it.passed_on + it.on_bench)
    set = overfilled_set(parcel, number, readings, left_out + named) else return found
    branch = leading_to(parcel, set, :last_weighings, weighed.filter(tray => set.has(tray)))
    if not gave_too_much(parcel, number, branch, readings) { panic("a shortfall is an overfill") }
    found.push(branch)
  }
}

fn figures_of(parcel: Parcel, number: Int, tray: Int, readings: [Reading]) -> Weighing? {
  claim result == held(parcel, number, tray, readings)

  if parcel.logged(tray) is some(logged) { return logged }
  found = try latest(readings, TrayId { parcel: number, tray })
  if parcel.sorting.holds_stones(tray) { found } else { none }
}

// Returns some trays that together have more than the last weighings of their stones.
fn overfilled_set(parcel: Parcel, number: Int, readings: [Reading], left_out: [Int]) -> List<Int>? {
  claim if result is none and left_out.is_empty() { has_no_overfill(parcel, number, readings) }

  stones = supply_of(parcel, number, readings, left_out, :stones)
  if stones.shortfall() is some(set) { return set }
  weight = supply_of(parcel, number, readings, left_out, :weight)
  if weight.shortfall() is some(set) { return set }
  prove every set: List<Int> {
    if left_out.is_empty() { not holds_too_much(parcel, number, set, readings) }
  } by {
    met_needs_hold_no_more(parcel, number, readings, stones, weight, set)
  }

  none
}

fn supply_of(
  parcel: Parcel,
  number: Int,
  readings: [Reading],
  left_out: [Int],
  measure: Measure,
) -> Supply {
  claim if left_out.is_empty() { is_supply_of(result, parcel, number, readings, measure) }

  trays = parcel.sorting.positions()
  Supply {
    needs: trays.map(tray => if tray == 0 or left_out.has(tray) {
      0
    } else {
      measure.least(figures_of(parcel, number, tray, readings))
    }),
    stocks: trays.map(tray => measure.most(parcel.logged(tray))),
    sources: last_weighings(parcel),
  }
}

// Returns the logged trays in which each tray's stones may have been weighed last.
fn last_weighings(parcel: Parcel) -> List<Set<Int>> {
  claim result.size == parcel.sorting.trays.size
  claim every tray, last in result {
    every source in last {
      0 <= source < tray and is_last_weighing(parcel, source, tray)
    }
  }

  var found = List<Set<Int>>()
  for at, tray in parcel.sorting.trays {
    // The trays of one sort share their sources.
    if at > 0 and tray.sources == parcel.sorting.trays[at - 1].sources {
      found.push(copy found[at - 1])
      continue
    }

    var last = Set<Int>()
    for source in tray.sources {
      if parcel.logged(source) is not none {
        last.add(source)
      } else {
        for earlier in found[source] { last.add(earlier) }
      }
    }

    found.push(last)
  }

  found
}

// Follows the stones of the `filled` trays back, and holds any of the `weighed` against them that
// had no others.
fn leading_to(parcel: Parcel, filled: [Int], origin: Origin, weighed: [Int]) -> Branch {
  claim bounds_its_trays(parcel, result)
  claim every tray in result.on_bench { weighed.has(tray) }

  sorting = parcel.sorting
  var inside = Set.of(filled.flat_map(tray => sorting.trays[tray].sources))
  for at in reverse 1..sorting.trays.size {
    invariant every later in inside { later <= at or is_traced(parcel, inside, later) }

    if inside.has(at) and (origin == :slip or parcel.logged(at) is none) {
      for source in sorting.trays[at].sources { inside.add(source) }
    }
  }

  prove every it in inside { it <= 0 or is_traced(parcel, inside, it) }
  trays = sorting.positions().filter(it => inside.has(it))
  prove every it: Int {
    trays.has(it) == (0 <= it < sorting.trays.size and inside.has(it))
  }

  prove every it in trays {
    parcel.logged(it) is not none or is_only_from(sorting, it, trays)
  }

  logged = weighed.filter(it => parcel.logged(it) is not none)
  read_back = weighed.filter(it => parcel.logged(it) is none and sorting.holds_stones(it))
  Branch {
    trays,
    entering: sorting.positions()
      .filter(it => trays.has(it) and not is_only_from(sorting, it, trays)),
    passed_on: filled_from(sorting, trays, logged),
    on_bench: filled_from(sorting, trays, read_back),
  }
}

fn filled_from(sorting: Sorting, inside: [Int], candidates: [Int]) -> List<Int> {
  claim are_filled_from(sorting, result, inside) and every tray in result { candidates.has(tray) }

  sorting.positions()
    .filter(it => candidates.has(it) and not inside.has(it) and is_only_from(sorting, it, inside))
}

// The tray was logged, or its stones have been followed back to its sources.
spec fn is_traced(parcel: Parcel, inside: Set<Int>, tray: Int) -> Bool {
  filled = parcel.sorting.trays.get(tray) else return false
  parcel.logged(tray) is not none or every source in filled.sources { inside.has(source) }
}

pub fn is_only_from(sorting: Sorting, tray: Int, others: [Int]) -> Bool {
  tray > 0 and sorting.trays[tray].sources.all(source => others.has(source))
}

fn gave_too_much(parcel: Parcel, number: Int, branch: Branch, readings: [Reading]) -> Bool {
  claim result == exceeds(parcel, number, branch, readings)

  audit.balance_of(parcel, number, branch, readings).has_gained()
}

pub spec fn is_overfilled(
  parcel: Parcel,
  number: Int,
  branch: Branch,
  readings: [Reading],
) -> Bool {
  bounds_its_trays(parcel, branch)
    and is_fully_read(number, branch, readings)
    and exceeds(parcel, number, branch, readings)
}

// Every way into the branch was logged. The trays that are held against it were filled from it
// alone, and none of them counts twice.
pub spec fn bounds_its_trays(parcel: Parcel, branch: Branch) -> Bool {
  (sorting, inside) = (parcel.sorting, branch.trays)
  every_tray = range_list(0, sorting.trays.size)
  branch.entering
      == every_tray.filter(it => inside.has(it) and not is_only_from(sorting, it, inside))
    and (every tray in branch.entering { parcel.logged(tray) is not none })
    and are_filled_from(sorting, branch.passed_on, inside)
    and (every tray in branch.passed_on { parcel.logged(tray) is not none })
    and are_filled_from(sorting, branch.on_bench, inside)
    and every tray in branch.on_bench { parcel.logged(tray) is none and sorting.holds_stones(tray) }
}

spec fn are_filled_from(sorting: Sorting, trays: [Int], inside: [Int]) -> Bool {
  (every at in 1..trays.size { trays[at - 1] < trays[at] }) and every tray in trays {
    tray < sorting.trays.size and not inside.has(tray) and is_only_from(sorting, tray, inside)
  }
}

pub spec fn exceeds(parcel: Parcel, number: Int, branch: Branch, readings: [Reading]) -> Bool {
  went_in = branch.entering.filter_map(tray => parcel.logged(tray))
  came_out = branch.passed_on.filter_map(tray => parcel.logged(tray))
    + branch.on_bench.filter_map(tray => latest(readings, TrayId { parcel: number, tray }))
  balance.is_gain(went_in, came_out)
}
