// Finds trays that hold more than there was to fill them. A split that has a blank tray can't
// be balanced until the bench is read, and even then a total can hide one tray's excess behind
// another's shortage. But no set of trays can hold more than the last weighings of their stones.
//
// There are two searches. One split at a time is tried first, since that's what a sorter can most
// easily look into. The trays that are left are then tried in every set, so that none is missed.
import ./balance { Balance, Measure, is_gain, rounding_step }
import ./overfill_spec {
  are_filled_from, exceeds, has_no_overfill, holds_too_much, in_tray, is_last_weighing,
  is_overfilled, known_contents, logged_contents,
}
import ./parcel { Parcel }
import ./readings { Reading, TrayId, latest }
import ./sorting { Sorting }
import ./supply { Supply, total }
import ./weighing { Weighing }

part proofs/overfills

pub data Overfill {
  parcel: Int,
  // The trays that together hold too much.
  filled: List<Int>,
  // Those of them that are blank, and so are judged by their readings.
  read: List<Int>,
  // The logged trays that they're held against.
  sources: List<Int>,
  // The sources, and the trays that the stones came through from those.
  upstream: List<Int>,
  balance: Balance,
}

// How far back a tray's stones are followed.
type Depth = last_weighings | slip

// Returns the overfills that the log shows by itself. A split is held against the slip too.
pub fn in_log(parcel: Parcel, number: Int) -> List<Overfill> {
  claim every found in result { is_overfilled(parcel, logged_contents(parcel), found) }
  claim if result.is_empty() { has_no_overfill(parcel, logged_contents(parcel)) }

  contents = parcel.sorting.positions().map(tray => parcel.logged(tray))
  weighed = weighed_trays(contents)
  var found = List<Overfill>()
  for tray in first_of_each_split(parcel.sorting, weighed) {
    invariant every it in found { is_overfilled(parcel, contents, it) }

    for depth in Depth.all {
      invariant every it in found { is_overfilled(parcel, contents, it) }

      upstream = upstream_of(parcel, [tray], depth)
      add_if_new(edit found, fed_by(parcel, number, contents, upstream, weighed))
    }
  }

  found + in_any_set(parcel, number, contents, trays_of(found))
}

// Returns those that it takes readings to show. A tray that's overfilled in the log is left out,
// since it would be too much with any readings.
pub fn in_readings(parcel: Parcel, number: Int, readings: [Reading]) -> List<Overfill> {
  spec known = known_contents(parcel, number, readings)
  claim every found in result { is_overfilled(parcel, known, found) }
  claim if result.is_empty() and in_log(parcel, number).is_empty() {
    has_no_overfill(parcel, known)
  }

  contents = with_readings(parcel, number, readings)
  named = trays_of(in_log(parcel, number))
  weighed = weighed_trays(contents).filter(tray => not named.has(tray))
  var found = List<Overfill>()
  for tray in first_of_each_split(parcel.sorting, weighed) {
    upstream = upstream_of(parcel, [tray], :last_weighings)
    add_if_new(edit found, fed_by(parcel, number, contents, upstream, weighed))
  }

  found + in_any_set(parcel, number, contents, named + trays_of(found))
}

fn with_readings(parcel: Parcel, number: Int, readings: [Reading]) -> List<Weighing?> {
  claim result == known_contents(parcel, number, readings)

  parcel.sorting.positions().map(tray => {
    if parcel.logged(tray) is some(logged) { return logged }
    found = try latest(readings, TrayId { parcel: number, tray })
    if parcel.sorting.holds_stones(tray) { found } else { none }
  })
}

// The first tray is left out, since nothing went before the slip.
fn weighed_trays(contents: [Weighing?]) -> List<Int> {
  List.filled_by(contents.size, at => Int(at)).filter(it => it > 0 and contents[it] is not none)
}

fn first_of_each_split(sorting: Sorting, trays: [Int]) -> List<Int> {
  var firsts = List<Int>()
  for at, tray in trays {
    if at == 0 or sorting.trays[trays[at - 1]].sources != sorting.trays[tray].sources {
      firsts.push(tray)
    }
  }

  firsts
}

fn add_if_new(edit found: List<Overfill>, another: Overfill?) {
  if another is some(it) and not found.has(it) { found.push(it) }
}

fn trays_of(found: [Overfill]) -> List<Int> { found.flat_map(it => it.filled) }

// Returns overfills among the trays that aren't `named` yet, until no set of the rest has one.
fn in_any_set(parcel: Parcel, number: Int, contents: [Weighing?], named: [Int]) -> List<Overfill> {
  require contents.size == parcel.sorting.trays.size
  claim every found in result { is_overfilled(parcel, contents, found) }
  claim if result.is_empty() and named.is_empty() { has_no_overfill(parcel, contents) }

  var found = List<Overfill>()
  loop {
    set = overfilled_set(parcel, contents, named + trays_of(found)) else return found
    upstream = upstream_of(parcel, set, :last_weighings)
    weighed = weighed_trays(contents).filter(tray => set.has(tray))
    found.push(
      fed_by(parcel, number, contents, upstream, weighed) else panic("a shortfall is an overfill")
    )
  }
}

// Returns some trays that together have more than the last weighings of their stones.
fn overfilled_set(parcel: Parcel, contents: [Weighing?], named: [Int]) -> List<Int>? {
  require contents.size == parcel.sorting.trays.size
  claim if result is none and named.is_empty() { has_no_overfill(parcel, contents) }

  stones = supply_of(parcel, contents, named, :stones)
  if stones.shortfall() is some(set) { return set }
  weight = supply_of(parcel, contents, named, :weight)
  if weight.shortfall() is some(set) { return set }
  prove every set: List<Int> {
    if named.is_empty() { not holds_too_much(parcel, contents, set) }
  } by {
    met_needs_hold_no_more(parcel, contents, stones, weight, set)
  }

  none
}

fn supply_of(parcel: Parcel, contents: [Weighing?], named: [Int], measure: Measure) -> Supply {
  require contents.size == parcel.sorting.trays.size
  claim if named.is_empty() { is_supply_of(result, parcel, contents, measure) }

  trays = parcel.sorting.positions()
  Supply {
    needs: trays.map(tray => if tray == 0 or named.has(tray) {
      0
    } else {
      measure.least(contents[tray])
    }),
    stocks: trays.map(tray => measure.most(parcel.logged(tray))),
    sources: last_weighings(parcel),
  }
}

// Returns the logged trays in which each tray's stones may have been weighed last.
fn last_weighings(parcel: Parcel) -> List<Set<Int>> {
  claim result.size == parcel.sorting.trays.size
  claim every tray, last in result {
    every source in last {
      0 <= source < tray and is_last_weighing(parcel, source, tray)
    }
  }

  var found = List<Set<Int>>()
  for at, tray in parcel.sorting.trays {
    // The trays of one sort share their sources.
    if at > 0 and tray.sources == parcel.sorting.trays[at - 1].sources {
      found.push(copy found[at - 1])
      continue
    }

    var last = Set<Int>()
    for source in tray.sources {
      if parcel.logged(source) is not none {
        last.add(source)
      } else {
        for earlier in found[source] { last.add(earlier) }
      }
    }

    found.push(last)
  }

  found
}

// Returns the trays that the stones of the `filled` ones came through.
fn upstream_of(parcel: Parcel, filled: [Int], depth: Depth) -> List<Int> {
  claim is_entered_by_logged(parcel, result)

  sorting = parcel.sorting
  var inside = Set.of(filled.flat_map(tray => sorting.trays[tray].sources))
  for at in reverse 1..sorting.trays.size {
    invariant every later in inside { later <= at or is_traced(parcel, inside, later) }

    if inside.has(at) and (depth == :slip or parcel.logged(at) is none) {
      for source in sorting.trays[at].sources { inside.add(source) }
    }
  }

  prove every it in inside { it <= 0 or is_traced(parcel, inside, it) }
  trays = sorting.positions().filter(it => inside.has(it))
  prove every it: Int {
    trays.has(it) == (0 <= it < sorting.trays.size and inside.has(it))
  }

  trays
}

// Holds any of the `weighed` trays that were filled only from `upstream` against what entered that.
fn fed_by(
  parcel: Parcel,
  number: Int,
  contents: [Weighing?],
  upstream: [Int],
  weighed: [Int],
) -> Overfill? {
  proved require is_entered_by_logged(parcel, upstream)
  proved require every tray in weighed { 0 <= tray < contents.size and contents[tray] is not none }
  claim if result is some(found) {
    is_overfilled(parcel, contents, found) and every tray in found.filled { weighed.has(tray) }
  }

  sorting = parcel.sorting
  filled = filled_from(sorting, upstream, weighed)
  sources =
    sorting.positions().filter(it => upstream.has(it) and not is_only_from(sorting, it, upstream))
  balance = balance_of(parcel, contents, filled, sources)
  if not balance.has_gained() { return none }

  read = filled.filter(tray => parcel.logged(tray) is none)
  Overfill { parcel: number, filled, read, sources, upstream, balance }
}

fn balance_of(parcel: Parcel, contents: [Weighing?], filled: [Int], sources: [Int]) -> Balance {
  claim is_gain(result.went_in, result.came_out) == exceeds(parcel, contents, filled, sources)

  Balance {
    went_in: sources.filter_map(tray => parcel.logged(tray)),
    came_out: filled.filter_map(tray => contents[tray]),
  }
}

fn filled_from(sorting: Sorting, inside: [Int], candidates: [Int]) -> List<Int> {
  claim are_filled_from(sorting, result, inside) and every tray in result { candidates.has(tray) }

  sorting.positions()
    .filter(it => candidates.has(it) and not inside.has(it) and is_only_from(sorting, it, inside))
}

spec fn is_entered_by_logged(parcel: Parcel, trays: [Int]) -> Bool {
  every tray in trays {
    parcel.logged(tray) is not none or is_only_from(parcel.sorting, tray, trays)
  }
}

// The tray was logged, or its stones have been followed back to its sources.
spec fn is_traced(parcel: Parcel, inside: Set<Int>, tray: Int) -> Bool {
  filled = parcel.sorting.trays.get(tray) else return false
  parcel.logged(tray) is not none or every source in filled.sources { inside.has(source) }
}

pub fn is_only_from(sorting: Sorting, tray: Int, others: [Int]) -> Bool {
  tray > 0 and sorting.trays[tray].sources.all(source => others.has(source))
}
