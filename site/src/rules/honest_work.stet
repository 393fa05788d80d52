// The other claims are about figures. These are about real stones, and the harm of accusing someone
// who has lost none. They'd fail if audit_spec.stet or branch_spec.stet asked for too much.
import ./audit_spec {
  edges_agree, disagrees_on_bench, is_overread, is_suspected, is_to_blame, lies_within,
  parcel_balances, shift_balances,
}
import ./balance { Measure, agree, rounding_step }
import ./branch_spec { comes_from, has_true_edges, is_branch, is_enclosed }
import ./branches { Branch }
import ./overfill_spec { bounds_its_trays, exceeds, in_tray, known_contents, logged_contents }
import ./overfills { Overfill, is_only_from }
import ./parcel { Parcel }
import ./readings { Reading, TrayId, latest }
import ./sorting { Sorting }
import ./weighing { Weighing }

part proofs/honest_work
part proofs/honest_overfills

// A stone has its true weight in billionths of a carat, and the trays that it passed through.
pub data Stone { weight: Int, route: List<Int> }

spec fn Stone.amount(self, measure: Measure) -> Int {
  if measure == :stones { 1 } else { @weight }
}

// This is what a tray really held.
spec fn real_amount(stones: [Stone], tray: Int, measure: Measure) -> Int {
  stones.sum(stone => if stone.route.has(tray) { stone.amount(measure) } else { 0 })
}

// The count is right, and the weight is off only by the scale's rounding.
spec fn is_true_of(figures: Weighing?, stones: [Stone], tray: Int) -> Bool {
  shown = figures else return false
  step = shown.scale.step.units * 1_000_000
  error = shown.weight.units * 1_000_000 - real_amount(stones, tray, :weight)
  shown.stones == real_amount(stones, tray, :stones) and -step <= 2 * error <= step
}

// The route starts in the parcel, and each tray on it was filled from the one before.
spec fn follows(sorting: Sorting, route: [Int]) -> Bool {
  route.size > 0 and route[0] == 0 and every at in 1..route.size {
    0 <= route[at] < sorting.trays.size and sorting.trays[route[at]].sources.has(route[at - 1])
  }
}

spec fn all_reach_bench(sorting: Sorting, stones: [Stone]) -> Bool {
  every stone in stones {
    stone.weight >= 0
      and follows(sorting, stone.route)
      and sorting.holds_stones(stone.route[stone.route.size - 1])
  }
}

spec fn is_truly_logged(parcel: Parcel, stones: [Stone]) -> Bool {
  all_reach_bench(parcel.sorting, stones) and every tray in 0..parcel.sorting.trays.size {
    parcel.logged(tray) is none or is_true_of(parcel.logged(tray), stones, tray)
  }
}

spec fn is_truly_read(readings: [Reading], id: TrayId, stones: [Stone]) -> Bool {
  is_true_of(latest(readings, id), stones, id.tray)
}

spec fn is_honest(parcel: Parcel, number: Int, readings: [Reading], stones: [Stone]) -> Bool {
  is_truly_logged(parcel, stones) and every tray in 0..parcel.sorting.trays.size {
    if parcel.sorting.holds_stones(tray) {
      is_truly_read(readings, TrayId { parcel: number, tray }, stones)
    }
  }
}

// However the stones were sorted and whichever trays were logged, true figures always balance.
pub proof fn honest_shift_balances(parcels: [Parcel], readings: [Reading], stones: [List<Stone>]) {
  require stones.size == parcels.size
  require every number, parcel in parcels { is_honest(parcel, number, readings, stones[number]) }
  claim shift_balances(parcels, readings)

  prove every number, parcel in parcels { parcel_balances(parcel, number, readings) } by {
    honest_parcel_balances(parcel, number, readings, stones[number])
  }
}

// No tray of an honest parcel is opened again, whatever has gone wrong in the other parcels.
pub proof fn honest_parcel_is_left_alone(
  parcels: [Parcel],
  id: TrayId,
  readings: [Reading],
  stones: [Stone],
) {
  require 0 <= id.parcel < parcels.size
    and is_honest(parcels[id.parcel], id.parcel, readings, stones)
  claim not is_suspected(parcels, id, readings)

  honest_parcel_balances(parcels[id.parcel], id.parcel, readings, stones)
}

// If one tray's reading is all that's wrong in a parcel, any difference is traced to that tray.
pub proof fn lone_error_is_found(
  parcels: [Parcel],
  wrong: TrayId,
  readings: [Reading],
  stones: [Stone],
  branch: Branch,
) {
  require 0 <= wrong.parcel < parcels.size

  spec parcel = parcels[wrong.parcel]

  require is_honest_apart_from(parcel, wrong, readings, stones)
  require is_branch(parcel, branch)
  require not edges_agree(parcel, wrong.parcel, branch, readings)
    or is_overread(parcel, wrong.parcel, branch, readings)

  claim is_suspected(parcels, wrong, readings)

  decreases branch.trays.size

  if not branch.on_bench.has(wrong.tray) {
    true_branch_agrees(parcel, wrong.parcel, branch, readings, stones)
    true_branch_is_not_overread(parcel, wrong.parcel, branch, readings, stones)
  }

  // Any branch that disagrees has the wrong tray in it, and so the narrowest does.
  prove branch.trays.has(wrong.tray) and disagrees_on_bench(parcels, wrong.parcel, branch, readings)
  prove every narrow: Branch {
    if lies_within(narrow, branch) and disagrees_on_bench(parcels, wrong.parcel, narrow, readings) {
      is_suspected(parcels, wrong, readings)
    }
  } by {
    lone_error_is_found(parcels, wrong, readings, stones, narrow)
  }
}

spec fn is_honest_apart_from(
  parcel: Parcel,
  wrong: TrayId,
  readings: [Reading],
  stones: [Stone],
) -> Bool {
  is_truly_logged(parcel, stones) and every tray in 0..parcel.sorting.trays.size {
    if parcel.sorting.holds_stones(tray) and tray != wrong.tray {
      is_truly_read(readings, TrayId { ..wrong, tray }, stones)
    }
  }
}
