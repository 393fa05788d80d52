// Says when a shift should balance, and which trays a recheck should open. The claims in audit.stet
// and shift.stet are in these terms.
import ./balance { agree }
import ./branch_spec { is_branch }
import ./branches { Branch }
import ./overfills
import ./parcel { Parcel }
import ./readings { Reading, TrayId, latest, most_readings }

// Only the weighings at a branch's edges count, and of a tray's readings only the latest.
pub spec fn edges_agree(parcel: Parcel, number: Int, branch: Branch, readings: [Reading]) -> Bool {
  opaque
  agree(
    branch.entering.filter_map(tray => parcel.logged(tray)),
    branch.passed_on.filter_map(tray => parcel.logged(tray))
      + branch.on_bench.filter_map(tray => latest(readings, TrayId { parcel: number, tray })),
  )
}

pub spec fn is_all_read(parcel: Parcel, number: Int, readings: [Reading]) -> Bool {
  every tray in 0..parcel.sorting.trays.size {
    if parcel.sorting.holds_stones(tray) {
      latest(readings, TrayId { parcel: number, tray }) is not none
    }
  }
}

pub spec fn parcel_balances(parcel: Parcel, number: Int, readings: [Reading]) -> Bool {
  is_all_read(parcel, number, readings)
    and overfills.in_log(parcel, number).is_empty()
    and overfills.in_readings(parcel, number, readings).is_empty()
    and every branch: Branch {
      if is_branch(parcel, branch) { edges_agree(parcel, number, branch, readings) }
    }
}

pub spec fn shift_balances(parcels: [Parcel], readings: [Reading]) -> Bool {
  every number, parcel in parcels { parcel_balances(parcel, number, readings) }
}

// The branch disagrees, and still has trays to weigh.
pub spec fn disagrees_on_bench(
  parcels: [Parcel],
  number: Int,
  branch: Branch,
  readings: [Reading],
) -> Bool {
  opaque
  parcel = parcels.get(number) else return false
  is_branch(parcel, branch)
    and not branch.on_bench.is_empty()
    and (not edges_agree(parcel, number, branch, readings)
      or is_overread(parcel, number, branch, readings))
}

// The branch has all of the readings that show some overfill. Its totals may well match.
pub spec fn is_overread(parcel: Parcel, number: Int, branch: Branch, readings: [Reading]) -> Bool {
  any overfill in overfills.in_readings(parcel, number, readings) {
    not overfill.read.is_empty() and every tray in overfill.read { branch.on_bench.has(tray) }
  }
}

pub spec fn lies_within(narrow: Branch, wide: Branch) -> Bool {
  opaque
  narrow.trays.size < wide.trays.size and every tray in narrow.trays { wide.trays.has(tray) }
}

// A branch is let off if a narrower one inside it disagrees too.
pub spec fn is_to_blame(
  parcels: [Parcel],
  number: Int,
  branch: Branch,
  readings: [Reading],
) -> Bool {
  disagrees_on_bench(parcels, number, branch, readings) and every narrow: Branch {
    not (lies_within(narrow, branch) and disagrees_on_bench(parcels, number, narrow, readings))
  }
}

pub spec fn is_suspected(parcels: [Parcel], id: TrayId, readings: [Reading]) -> Bool {
  any branch: Branch {
    is_to_blame(parcels, id.parcel, branch, readings) and branch.trays.has(id.tray)
  }
}

pub spec fn is_on_bench(parcels: [Parcel], id: TrayId) -> Bool {
  0 <= id.parcel < parcels.size and parcels[id.parcel].sorting.holds_stones(id.tray)
}

// A tray is read a third time only if its first two readings disagree, and never a fourth.
pub spec fn may_be_read_again(readings: [Reading], id: TrayId) -> Bool {
  opaque

  claim if result { readings.count(it => it.tray == id) < most_readings }

  taken = readings.filter(it => it.tray == id)
  taken.size < 2 or (taken.size == 2 and not agree([taken[0].weighing], [taken[1].weighing]))
}

pub spec fn needs_recheck(parcels: [Parcel], id: TrayId, readings: [Reading]) -> Bool {
  is_suspected(parcels, id, readings)
    and is_on_bench(parcels, id)
    and may_be_read_again(readings, id)
}

// An unread tray isn't a loss, so only a fully read branch is held against a shift that's handed
// over. Any narrower branch inside such a one is fully read too.
pub spec fn is_suspected_at_hand_over(parcels: [Parcel], id: TrayId, readings: [Reading]) -> Bool {
  any branch: Branch {
    is_to_blame(parcels, id.parcel, branch, readings)
      and is_fully_read(id.parcel, branch, readings)
      and branch.trays.has(id.tray)
  }
}

pub spec fn is_fully_read(number: Int, branch: Branch, readings: [Reading]) -> Bool {
  every tray in branch.on_bench {
    latest(readings, TrayId { parcel: number, tray }) is not none
  }
}

// It doesn't matter how often the tray has been read.
pub spec fn needs_blind_count(parcels: [Parcel], id: TrayId, readings: [Reading]) -> Bool {
  is_on_bench(parcels, id)
    and (latest(readings, id) is none or is_suspected_at_hand_over(parcels, id, readings))
}
