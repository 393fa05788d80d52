// Says when a shift should balance, and which trays a recheck should open. The claims in audit.stet
// and shift.stet are in these terms.
import ./balance { agree }
import ./branch_spec { is_branch }
import ./branches { Branch }
import ./parcel { Parcel }
import ./readings { Reading, TrayId, latest }

// Only the weighings at a branch's edges count, and of a tray's readings only the latest.
pub spec fn edges_agree(parcel: Parcel, number: Int, branch: Branch, readings: [Reading]) -> Bool {
  opaque
  agree(
    branch.entering.filter_map(tray => parcel.logged(tray)),
    branch.passed_on.filter_map(tray => parcel.logged(tray))
      + branch.on_bench.filter_map(tray => latest(readings, TrayId { parcel: number, tray })),
  )
}

pub spec fn is_all_read(parcel: Parcel, number: Int, readings: [Reading]) -> Bool {
  every tray in 0..parcel.sorting.trays.size {
    if parcel.sorting.holds_stones(tray) {
      latest(readings, TrayId { parcel: number, tray }) is not none
    }
  }
}

pub spec fn parcel_balances(parcel: Parcel, number: Int, readings: [Reading]) -> Bool {
  is_all_read(parcel, number, readings) and every branch: Branch {
    if is_branch(parcel, branch) { edges_agree(parcel, number, branch, readings) }
  }
}

pub spec fn shift_balances(parcels: [Parcel], readings: [Reading]) -> Bool {
  every number, parcel in parcels { parcel_balances(parcel, number, readings) }
}
