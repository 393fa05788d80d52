// Compares the readings with the log, and works out where a difference lies.
import ./audit_spec { edges_agree, parcel_balances, shift_balances }
import ./balance { Balance }
import ./branches { Branch }
import ./parcel { Parcel }
import ./readings { Reading, TrayId, codes, is_settled, latest }

// No comparison spans two parcels, so an error in one can't cancel an error in another.
pub data Comparison { parcel: Int, branch: Branch, balance: Balance }

// A branch's balance has only the weighings at its edges, and not those inside it or elsewhere.
pub fn balance_of(parcel: Parcel, number: Int, branch: Branch, readings: [Reading]) -> Balance {
  passed_on = branch.passed_on.filter_map(tray => parcel.logged(tray))
  read_back = branch.on_bench.filter_map(tray => latest(readings, TrayId { parcel: number, tray }))
  Balance {
    went_in: branch.entering.filter_map(tray => parcel.logged(tray)),
    came_out: passed_on + read_back,
  }
}

pub fn is_balanced(parcels: [Parcel], readings: [Reading]) -> Bool {
  claim result == (every number, parcel in parcels { is_accounted_for(parcel, number, readings) })
  claim result == shift_balances(parcels, readings)

  for number, parcel in parcels {
    if not is_accounted_for(parcel, number, readings) { return false }
  }

  true
}

pub fn is_accounted_for(parcel: Parcel, number: Int, readings: [Reading]) -> Bool {
  claim result == parcel_balances(parcel, number, readings)

  // These two hold however a branch is defined.
  claim if result { is_all_back(parcel, number, readings) }
  claim if result {
    every tray in parcel.sorting.on_bench() {
      matches_own_log(parcel, TrayId { parcel: number, tray }, readings)
    }
  }

  is_all_read = parcel.sorting.on_bench()
    .all(tray => latest(readings, TrayId { parcel: number, tray }) is not none)
  is_all_read
    and branches.all(parcel).all(branch => branch_agrees(parcel, number, branch, readings))
}

fn branch_agrees(parcel: Parcel, number: Int, branch: Branch, readings: [Reading]) -> Bool {
  claim result == edges_agree(parcel, number, branch, readings)

  spec first = TrayId { parcel: number, tray: branch.trays.first() else 0 }
  spec is_one_read_tray =
    branch == branches.single_tray(first.tray) and latest(readings, first) is not none
  claim if result and is_one_read_tray { matches_own_log(parcel, first, readings) }

  compared = balance_of(parcel, number, branch, readings)
  prove if is_one_read_tray
      and parcel.logged(first.tray) is some(logged)
      and latest(readings, first) is some(found) {
    compared.went_in == [logged] and compared.came_out == [found]
  }

  compared.agrees()
}

// The bench holds what was issued. Weighings in between, and older readings, add no allowance.
pub spec fn is_all_back(parcel: Parcel, number: Int, readings: [Reading]) -> Bool {
  bench = parcel.sorting.on_bench()
  balance.agree([parcel.issued], bench.filter_map(tray => latest(readings, TrayId {
    parcel: number,
    tray,
  })))
}

// A tray was read, and agrees with its log if it has one. So two such trays' errors can't cancel.
pub spec fn matches_own_log(parcel: Parcel, id: TrayId, readings: [Reading]) -> Bool {
  found = latest(readings, id) else return false
  logged = parcel.logged(id.tray) else return true
  balance.agree([logged], [found])
}

pub fn compare(parcels: [Parcel], readings: [Reading]) -> List<Comparison> {
  var comparisons = List<Comparison>()
  for number, parcel in parcels {
    for branch in branches.all(parcel) {
      comparisons.push(Comparison {
        parcel: number,
        branch,
        balance: balance_of(parcel, number, branch, readings),
      })
    }
  }

  comparisons
}

pub fn Comparison.is_part_of(self, wider: Comparison) -> Bool {
  @parcel == wider.parcel and @branch.is_part_of(wider.branch)
}

// Names a comparison by its trays, as in "A1 → A3 + A4".
pub fn Comparison.text(self) -> Text {
  from = codes(@parcel, @branch.entering)
  to = codes(@parcel, (@branch.passed_on + @branch.on_bench).sorted())
  if from == to { from } else { "{from} → {to}" }
}

pub fn Comparison.ids(self, trays: [Int]) -> List<TrayId> {
  trays.map(tray => TrayId { parcel: @parcel, tray })
}

// Returns the comparisons that disagree, apart from any that only contain a narrower one that does.
pub fn narrowest(comparisons: [Comparison]) -> List<Comparison> {
  claim every found in result { comparisons.has(found) and not found.balance.agrees() }

  disagreeing = comparisons.filter(it => not it.balance.agrees())
  disagreeing.filter(wide => not disagreeing.any(narrow => narrow.is_part_of(wide)))
}

// Returns the splits whose logged figures disagree among themselves, which no reading can mend.
pub fn mismatches_in_log(parcels: [Parcel]) -> List<Comparison> {
  narrowest(compare(parcels, []).filter(it => it.branch.on_bench.is_empty()))
}

// `suspected` has all the trays of the branches in doubt, and `due` those to open again.
pub data Recheck { suspected: List<TrayId>, due: List<TrayId> }

pub fn plan_recheck(parcels: [Parcel], readings: [Reading]) -> Recheck {
  claim every tray in result.due {
    result.suspected.has(tray) and not is_settled(readings, tray)
  }

  // A branch whose trays have all been emptied has nothing left to weigh.
  weighable = compare(parcels, readings).filter(it => not it.branch.on_bench.is_empty())
  suspected = narrowest(weighable).flat_map(it => it.ids(it.branch.trays))
  due = on_bench(parcels).filter(tray => suspected.has(tray) and not is_settled(readings, tray))
  Recheck { suspected, due }
}

pub fn on_bench(parcels: [Parcel]) -> List<TrayId> {
  var trays = List<TrayId>()
  for number, parcel in parcels {
    trays.append(parcel.sorting.on_bench().map(tray => TrayId { parcel: number, tray }))
  }

  trays
}
