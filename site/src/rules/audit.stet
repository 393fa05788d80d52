// Compares the readings with the log, and works out where a difference lies.
import ./audit_spec {
  edges_agree, is_suspected_at_hand_over, disagrees_on_bench, is_on_bench, is_suspected,
  is_to_blame, lies_within, needs_blind_count, needs_recheck, parcel_balances, shift_balances,
}
import ./balance { Balance }
import ./branch_spec { is_branch }
import ./branches { Branch, is_narrower }
import ./overfill_spec { has_no_overfill, known_contents }
import ./overfills { Overfill }
import ./parcel { Parcel }
import ./readings { Reading, TrayId, codes, is_read_enough, latest }

// No comparison spans two parcels, so an error in one can't cancel an error in another.
pub data Comparison { parcel: Int, branch: Branch, balance: Balance }

// A branch's balance has only the weighings at its edges, and not those inside it or elsewhere.
pub fn balance_of(parcel: Parcel, number: Int, branch: Branch, readings: [Reading]) -> Balance {
  claim balance.agree(result.went_in, result.came_out)
    == edges_agree(parcel, number, branch, readings)

  passed_on = branch.passed_on.filter_map(tray => parcel.logged(tray))
  read_back = branch.on_bench.filter_map(tray => latest(readings, TrayId { parcel: number, tray }))
  Balance {
    went_in: branch.entering.filter_map(tray => parcel.logged(tray)),
    came_out: passed_on + read_back,
  }
}

pub fn is_balanced(parcels: [Parcel], readings: [Reading]) -> Bool {
  claim result == (every number, parcel in parcels { is_accounted_for(parcel, number, readings) })
  claim result == shift_balances(parcels, readings)

  for number, parcel in parcels {
    if not is_accounted_for(parcel, number, readings) { return false }
  }

  true
}

pub fn is_accounted_for(parcel: Parcel, number: Int, readings: [Reading]) -> Bool {
  claim result == parcel_balances(parcel, number, readings)

  // These hold however a branch is defined, and however overfills are looked for.
  claim if result {
    has_no_overfill(parcel, known_contents(parcel, number, readings))
  }

  claim if result { is_all_back(parcel, number, readings) }
  claim if result {
    every tray in parcel.sorting.on_bench() {
      matches_own_log(parcel, TrayId { parcel: number, tray }, readings)
    }
  }

  is_all_read = parcel.sorting.on_bench()
    .all(tray => latest(readings, TrayId { parcel: number, tray }) is not none)
  is_all_read
    and overfills.in_log(parcel, number).is_empty()
    and overfills.in_readings(parcel, number, readings).is_empty()
    and branches.all(parcel).all(branch => branch_agrees(parcel, number, branch, readings))
}

fn branch_agrees(parcel: Parcel, number: Int, branch: Branch, readings: [Reading]) -> Bool {
  claim result == edges_agree(parcel, number, branch, readings)

  spec first = TrayId { parcel: number, tray: branch.trays.first() else 0 }
  spec is_one_read_tray =
    branch == branches.single_tray(first.tray) and latest(readings, first) is not none
  claim if result and is_one_read_tray { matches_own_log(parcel, first, readings) }

  compared = balance_of(parcel, number, branch, readings)
  prove if is_one_read_tray
      and parcel.logged(first.tray) is some(logged)
      and latest(readings, first) is some(found) {
    compared.went_in == [logged] and compared.came_out == [found]
  }

  compared.agrees()
}

// The bench holds what was issued. Weighings in between, and older readings, add no allowance.
pub spec fn is_all_back(parcel: Parcel, number: Int, readings: [Reading]) -> Bool {
  bench = parcel.sorting.on_bench()
  balance.agree([parcel.issued], bench.filter_map(tray => latest(readings, TrayId {
    parcel: number,
    tray,
  })))
}

// A tray was read, and agrees with its log if it has one. So two such trays' errors can't cancel.
pub spec fn matches_own_log(parcel: Parcel, id: TrayId, readings: [Reading]) -> Bool {
  found = latest(readings, id) else return false
  logged = parcel.logged(id.tray) else return true
  balance.agree([logged], [found])
}

pub fn compare(parcels: [Parcel], readings: [Reading]) -> List<Comparison> {
  claim every found in result { is_true_comparison(parcels, found, readings) }
  claim every number, parcel in parcels { has_every_branch(result, parcel, number) }

  var comparisons = List<Comparison>()
  for number, parcel in parcels { comparisons.append(compare_parcel(parcel, number, readings)) }

  comparisons
}

fn compare_parcel(parcel: Parcel, number: Int, readings: [Reading]) -> List<Comparison> {
  claim every found in result {
    found.parcel == number
      and is_branch(parcel, found.branch)
      and found.sides_agree() == edges_agree(parcel, number, found.branch, readings)
  }

  claim has_every_branch(result, parcel, number)

  branches.all(parcel).map(branch => Comparison.of(parcel, number, branch, readings))
}

fn Comparison.of(parcel: Parcel, number: Int, branch: Branch, readings: [Reading]) -> Comparison {
  Comparison { parcel: number, branch, balance: balance_of(parcel, number, branch, readings) }
}

spec fn Comparison.sides_agree(self) -> Bool { balance.agree(@balance.went_in, @balance.came_out) }

// The comparison is of a real branch, and has the result that its edges call for.
spec fn is_true_comparison(parcels: [Parcel], found: Comparison, readings: [Reading]) -> Bool {
  parcel = parcels.get(found.parcel) else return false
  is_branch(parcel, found.branch)
    and found.sides_agree() == edges_agree(parcel, found.parcel, found.branch, readings)
}

spec fn has_branch(comparisons: [Comparison], number: Int, branch: Branch) -> Bool {
  any found in comparisons { found.parcel == number and found.branch == branch }
}

spec fn has_every_branch(comparisons: [Comparison], parcel: Parcel, number: Int) -> Bool {
  every branch: Branch {
    if is_branch(parcel, branch) { has_branch(comparisons, number, branch) }
  }
}

pub fn Comparison.is_part_of(self, wider: Comparison) -> Bool {
  claim result == (@parcel == wider.parcel and lies_within(@branch, wider.branch))

  @parcel == wider.parcel and is_narrower(@branch.trays, wider.branch.trays)
}

// Names a comparison by its trays, as in "A1 → A3 + A4".
pub fn Comparison.text(self) -> Text {
  from = codes(@parcel, @branch.entering)
  to = codes(@parcel, (@branch.passed_on + @branch.on_bench).sorted())
  if from == to { from } else { "{from} → {to}" }
}

pub fn Comparison.ids(self, trays: [Int]) -> List<TrayId> {
  claim every id: TrayId {
    result.has(id) == (id.parcel == @parcel and trays.has(id.tray))
  }

  trays.map(tray => TrayId { parcel: @parcel, tray })
}

pub fn Comparison.is_fully_read(self, readings: [Reading]) -> Bool {
  claim result == audit_spec.is_fully_read(@parcel, @branch, readings)

  @branch.on_bench.all(tray => latest(readings, TrayId { parcel: @parcel, tray }) is not none)
}

// Returns the comparisons that disagree, apart from any that only contain a narrower one that does.
pub fn narrowest(comparisons: [Comparison]) -> List<Comparison> {
  claim every found in result { comparisons.has(found) and not found.balance.agrees() }
  claim every wide in comparisons {
    result.has(wide)
      == (not wide.sides_agree() and every narrow in comparisons {
        narrow.sides_agree()
          or narrow.parcel != wide.parcel
          or not lies_within(narrow.branch, wide.branch)
      })
  }

  innermost(comparisons.filter(it => not it.balance.agrees()))
}

pub fn innermost(comparisons: [Comparison]) -> List<Comparison> {
  claim every wide: Comparison {
    result.has(wide)
      == (comparisons.has(wide) and every narrow in comparisons {
        narrow.parcel != wide.parcel or not lies_within(narrow.branch, wide.branch)
      })
  }

  comparisons.filter(wide => not comparisons.any(narrow => narrow.is_part_of(wide)))
}

// Returns the splits whose logged figures disagree among themselves, which no reading can mend.
pub fn mismatches_in_log(parcels: [Parcel]) -> List<Comparison> {
  narrowest(compare(parcels, []).filter(it => it.branch.on_bench.is_empty()))
}

// Returns the trays that were logged with more than there was, unless a mismatch explains that.
pub fn overfills_in_log(parcels: [Parcel]) -> List<Overfill> {
  var found = List<Overfill>()
  for number, parcel in parcels { found.append(nearest(overfills.in_log(parcel, number))) }

  mismatches = mismatches_in_log(parcels)
  found.filter(overfill => not mismatches.any(it => it.explains(overfill)))
}

pub fn overfills_in_readings(parcels: [Parcel], readings: [Reading]) -> List<Overfill> {
  var found = List<Overfill>()
  for number, parcel in parcels {
    found.append(nearest(overfills.in_readings(parcel, number, readings)))
  }

  found
}

// Of one parcel's overfills, drops any that only follows the stones further back than another.
fn nearest(found: [Overfill]) -> List<Overfill> {
  found.filter(far => not found.any(near => is_narrower(near.upstream, far.upstream)))
}

// The mismatch is about the same trays as the overfill, or is among those upstream of it.
fn Comparison.explains(self, overfill: Overfill) -> Bool {
  is_same = @branch.trays == overfill.upstream and @branch.passed_on == overfill.filled
  @parcel == overfill.parcel and (is_same or is_narrower(@branch.trays, overfill.upstream))
}

// `suspected` has all the trays of the branches to blame, and `due` those to open.
pub data CountPlan { suspected: List<TrayId>, due: List<TrayId> }

pub fn plan_recheck(parcels: [Parcel], readings: [Reading]) -> CountPlan {
  claim every tray in result.due {
    result.suspected.has(tray) and not is_read_enough(readings, tray)
  }

  // A recheck leaves out no tray that needs one, and opens no other.
  claim every id: TrayId {
    result.suspected.has(id) == is_suspected(parcels, id, readings)
  }

  claim every id: TrayId { result.due.has(id) == needs_recheck(parcels, id, readings) }

  suspected = trays_of(to_blame(parcels, readings))
  due = on_bench(parcels).filter(tray => suspected.has(tray) and not is_read_enough(readings, tray))
  CountPlan { suspected, due }
}

pub fn plan_blind_count(parcels: [Parcel], readings: [Reading]) -> CountPlan {
  claim every id: TrayId {
    result.suspected.has(id) == is_suspected_at_hand_over(parcels, id, readings)
  }

  claim every id: TrayId {
    result.due.has(id) == needs_blind_count(parcels, id, readings)
  }

  suspected = trays_of(to_blame(parcels, readings).filter(it => it.is_fully_read(readings)))
  due = on_bench(parcels).filter(tray => suspected.has(tray) or latest(readings, tray) is none)
  CountPlan { suspected, due }
}

fn to_blame(parcels: [Parcel], readings: [Reading]) -> List<Comparison> {
  claim every found in result { is_to_blame(parcels, found.parcel, found.branch, readings) }
  claim every number: Int {
    every branch: Branch {
      if is_to_blame(parcels, number, branch, readings) { has_branch(result, number, branch) }
    }
  }

  var disagreeing = List<Comparison>()
  for number in 0..parcels.size {
    invariant every found in disagreeing {
      disagrees_on_bench(parcels, found.parcel, found.branch, readings)
    }

    invariant every done: Int {
      every branch: Branch {
        if done < number and disagrees_on_bench(parcels, done, branch, readings) {
          has_branch(disagreeing, done, branch)
        }
      }
    }

    disagreeing.append(disagreeing_in(parcels, number, readings))
  }

  innermost(disagreeing)
}

fn disagreeing_in(parcels: [Parcel], number: Int, readings: [Reading]) -> List<Comparison> {
  require 0 <= number < parcels.size
  claim every found in result {
    found.parcel == number and disagrees_on_bench(parcels, number, found.branch, readings)
  }

  claim every branch: Branch {
    if disagrees_on_bench(parcels, number, branch, readings) { has_branch(result, number, branch) }
  }

  // A branch whose trays have all been emptied has nothing left to weigh.
  overfilled = overfills.in_readings(parcels[number], number, readings)
  compare_parcel(parcels[number], number, readings).filter(
    it => not it.branch.on_bench.is_empty()
      and (not it.balance.agrees()
        or overfilled.any(overfill => it.branch.has_readings_of(overfill)))
  )
}

fn trays_of(comparisons: [Comparison]) -> List<TrayId> {
  claim every id: TrayId {
    result.has(id) == any found in comparisons {
      found.parcel == id.parcel and found.branch.trays.has(id.tray)
    }
  }

  comparisons.flat_map(it => it.ids(it.branch.trays))
}

pub fn on_bench(parcels: [Parcel]) -> List<TrayId> {
  claim every id: TrayId { result.has(id) == is_on_bench(parcels, id) }

  var trays = List<TrayId>()
  for number, parcel in parcels {
    trays.append(parcel.sorting.on_bench().map(tray => TrayId { parcel: number, tray }))
  }

  trays
}
