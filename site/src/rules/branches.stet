// Finds the parts of a parcel's sorting that can be balanced on their own, because everything that
// entered or left them was weighed.
import ./branch_spec { comes_from, has_true_edges, is_branch, is_narrowest, starts_at, surrounds }
import ./overfills { Overfill }
import ./parcel { Parcel }
import ./sorting { Sorting }

part proofs/branches

pub data Branch {
  trays: List<Int>,
  // The logged trays by which stones entered the branch.
  entering: List<Int>,
  // The logged trays, outside the branch, by which stones left it.
  passed_on: List<Int>,
  // The branch's trays that are still on the bench.
  on_bench: List<Int>,
}

fn Branch.of(sorting: Sorting, trays: [Int]) -> Branch {
  proved require trays == range_list(0, sorting.trays.size).filter(tray => trays.has(tray))
  claim result.trays == trays and has_true_edges(sorting, result)

  Branch {
    trays,
    entering: trays.filter(tray => not is_filled_from(sorting, tray, trays)),
    passed_on: sorting.positions()
      .filter(tray => not trays.has(tray) and is_filled_from(sorting, tray, trays)),
    on_bench: trays.filter(tray => sorting.holds_stones(tray)),
  }
}

fn is_filled_from(sorting: Sorting, tray: Int, others: [Int]) -> Bool {
  sorting.trays[tray].sources.any(source => others.has(source))
}

pub fn is_narrower(trays: [Int], wider: [Int]) -> Bool {
  trays.size < wider.size and trays.all(tray => wider.has(tray))
}

pub fn Branch.has_readings_of(self, overfill: Overfill) -> Bool {
  not overfill.read.is_empty() and overfill.read.all(tray => @on_bench.has(tray))
}

pub fn whole_parcel(sorting: Sorting) -> Branch {
  Branch { trays: sorting.positions(), entering: [0], passed_on: [], on_bench: sorting.on_bench() }
}

pub fn single_tray(tray: Int) -> Branch {
  Branch { trays: [tray], entering: [tray], passed_on: [], on_bench: [tray] }
}

// A branch that stops at the next weighings pins a difference down. One that runs on to the bench
// catches small losses that each fit one step's allowance, but add up.
pub type Reach = next_weighings | bench

pub fn all(parcel: Parcel) -> List<Branch> {
  // No branch is made up, and none is missed.
  claim every branch in result { is_branch(parcel, branch) }
  claim every branch: Branch {
    if is_branch(parcel, branch) { result.has(branch) }
  }

  claim result.has(whole_parcel(parcel.sorting))
  claim every tray in 0..parcel.sorting.trays.size {
    if parcel.sorting.holds_stones(tray) and parcel.logged(tray) is not none {
      result.has(single_tray(tray))
    }
  }

  var found: List<Branch> = [whole_parcel(parcel.sorting)]
  proof whole_parcel_is_a_branch(parcel, found[0])
  for tray in 0..parcel.sorting.trays.size {
    invariant every branch in found { is_branch(parcel, branch) }

    add_new(edit found, starting_at(parcel, tray))
  }

  found
}

fn add_new(edit found: List<Branch>, more: [Branch]) {
  claim every branch: Branch {
    found.has(branch) == ((old found).has(branch) or more.has(branch))
  }

  for branch in more {
    if not found.has(branch) { found.push(branch) }
  }
}

fn starting_at(parcel: Parcel, tray: Int) -> List<Branch> {
  claim every branch: Branch { result.has(branch) == starts_at(parcel, branch, tray) }

  if parcel.logged(tray) is none { return [] }
  if parcel.sorting.holds_stones(tray) {
    proof bench_tray_is_a_branch(parcel, tray)
    proof narrowest_is_unique(parcel, single_tray(tray), tray, :next_weighings)
    proof narrowest_is_unique(parcel, single_tray(tray), tray, :bench)
    return [single_tray(tray)]
  }

  (near, far) = (grow(parcel, tray, :next_weighings), grow(parcel, tray, :bench))
  proof narrowest_is_unique(parcel, near, tray, :next_weighings)
  proof narrowest_is_unique(parcel, far, tray, :bench)
  [near, far]
}

// Trays that were tipped out together can't be told apart afterward, and nor can a blank tray
// from its sources. So a branch that has one of those has to have them all.
fn grow(parcel: Parcel, start: Int, reach: Reach) -> Branch {
  require 0 <= start < parcel.sorting.trays.size
  claim has_true_edges(parcel.sorting, result)
  claim is_narrowest(parcel, result.trays, start, reach)

  var inside = Set.of([start])
  loop {
    size_before = inside.size
    spec before = inside
    for at in 0..parcel.sorting.trays.size {
      invariant inside.has(start) and has_only_needed(parcel, inside, start, reach)
      invariant inside.size >= size_before
      invariant if inside.size == size_before {
        identical(inside, before)
          and every done in 0..at { is_whole_at(parcel, before, done, reach) }
      }

      spread(parcel, edit inside, at, reach)
    }

    if inside.size == size_before { break }
  }

  // The last pass added nothing.
  prove every at in 0..parcel.sorting.trays.size { is_whole_at(parcel, inside, at, reach) }
  trays = parcel.sorting.positions().filter(tray => inside.has(tray))
  prove every tray: Int {
    trays.has(tray) == (0 <= tray < parcel.sorting.trays.size and inside.has(tray))
  }

  proof filter_same(
    range_list(0, parcel.sorting.trays.size),
    tray => inside.has(tray),
    tray => trays.has(tray),
  )
  Branch.of(parcel.sorting, trays)
}

fn spread(parcel: Parcel, edit inside: Set<Int>, at: Int, reach: Reach) {
  require 0 <= at < parcel.sorting.trays.size
  claim inside.size >= old inside.size and every tray in old inside { inside.has(tray) }
  claim if inside.size == old inside.size {
    identical(inside, old inside) and is_whole_at(parcel, inside, at, reach)
  }

  claim every start: Int {
    if has_only_needed(parcel, old inside, start, reach) {
      has_only_needed(parcel, inside, start, reach)
    }
  }

  sources = parcel.sorting.trays[at].sources
  is_blank = parcel.logged(at) is none
  if sources.any(source => inside.has(source)) or (is_blank and inside.has(at)) {
    for source in sources { inside.add(source) }
    if is_blank or reach == :bench { inside.add(at) }
  }
}
