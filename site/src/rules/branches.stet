// Finds the parts of a parcel's sorting that can be balanced on their own, because everything that
// entered or left them was weighed.
import ./parcel { Parcel }
import ./sorting { Sorting }

pub data Branch {
  trays: List<Int>,
  // The logged trays by which stones entered the branch.
  entering: List<Int>,
  // The logged trays, outside the branch, by which stones left it.
  passed_on: List<Int>,
  // The branch's trays that are still on the bench.
  on_bench: List<Int>,
}

fn Branch.of(sorting: Sorting, trays: [Int]) -> Branch {
  Branch {
    trays,
    entering: trays.filter(tray => not is_filled_from(sorting, tray, trays)),
    passed_on: sorting.positions()
      .filter(tray => not trays.has(tray) and is_filled_from(sorting, tray, trays)),
    on_bench: trays.filter(tray => sorting.holds_stones(tray)),
  }
}

fn is_filled_from(sorting: Sorting, tray: Int, others: [Int]) -> Bool {
  sorting.trays[tray].sources.any(source => others.has(source))
}

pub fn Branch.is_part_of(self, wider: Branch) -> Bool {
  @trays.size < wider.trays.size and @trays.all(tray => wider.trays.has(tray))
}

pub fn whole_parcel(sorting: Sorting) -> Branch {
  Branch { trays: sorting.positions(), entering: [0], passed_on: [], on_bench: sorting.on_bench() }
}

pub fn single_tray(tray: Int) -> Branch {
  Branch { trays: [tray], entering: [tray], passed_on: [], on_bench: [tray] }
}

// A branch that stops at the next weighings pins a difference down. One that runs on to the bench
// catches small losses that each fit one step's allowance, but add up.
type Reach = next_weighings | bench

pub fn all(parcel: Parcel) -> List<Branch> {
  claim result.has(whole_parcel(parcel.sorting))
  claim every tray in 0..parcel.sorting.trays.size {
    if parcel.sorting.holds_stones(tray) and parcel.logged(tray) is not none {
      result.has(single_tray(tray))
    }
  }

  var found: List<Branch> = [whole_parcel(parcel.sorting)]
  for tray in 0..parcel.sorting.trays.size {
    for branch in starting_at(parcel, tray) {
      if not found.has(branch) { found.push(branch) }
    }
  }

  found
}

fn starting_at(parcel: Parcel, tray: Int) -> List<Branch> {
  if parcel.logged(tray) is none { return [] }
  if parcel.sorting.holds_stones(tray) { return [single_tray(tray)] }
  Reach.all.map(reach => grow(parcel, tray, reach))
}

// Trays that were tipped out together can't be told apart afterward, and nor can an unlogged tray
// from its sources. So a branch that has one of those has to have them all.
fn grow(parcel: Parcel, start: Int, reach: Reach) -> Branch {
  var inside = Set.of([start])
  loop {
    size_before = inside.size
    for at, tray in parcel.sorting.trays {
      is_unlogged = parcel.logged(at) is none
      if tray.sources.any(source => inside.has(source)) or (is_unlogged and inside.has(at)) {
        for source in tray.sources { inside.add(source) }
        if is_unlogged or reach == :bench { inside.add(at) }
      }
    }

    if inside.size == size_before { break }
  }

  Branch.of(parcel.sorting, parcel.sorting.positions().filter(tray => inside.has(tray)))
}
