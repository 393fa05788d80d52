part of branches

// The way that this tray was filled brings nothing more into the branch.
spec fn is_whole_at(parcel: Parcel, inside: Set<Int>, at: Int, reach: Reach) -> Bool {
  tray = parcel.sorting.trays.get(at) else return true
  is_blank = parcel.logged(at) is none
  if (any source in tray.sources { inside.has(source) }) or (is_blank and inside.has(at)) {
    (every source in tray.sources { inside.has(source) })
      and if is_blank or reach == :bench { inside.has(at) }
  }
}

// No branch around `start` could do without any of these trays.
spec fn has_only_needed(parcel: Parcel, inside: Set<Int>, start: Int, reach: Reach) -> Bool {
  every others: List<Int> {
    if surrounds(parcel, others, start, reach) {
      every tray in inside { others.has(tray) }
    }
  }
}

proof fn narrowest_is_unique(parcel: Parcel, found: Branch, start: Int, reach: Reach) {
  require has_true_edges(parcel.sorting, found) and is_narrowest(parcel, found.trays, start, reach)
  claim every other: Branch {
    if has_true_edges(parcel.sorting, other) and is_narrowest(parcel, other.trays, start, reach) {
      other == found
    }
  } by {
    filter_same(
      range_list(0, parcel.sorting.trays.size),
      tray => found.trays.has(tray),
      tray => other.trays.has(tray),
    )
  }
}

proof fn bench_tray_is_a_branch(parcel: Parcel, tray: Int) {
  require parcel.sorting.holds_stones(tray) and parcel.logged(tray) is not none
  claim has_true_edges(parcel.sorting, single_tray(tray))
  claim every reach: Reach { is_narrowest(parcel, single_tray(tray).trays, tray, reach) }

  spec inside = single_tray(tray).trays
  filter_finds_one(parcel.sorting.trays.size, inside)
  prove every other: Int { not comes_from(parcel.sorting, other, inside) }
}

proof fn filter_finds_one(size: Int, inside: [Int]) {
  require inside.size == 1
  claim range_list(0, size).filter(tray => inside.has(tray))
    == if 0 <= inside[0] < size { inside } else { [] }

  if size > 0 { filter_finds_one(size - 1, inside) }
}

proof fn whole_parcel_is_a_branch(parcel: Parcel, whole: Branch) {
  require whole.trays == range_list(0, parcel.sorting.trays.size)
  require whole.entering == [0] and whole.passed_on.is_empty()
  require whole.on_bench == whole.trays.filter(tray => parcel.sorting.holds_stones(tray))
  claim is_branch(parcel, whole)

  prove every tray: Int { whole.trays.has(tray) == (0 <= tray < whole.trays.size) } by {
    prove if 0 <= tray < whole.trays.size { whole.trays[tray] == tray }
  }

  prove every tray in 1..whole.trays.size { comes_from(parcel.sorting, tray, whole.trays) } by {
    prove whole.trays.has(parcel.sorting.trays[tray].sources[0])
  }

  filter_finds_one(whole.trays.size, whole.entering)
  filter_same(
    whole.trays,
    tray => whole.entering.has(tray),
    tray => not comes_from(parcel.sorting, tray, whole.trays),
  )
  prove has_true_edges(parcel.sorting, whole)
  prove every others: List<Int> {
    if surrounds(parcel, others, 0, :bench) {
      every tray in whole.trays { others.has(tray) }
    }
  } by {
    slip_reaches_every_tray(parcel, others, whole.trays.size)
  }

  prove is_narrowest(parcel, whole.trays, 0, :bench)
}

proof fn slip_reaches_every_tray(parcel: Parcel, trays: [Int], size: Int) {
  require surrounds(parcel, trays, 0, :bench) and size <= parcel.sorting.trays.size
  claim every tray in 0..size { trays.has(tray) }

  if size > 1 { slip_reaches_every_tray(parcel, trays, size - 1) }
}
