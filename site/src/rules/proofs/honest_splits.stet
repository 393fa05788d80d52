// A stone can't leave some trays more often than it enters them. So true figures never show more
// coming out of a split than went in, whichever of its trays were logged.
part of honest_work

proof fn true_figures_never_exceed(
  parcel: Parcel,
  number: Int,
  branch: Branch,
  readings: [Reading],
  stones: [Stone],
) {
  require bounds_its_trays(parcel, branch) and is_truly_logged(parcel, stones)
  require every tray in branch.on_bench {
    is_truly_read(readings, TrayId { parcel: number, tray }, stones)
  }

  claim not exceeds(parcel, number, branch, readings)

  no_stone_appears(parcel, branch, stones, :count)
  no_stone_appears(parcel, branch, stones, :weight)
  true_figures_add_up(branch.entering, stones, tray => parcel.logged(tray))
  true_figures_add_up(branch.passed_on, stones, tray => parcel.logged(tray))
  true_figures_add_up(branch.on_bench, stones, tray => latest(readings, TrayId {
    parcel: number,
    tray,
  }))
}

proof fn true_branch_is_not_overread(
  parcel: Parcel,
  number: Int,
  branch: Branch,
  readings: [Reading],
  stones: [Stone],
) {
  require is_truly_logged(parcel, stones)
  require every tray in branch.on_bench {
    is_truly_read(readings, TrayId { parcel: number, tray }, stones)
  }

  claim not is_overread(parcel, number, branch, readings)

  prove every found in overfills.in_readings(parcel, number, readings) {
    any tray in found.on_bench { not branch.on_bench.has(tray) }
  } by {
    if every tray in found.on_bench { branch.on_bench.has(tray) } {
      true_figures_never_exceed(parcel, number, found, readings, stones)
    }
  }
}

proof fn no_stone_appears(parcel: Parcel, branch: Branch, stones: [Stone], measure: Measure) {
  require bounds_its_trays(parcel, branch) and all_reach_bench(parcel.sorting, stones)
  claim total(branch.passed_on, stones, measure) + total(branch.on_bench, stones, measure)
    <= total(branch.entering, stones, measure)

  if stones.size > 0 {
    no_stone_appears(parcel, branch, stones[..stones.size - 1], measure)
    route_enters_first(parcel, branch, stones[stones.size - 1].route)
    last_stone_adds(branch.entering, stones, measure)   // This is what it brings in,
    last_stone_adds(branch.passed_on, stones, measure)  // what it takes to logged trays,
    last_stone_adds(branch.on_bench, stones, measure)   // and what it takes to read ones.
  }
}

proof fn route_enters_first(parcel: Parcel, branch: Branch, route: [Int]) {
  require bounds_its_trays(parcel, branch) and follows(parcel.sorting, route)

  spec end = route[route.size - 1]
  claim every tray in route { tray <= end }
  claim visits(branch.passed_on, route)
      + visits(branch.on_bench, route)
      + Int(branch.trays.has(end))
    <= visits(branch.entering, route)

  if route.size > 1 {
    route_enters_first(parcel, branch, route[..route.size - 1])
    spec source = route[route.size - 2]
    prove if is_only_from(parcel.sorting, end, branch.trays) { branch.trays.has(source) }
  }

  bounds_at(parcel, branch, end)
  last_tray_adds(branch.entering, route)
  last_tray_adds(branch.passed_on, route)
  last_tray_adds(branch.on_bench, route)
}

proof fn bounds_at(parcel: Parcel, branch: Branch, tray: Int) {
  require bounds_its_trays(parcel, branch) and 0 <= tray < parcel.sorting.trays.size

  spec sorting = parcel.sorting
  spec inside = branch.trays
  claim times_listed(branch.entering, tray)
    == Int(inside.has(tray) and not is_only_from(sorting, tray, inside))
  claim times_listed(branch.passed_on, tray) + times_listed(branch.on_bench, tray)
    <= Int(not inside.has(tray) and is_only_from(sorting, tray, inside))

  spec every_tray = range_list(0, sorting.trays.size)
  range_lists_once(sorting.trays.size, tray)
  rising_lists_once(branch.passed_on, tray)
  rising_lists_once(branch.on_bench, tray)
  filter_lists(every_tray, tray, it => inside.has(it) and not is_only_from(sorting, it, inside))
}

proof fn rising_lists_once(trays: [Int], tray: Int) {
  require every at in 1..trays.size { trays[at - 1] < trays[at] }
  claim times_listed(trays, tray) == Int(trays.has(tray))
  claim if trays.has(tray) { tray <= trays[trays.size - 1] }

  if trays.size > 0 { rising_lists_once(trays[..trays.size - 1], tray) }
}
