// A stone can't leave some trays more often than it enters them. So true figures never show an
// overfill, whichever trays it's in, and whether they were logged or read.
part of honest_work

proof fn true_figures_never_exceed(
  parcel: Parcel,
  contents: [Weighing?],
  found: Overfill,
  stones: [Stone],
) {
  require bounds_its_trays(parcel, found) and is_truly_logged(parcel, stones)
  require every tray in found.filled { is_true_of(in_tray(contents, tray), stones, tray) }
  claim not exceeds(parcel, contents, found.filled, found.sources)

  no_stone_appears(parcel, found, stones, :stones)
  no_stone_appears(parcel, found, stones, :weight)
  true_figures_add_up(found.sources, stones, tray => parcel.logged(tray))
  true_figures_add_up(found.filled, stones, tray => in_tray(contents, tray))
}

proof fn true_branch_is_not_overread(
  parcel: Parcel,
  number: Int,
  branch: Branch,
  readings: [Reading],
  stones: [Stone],
) {
  require is_truly_logged(parcel, stones)
  require every tray in branch.on_bench {
    is_truly_read(readings, TrayId { parcel: number, tray }, stones)
  }

  claim not is_overread(parcel, number, branch, readings)

  prove every found in overfills.in_readings(parcel, number, readings) {
    any tray in found.read { not branch.on_bench.has(tray) }
  } by {
    if every tray in found.read { branch.on_bench.has(tray) } {
      true_figures_never_exceed(parcel, known_contents(parcel, number, readings), found, stones)
    }
  }
}

proof fn no_stone_appears(parcel: Parcel, found: Overfill, stones: [Stone], measure: Measure) {
  require bounds_its_trays(parcel, found) and all_reach_bench(parcel.sorting, stones)
  claim total(found.filled, stones, measure) <= total(found.sources, stones, measure)

  if stones.size > 0 {
    no_stone_appears(parcel, found, stones[..stones.size - 1], measure)
    route_enters_first(parcel, found, stones[stones.size - 1].route)
    last_stone_adds(found.sources, stones, measure)  // This is what it brings in,
    last_stone_adds(found.filled, stones, measure)   // and this is what it takes out.
  }
}

proof fn route_enters_first(parcel: Parcel, found: Overfill, route: [Int]) {
  require bounds_its_trays(parcel, found) and follows(parcel.sorting, route)

  spec end = route[route.size - 1]
  claim every tray in route { tray <= end }
  claim visits(found.filled, route) + Int(found.upstream.has(end)) <= visits(found.sources, route)

  if route.size > 1 {
    route_enters_first(parcel, found, route[..route.size - 1])
    spec source = route[route.size - 2]
    prove if is_only_from(parcel.sorting, end, found.upstream) { found.upstream.has(source) }
  }

  bounds_at(parcel, found, end)
  last_tray_adds(found.sources, route)
  last_tray_adds(found.filled, route)
}

proof fn bounds_at(parcel: Parcel, found: Overfill, tray: Int) {
  require bounds_its_trays(parcel, found) and 0 <= tray < parcel.sorting.trays.size

  spec sorting = parcel.sorting
  spec inside = found.upstream
  claim times_listed(found.sources, tray)
    == Int(inside.has(tray) and not is_only_from(sorting, tray, inside))
  claim times_listed(found.filled, tray)
    <= Int(not inside.has(tray) and is_only_from(sorting, tray, inside))

  spec every_tray = range_list(0, sorting.trays.size)
  range_lists_once(sorting.trays.size, tray)
  rising_lists_once(found.filled, tray)
  filter_lists(every_tray, tray, it => inside.has(it) and not is_only_from(sorting, it, inside))
}

proof fn rising_lists_once(trays: [Int], tray: Int) {
  require every at in 1..trays.size { trays[at - 1] < trays[at] }
  claim times_listed(trays, tray) == Int(trays.has(tray))
  claim if trays.has(tray) { tray <= trays[trays.size - 1] }

  if trays.size > 0 { rising_lists_once(trays[..trays.size - 1], tray) }
}
