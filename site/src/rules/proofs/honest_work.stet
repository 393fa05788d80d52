// Each stone leaves a branch as often as it enters, if ending on the bench counts as leaving. So
// what really went in is what came out, and true figures differ only by their rounding.
part of honest_work

proof fn honest_parcel_balances(parcel: Parcel, number: Int, readings: [Reading], stones: [Stone]) {
  require is_honest(parcel, number, readings, stones)
  claim parcel_balances(parcel, number, readings)

  prove every branch: Branch {
    if is_branch(parcel, branch) { edges_agree(parcel, number, branch, readings) }
  } by {
    true_branch_agrees(parcel, number, branch, readings, stones)
  }

  spec logged = overfills.in_log(parcel, number)
  if logged.size > 0 {
    true_figures_never_exceed(parcel, logged_contents(parcel), logged[0], stones)
  }

  spec read = overfills.in_readings(parcel, number, readings)
  if read.size > 0 {
    true_figures_never_exceed(parcel, known_contents(parcel, number, readings), read[0], stones)
  }
}

proof fn true_branch_agrees(
  parcel: Parcel,
  number: Int,
  branch: Branch,
  readings: [Reading],
  stones: [Stone],
) {
  require is_branch(parcel, branch) and is_truly_logged(parcel, stones)
  require every tray in branch.on_bench {
    is_truly_read(readings, TrayId { parcel: number, tray }, stones)
  }

  claim edges_agree(parcel, number, branch, readings)

  edges_are_weighed(parcel, branch)
  stones_are_conserved(parcel, branch, stones, :stones)
  stones_are_conserved(parcel, branch, stones, :weight)
  true_figures_add_up(branch.entering, stones, tray => parcel.logged(tray))
  true_figures_add_up(branch.passed_on, stones, tray => parcel.logged(tray))
  true_figures_add_up(branch.on_bench, stones, tray => latest(readings, TrayId {
    parcel: number,
    tray,
  }))
}

proof fn edges_are_weighed(parcel: Parcel, branch: Branch) {
  require is_branch(parcel, branch)
  claim has_true_edges(parcel.sorting, branch) and is_enclosed(parcel, branch.trays)
  claim every tray in branch.entering {
    0 <= tray < parcel.sorting.trays.size and parcel.logged(tray) is not none
  } by {
    prove branch.trays.has(tray) and 0 <= tray < parcel.sorting.trays.size
    prove if tray > 0 { not branch.trays.has(parcel.sorting.trays[tray].sources[0]) }
  }

  claim every tray in branch.passed_on {
    0 <= tray < parcel.sorting.trays.size and parcel.logged(tray) is not none
  }

  claim every tray in branch.on_bench {
    parcel.sorting.holds_stones(tray) and branch.trays.has(tray)
  }
}

spec fn total(trays: [Int], stones: [Stone], measure: Measure) -> Int {
  trays.sum(tray => real_amount(stones, tray, measure))
}

proof fn true_figures_add_up(trays: [Int], stones: [Stone], figures: fn(Int) -> Weighing?) {
  require every tray in trays { is_true_of(figures(tray), stones, tray) }

  spec shown = trays.filter_map(figures)
  spec steps = shown.sum(rounding_step) * 1_000_000
  spec error = shown.sum(it => it.weight.units) * 1_000_000 - total(trays, stones, :weight)
  claim shown.sum(it => it.stones) == total(trays, stones, :stones)
  claim -steps <= 2 * error <= steps

  if trays.size > 0 {
    true_figures_add_up(trays[..trays.size - 1], stones, figures)
    no_stones_weigh_nothing(stones, trays[trays.size - 1])
  }
}

proof fn no_stones_weigh_nothing(stones: [Stone], tray: Int) {
  claim real_amount(stones, tray, :stones) >= 0
  claim if real_amount(stones, tray, :stones) == 0 { real_amount(stones, tray, :weight) == 0 }

  if stones.size > 0 { no_stones_weigh_nothing(stones[..stones.size - 1], tray) }
}

proof fn stones_are_conserved(parcel: Parcel, branch: Branch, stones: [Stone], measure: Measure) {
  require has_true_edges(parcel.sorting, branch) and is_enclosed(parcel, branch.trays)
  require all_reach_bench(parcel.sorting, stones)
  claim total(branch.entering, stones, measure)
    == total(branch.passed_on, stones, measure) + total(branch.on_bench, stones, measure)

  if stones.size > 0 {
    stones_are_conserved(parcel, branch, stones[..stones.size - 1], measure)
    route_crosses_in_turn(parcel, branch, stones[stones.size - 1].route)
    last_stone_adds(branch.entering, stones, measure)   // This is what it brings in,
    last_stone_adds(branch.passed_on, stones, measure)  // what it takes on to other branches,
    last_stone_adds(branch.on_bench, stones, measure)   // and what it leaves on the bench.
  }
}

spec fn visits(trays: [Int], route: [Int]) -> Int { trays.count(tray => route.has(tray)) }

proof fn last_stone_adds(trays: [Int], stones: [Stone], measure: Measure) {
  require stones.size > 0

  spec stone = stones[stones.size - 1]
  claim total(trays, stones, measure)
    == total(trays, stones[..stones.size - 1], measure)
      + stone.amount(measure) * visits(trays, stone.route)

  if trays.size > 0 { last_stone_adds(trays[..trays.size - 1], stones, measure) }
}

proof fn route_crosses_in_turn(parcel: Parcel, branch: Branch, route: [Int]) {
  require has_true_edges(parcel.sorting, branch) and is_enclosed(parcel, branch.trays)
  require follows(parcel.sorting, route)

  spec end = route[route.size - 1]
  claim every tray in route { tray <= end }
  claim visits(branch.entering, route)
    == visits(branch.passed_on, route) + Int(branch.trays.has(end))
  claim visits(branch.on_bench, route) == Int(branch.on_bench.has(end))

  if route.size > 1 {
    route_crosses_in_turn(parcel, branch, route[..route.size - 1])
    spec source = route[route.size - 2]
    edges_at(parcel.sorting, branch, source)
    prove parcel.sorting.trays[end].sources.has(source)
    prove source < end and not parcel.sorting.holds_stones(source)
    prove branch.trays.has(source) == comes_from(parcel.sorting, end, branch.trays)
  }

  edges_at(parcel.sorting, branch, end)
  last_tray_adds(branch.entering, route)
  last_tray_adds(branch.passed_on, route)
  last_tray_adds(branch.on_bench, route)
}

spec fn times_listed(trays: [Int], tray: Int) -> Int { trays.count(it => it == tray) }

proof fn last_tray_adds(trays: [Int], route: [Int]) {
  require route.size > 0 and not route[..route.size - 1].has(route[route.size - 1])
  claim visits(trays, route)
    == visits(trays, route[..route.size - 1]) + times_listed(trays, route[route.size - 1])

  if trays.size > 0 { last_tray_adds(trays[..trays.size - 1], route) }
}

proof fn edges_at(sorting: Sorting, branch: Branch, tray: Int) {
  require has_true_edges(sorting, branch)

  spec is_inside = branch.trays.has(tray)
  spec is_from_inside = comes_from(sorting, tray, branch.trays)
  claim times_listed(branch.entering, tray) == Int(is_inside and not is_from_inside)
  claim times_listed(branch.passed_on, tray) == Int(is_from_inside and not is_inside)
  claim times_listed(branch.on_bench, tray) == Int(branch.on_bench.has(tray))
  claim branch.on_bench.has(tray) == (is_inside and sorting.holds_stones(tray))

  spec every_tray = range_list(0, sorting.trays.size)
  range_lists_once(sorting.trays.size, tray)
  filter_lists(every_tray, tray, it => branch.trays.has(it))
  filter_lists(
    every_tray,
    tray,
    it => not branch.trays.has(it) and comes_from(sorting, it, branch.trays),
  )
  filter_lists(branch.trays, tray, it => not comes_from(sorting, it, branch.trays))
  filter_lists(branch.trays, tray, it => sorting.holds_stones(it))
}

proof fn range_lists_once(size: Int, tray: Int) {
  claim times_listed(range_list(0, size), tray) == Int(0 <= tray < size)

  if size > 0 { range_lists_once(size - 1, tray) }
}

proof fn filter_lists(trays: [Int], tray: Int, keeps: fn(Int) -> Bool) {
  claim times_listed(trays.filter(keeps), tray)
    == if keeps(tray) { times_listed(trays, tray) } else { 0 }

  if trays.size > 0 { filter_lists(trays[..trays.size - 1], tray, keeps) }
}
