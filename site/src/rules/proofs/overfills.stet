// A set of trays that holds too much needs more than its sources have, by count or by weight. So if
// no set is short in either, none holds too much.
part of overfills

// The supply has each weighed tray's figures, and no source but a last weighing of its stones.
spec fn is_supply_of(
  supply: Supply,
  parcel: Parcel,
  contents: [Weighing?],
  measure: Measure,
) -> Bool {
  supply.needs.size == parcel.sorting.trays.size and every tray in 0..supply.needs.size {
    supply.needs[tray] == (if tray > 0 { measure.least(in_tray(contents, tray)) } else { 0 })
      and supply.stocks[tray] == measure.most(parcel.logged(tray))
      and every source in supply.sources[tray] {
        0 <= source < tray and is_last_weighing(parcel, source, tray)
      }
  }
}

proof fn met_needs_hold_no_more(
  parcel: Parcel,
  contents: [Weighing?],
  stones: Supply,
  weight: Supply,
  set: [Int],
) {
  require is_supply_of(stones, parcel, contents, :stones) and stones.has_no_shortfall()
  require is_supply_of(weight, parcel, contents, :weight) and weight.has_no_shortfall()
  claim not holds_too_much(parcel, contents, set)

  spec size = parcel.sorting.trays.size
  spec sources =
    range_list(0, size).filter(source => set.any(tray => is_last_weighing(parcel, source, tray)))
  prove every tray in set {
    every source in 0..size {
      if is_last_weighing(parcel, source, tray) { sources.has(source) }
    }
  }

  prove stones.draws_only_on(set, sources) and weight.draws_only_on(set, sources)
  totals_are_figures(parcel, contents, stones, weight, set, sources, size)
  filter_same(
    range_list(0, size),
    source => set.any(tray => is_last_weighing(parcel, source, tray)),
    source => sources.has(source),
  )
  prove total(stones.needs, set) <= total(stones.stocks, sources)
  prove total(weight.needs, set) <= total(weight.stocks, sources)
}

proof fn totals_are_figures(
  parcel: Parcel,
  contents: [Weighing?],
  stones: Supply,
  weight: Supply,
  set: [Int],
  sources: [Int],
  size: Int,
) {
  require is_supply_of(stones, parcel, contents, :stones)
  require is_supply_of(weight, parcel, contents, :weight)
  require 0 <= size <= parcel.sorting.trays.size

  spec went_in =
    range_list(0, size).filter(tray => sources.has(tray)).filter_map(tray => parcel.logged(tray))
  spec came_out = range_list(0, size)
    .filter(tray => tray > 0 and set.has(tray))
    .filter_map(tray => in_tray(contents, tray))
  claim total(stones.stocks[..size], sources) == went_in.sum(it => it.stones)
  claim total(stones.needs[..size], set) == came_out.sum(it => it.stones)
  claim total(weight.stocks[..size], sources)
    == 2 * went_in.sum(it => it.weight.units) + went_in.sum(rounding_step)
  claim total(weight.needs[..size], set)
    == 2 * came_out.sum(it => it.weight.units) - came_out.sum(rounding_step)

  if size > 0 {
    totals_are_figures(parcel, contents, stones, weight, set, sources, size - 1)
  }
}
