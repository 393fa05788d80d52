// Whatever some trays received was sent by their sources. So if every need was met, and no source
// sent more than it had, those trays need no more than their sources have.
part of supply

spec fn received(transfers: [Transfer], tray: Int) -> Int {
  transfers.sum(it => if it.tray == tray { it.amount } else { 0 })
}

spec fn sent(transfers: [Transfer], source: Int) -> Int {
  transfers.sum(it => if it.source == source { it.amount } else { 0 })
}

spec fn Supply.is_shared_out(self, transfers: [Transfer]) -> Bool {
  (every transfer in transfers { @allows(transfer) }) and every at in 0..@needs.size {
    received(transfers, at) >= @needs[at] and sent(transfers, at) <= @stocks[at]
  }
}

proof fn no_set_is_short(supply: Supply, transfers: [Transfer]) {
  require supply.is_shared_out(transfers)
  claim every trays: List<Int> {
    every sources: List<Int> {
      if supply.draws_only_on(trays, sources) {
        total(supply.needs, trays) <= total(supply.stocks, sources)
      }
    }
  } by {
    bounds_add_up(supply, transfers, trays, sources, supply.needs.size)
    sources_sent_it(supply, transfers, trays, sources)
  }
}

// These are about the first `size` trays.
spec fn all_received(transfers: [Transfer], trays: [Int], size: Int) -> Int {
  transfers.sum(it => if 0 <= it.tray < size and trays.has(it.tray) { it.amount } else { 0 })
}

spec fn all_sent(transfers: [Transfer], sources: [Int], size: Int) -> Int {
  transfers.sum(it => if 0 <= it.source < size and sources.has(it.source) { it.amount } else { 0 })
}

proof fn bounds_add_up(
  supply: Supply,
  transfers: [Transfer],
  trays: [Int],
  sources: [Int],
  size: Int,
) {
  require supply.is_shared_out(transfers) and 0 <= size <= supply.needs.size
  claim total(supply.needs[..size], trays) <= all_received(transfers, trays, size)
  claim all_sent(transfers, sources, size) <= total(supply.stocks[..size], sources)

  if size > 0 { bounds_add_up(supply, transfers, trays, sources, size - 1) }
}

proof fn sources_sent_it(supply: Supply, transfers: [Transfer], trays: [Int], sources: [Int]) {
  require supply.draws_only_on(trays, sources) and every it in transfers { supply.allows(it) }
  claim all_received(transfers, trays, supply.needs.size)
    <= all_sent(transfers, sources, supply.needs.size)

  if transfers.size > 0 {
    sources_sent_it(supply, transfers[..transfers.size - 1], trays, sources)
  }
}
