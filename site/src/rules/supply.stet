// Works out whether every tray could have been filled, when several draw on the same sources. There
// are far too many sets of trays to try each, so this shares the sources out, as a maximum flow
// does. If that works, no set needs more than its sources have, and if not, it shows one that does.

part proofs/supply

// Each list has an item for every tray. A tray can draw only on the stocks of its `sources`.
pub data Supply { needs: List<Int>, stocks: List<Int>, sources: List<Set<Int>> }
  where needs.size == stocks.size and sources.size == stocks.size

data Transfer { source: Int, tray: Int, amount: Int }

// `given` has how much each source has given to each tray, and `spare` what it has left.
type Shares { given: List<Map<Int, Int>>, spare: List<Int> }

// A way to get more for a tray begins at a source with some to spare. It may go through other
// trays, each of which takes from one source and gives as much back to the next.
type Search = way(List<Transfer>) | exhausted(sources: Set<Int>)

// Returns some trays that together need more than all of their sources have.
pub fn Supply.shortfall(self) -> List<Int>? {
  claim if result is none { @has_no_shortfall() }

  var shares = Shares { given: List.filled(@stocks.size, Map<Int, Int>()), spare: @stocks }
  for tray, need in @needs {
    var wanted = need
    while wanted > 0 {
      match @search(shares, tray) {
        :way(steps) => wanted -= shares.pass_along(steps, wanted)
        :exhausted(sources) => return @trays_within(sources)
      }
    }
  }

  // The claim rests on this check, and not on how the shares were found.
  transfers = shares.transfers()
  if not @is_met_by(transfers) { panic("the shares meet every need") }
  proof no_set_is_short(self, transfers)
  none
}

// The shortest way is taken, so the number of searches doesn't grow with the amounts.
fn Supply.search(self, shares: Shares, wanting: Int) -> Search {
  var asked_by = Map<Int, Int>(), gives_back_to = Map<Int, Int>()
  var waiting = Deque<Int>()
  waiting.push_back(wanting)
  while waiting.pop_front() is some(tray) {
    for source in @sources[tray] {
      if asked_by.has(source) { continue }
      asked_by[source] = tray
      if shares.spare[source] > 0 { return :way(steps_from(source, asked_by, gives_back_to)) }
      for other, amount in shares.given[source] {
        if amount == 0 or other == wanting or gives_back_to.has(other) { continue }
        gives_back_to[other] = source
        waiting.push_back(other)
      }
    }
  }

  :exhausted(Set.of(asked_by.keys()))
}

// A step's amount is 1 if its tray takes more, and -1 if it gives some back.
fn steps_from(first: Int, asked_by: Map<Int, Int>, gives_back_to: Map<Int, Int>) -> List<Transfer> {
  var steps = List<Transfer>(), source = first
  loop {
    tray = asked_by[source]
    steps.push(Transfer { source, tray, amount: 1 })
    source = gives_back_to.get(tray) else return steps
    steps.push(Transfer { source, tray, amount: -1 })
  }
}

// Returns how much got through.
fn Shares.pass_along(edit self, steps: [Transfer], wanted: Int) -> Int {
  var moved = min(wanted, @spare[steps[0].source])
  for step in steps {
    if step.amount < 0 { moved = min(moved, @given[step.source][step.tray]) }
  }

  @spare[steps[0].source] -= moved
  for step in steps {
    @given[step.source].get_or_insert(step.tray, 0) += step.amount * moved
  }

  moved
}

fn Shares.transfers(self) -> List<Transfer> {
  var found = List<Transfer>()
  for source, given in @given {
    for tray, amount in given { found.push(Transfer { source, tray, amount }) }
  }

  found
}

fn Supply.trays_within(self, sources: Set<Int>) -> List<Int> {
  List
    .filled_by(@needs.size, at => Int(at))
    .filter(tray => @needs[tray] > 0 and @sources[tray].keys().all(it => sources.has(it)))
}

fn Supply.is_met_by(self, transfers: [Transfer]) -> Bool {
  claim if result { @is_shared_out(transfers) }

  if not transfers.all(it => @allows(it)) { return false }
  for at in 0..@needs.size {
    taken = transfers.sum(it => if it.tray == at { it.amount } else { 0 })
    given = transfers.sum(it => if it.source == at { it.amount } else { 0 })
    if taken < @needs[at] or given > @stocks[at] { return false }
  }

  true
}

fn Supply.allows(self, transfer: Transfer) -> Bool {
  transfer.amount >= 0
    and 0 <= transfer.source < @stocks.size
    and 0 <= transfer.tray < @needs.size
    and @sources[transfer.tray].has(transfer.source)
}

pub spec fn Supply.has_no_shortfall(self) -> Bool {
  every trays: List<Int> {
    every sources: List<Int> {
      if @draws_only_on(trays, sources) { total(@needs, trays) <= total(@stocks, sources) }
    }
  }
}

pub spec fn Supply.draws_only_on(self, trays: [Int], sources: [Int]) -> Bool {
  every tray, own in @sources {
    if trays.has(tray) {
      every source in own { sources.has(source) }
    }
  }
}

// A tray counts once, however often it's listed.
pub spec fn total(amounts: [Int], trays: [Int]) -> Int {
  if amounts.size == 0 { return 0 }
  last = amounts.size - 1
  total(amounts[..last], trays) + if trays.has(last) { amounts[last] } else { 0 }
}
