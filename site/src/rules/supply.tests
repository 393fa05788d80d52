import random

fn drawn(seed: u64) -> Supply {
  var rng = random.new(seed)
  var sources = List<Set<Int>>()
  for _ in 0..7 {
    sources.push(Set.of(List.filled_by(1 + rng.below(3), _ => Int(rng.below(7)))))
  }

  Supply {
    needs: List.filled_by(7, _ => rng.below(12) - 2),
    stocks: List.filled_by(7, _ => Int(rng.below(14))),
    sources,
  }
}

fn Supply.is_short(self, trays: [Int]) -> Bool {
  sources = Set.of(trays.flat_map(tray => @sources[tray].keys())).keys()
  trays.sum(tray => @needs[tray]) > sources.sum(source => @stocks[source])
}

test "a shortfall is real, and there's none only if no set of trays has one" (seed: u64) {
  supply = drawn(seed)
  if supply.shortfall() is some(trays) {
    expect supply.is_short(trays)
  } else {
    var sets = List.filled(1, List<Int>())
    for tray in 0..7 { sets.append(sets.map(set => set + [tray])) }
    expect not sets.any(set => supply.is_short(set))
  }
}

test "every tray in a long row can give way for the last, however large the amounts" {
  stock = 20_000_000_000
  var sources = List.filled_by(199, at => Set.of([Int(at), at + 1]))
  sources.push(Set.of([0]))
  var supply = Supply { needs: List.filled(200, stock), stocks: List.filled(200, stock), sources }
  expect supply.shortfall() is none
  supply.needs[198] = stock + 1
  expect supply.shortfall()?.size == 200
}
