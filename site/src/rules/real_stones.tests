// Sorts imaginary stones of known weight at random, and checks the audit against what happened to
// them. Nothing here works out a branch or an allowance.
import random
import ./audit
import ./findings
import ./helpers { reading_of }
import ./parcel { NewTray, Parcel }
import ./readings { Reading, TrayId }
import ./weighing { Carats, Scale, Weighing }

// Each tray's stones are listed by their true weights, in millionths of a carat.
type Bench { parcel: Parcel, trays: Map<Int, List<Int>> }

fn weigh(stones: [Int], scale: Scale) -> Weighing {
  step = scale.step.units * 1000
  steps = (stones.sum() + step / 2) / step
  Weighing { stones: stones.size, weight: Carats.units(steps * scale.step.units), scale }
}

fn sorted_at_random(seed: u64) -> Bench {
  var rng = random.new(seed)
  stones = List.filled_by(40, _ => 200_000 + rng.below(2_000_000))
  var bench = Bench {
    parcel: Parcel("Random", weigh(stones, Scale.all[rng.below(3)])),
    trays: Map(),
  }

  bench.trays[0] = stones
  for _ in 0..rng.below(9) {
    var sources = bench.trays.keys()
    rng.shuffle(edit sources)
    sources.truncate(1 + rng.below(3))

    var heaps = List.filled(1 + rng.below(4), List<Int>())
    for source in sources {
      emptied = bench.trays.swap_remove(source) else panic("a source is on the bench")
      for stone in emptied { heaps[rng.below(heaps.size)].push(stone) }
    }

    var filled = List<NewTray>()
    for offset, heap in heaps {
      bench.trays[bench.parcel.sorting.trays.size + offset] = heap
      weighing = weigh(heap, Scale.all[rng.below(3)])
      filled.push(if rng.below(3) > 0 { NewTray { logged: weighing } } else { NewTray {} })
    }

    bench.parcel.sort(sources, filled)
  }

  bench
}

fn Bench.read_back(self) -> List<Reading> {
  @trays.map((tray, stones) => reading_of(tray, weigh(stones, :hundredths)))
}

fn Bench.balances(self) -> Bool { audit.is_accounted_for(@parcel, 0, @read_back()) }

fn Bench.rechecks(self, tray: Int) -> Bool {
  audit.plan_recheck([@parcel], @read_back()).due.has(TrayId { parcel: 0, tray })
}

fn Bench.pick(self, choice: u8) -> Int { @trays.keys()[choice % @trays.size] }

test "however the stones are sorted, rounding alone never causes a recheck" (seed: u64) {
  bench = sorted_at_random(seed)
  expect bench.balances() and not bench.trays.any((tray, _) => bench.rechecks(tray))
}

test "the tray that lost a stone is always rechecked" (seed: u64, choice: u8) {
  var bench = sorted_at_random(seed)
  tray = bench.pick(choice)
  _ = bench.trays.get_or_insert(tray, []).pop() else return
  expect not bench.balances() and bench.rechecks(tray)
  if bench.parcel.logged(tray) is not none {
    expect bench.trays.count((other, _) => bench.rechecks(other)) == 1
  }
}

test "so is one whose stone was swapped for a chip" (seed: u64, choice: u8) {
  var bench = sorted_at_random(seed)
  tray = bench.pick(choice)
  edit stones = bench.trays.get_or_insert(tray, [])
  _ = stones.pop() else return
  stones.push(1000)
  expect not bench.balances() and bench.rechecks(tray)
}

test "a stone that moves out of a logged tray gets both trays rechecked" (
  seed: u64,
  first: u8,
  second: u8,
) {
  var bench = sorted_at_random(seed)
  (from, to) = (bench.pick(first), bench.pick(second))
  if from == to or bench.parcel.logged(from) is none { return }
  stone = bench.trays.get_or_insert(from, []).pop() else return
  bench.trays.get_or_insert(to, []).push(stone)
  expect not bench.balances() and bench.rechecks(from) and bench.rechecks(to)
}

// Returns the figures that a tray can't exceed: the slip's, and its sources' if they all have some.
fn Bench.limits(self, tray: Int) -> List<List<Weighing>> {
  sources = @parcel.sorting.trays[tray].sources
  known = sources.filter_map(source => @parcel.logged(source))
  if known.size == sources.size { [[@parcel.issued], known] } else { [[@parcel.issued]] }
}

test "no tray can be logged with more than its sources, or its parcel, ever held" (seed: u64) {
  honest = sorted_at_random(seed)
  for tray in 1..honest.parcel.sorting.trays.size {
    truth = honest.parcel.logged(tray) else continue
    for limit in honest.limits(tray) {
      stones = limit.sum(it => it.stones) + 1
      weight = Carats.units(limit.sum(it => it.weight.units) + 200)
      for mistyped in [Weighing { ..truth, stones }, Weighing { ..truth, weight }] {
        var bench = copy honest
        bench.parcel.set_logged(tray, mistyped)
        expect not bench.balances()
      }
    }
  }
}

test "a tray is called unchecked just when a wrong count for it shows in no comparison" (
  seed: u64,
) {
  honest = sorted_at_random(seed)
  taken = honest.read_back()
  named = findings.unchecked(honest.parcel, findings.completed([honest.parcel], taken))
  for tray in 0..honest.parcel.sorting.trays.size {
    truth = honest.parcel.logged(tray) else continue
    var mistyped = copy honest.parcel
    mistyped.set_logged(tray, Weighing { ..truth, stones: truth.stones + 1 })
    expect named.has(tray) == findings.completed([mistyped], taken).all(it => it.balance.agrees())
  }
}
