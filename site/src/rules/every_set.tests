// Holds the audit to a slow model that tries every set of trays. The sortings are drawn at random,
// and stones stray between their trays, so that a parcel's total stays right.
import random
import ./audit
import ./helpers { reading_of }
import ./parcel { NewTray, Parcel }
import ./readings { Reading, TrayId, latest }
import ./weighing { Carats, Scale, Weighing }

type Bench { parcel: Parcel, readings: List<Reading> }

// The stones are given by their true weights, in thousandths of a carat.
fn weigh(stones: [Int], scale: Scale) -> Weighing {
  step = scale.step.units
  Weighing {
    stones: stones.size,
    weight: Carats.units((stones.sum() + step / 2) / step * step),
    scale,
  }
}

// The stones weigh so little that rounding often decides.
fn sorted_carelessly(seed: u64) -> Bench {
  var rng = random.new(seed)
  var trays = Map<Int, List<Int>>()
  trays[0] = List.filled_by(8, _ => 1 + rng.below(30))
  var parcel = Parcel("Careless", weigh(trays[0], Scale.all[rng.below(3)]))
  while parcel.sorting.trays.size < 9 {
    var sources = trays.keys()
    rng.shuffle(edit sources)
    sources.truncate(1 + rng.below(2))

    first = parcel.sorting.trays.size
    count = 1 + rng.below(3)
    for tray in first..first + count { trays[tray] = [] }
    for source in sources {
      emptied = trays.swap_remove(source) else panic("a source is on the bench")
      for stone in emptied {
        trays.get_or_insert(first + rng.below(count), []).push(stone)
      }
    }

    if rng.below(2) == 0 {
      (one, other) = (trays.keys()[rng.below(trays.size)], trays.keys()[rng.below(trays.size)])
      (trays[one], trays[other]) = (copy trays[other], copy trays[one])
    }

    parcel.sort(sources, List.filled_by(count, at => if rng.below(3) == 0 {
      NewTray { logged: weigh(trays[first + at], Scale.all[rng.below(3)]) }
    } else {
      NewTray {}
    }))
  }

  readings = trays.map((tray, stones) => reading_of(tray, weigh(stones, :hundredths)))
  Bench { parcel, readings }
}

fn Bench.figures(self, tray: Int) -> Weighing? {
  if @parcel.logged(tray) is some(logged) { return logged }
  latest(@readings, TrayId { parcel: 0, tray })
}

fn Bench.last_weighings(self, tray: Int) -> List<Int> {
  @parcel.sorting.trays[tray].sources.flat_map(source => {
    if @parcel.logged(source) is none { @last_weighings(source) } else { List.filled(1, source) }
  })
}

fn Bench.is_more(self, trays: [Int], sources: [Int]) -> Bool {
  (has, had) = (trays.filter_map(it => @figures(it)), sources.filter_map(it => @figures(it)))
  steps = (has + had).filter(it => it.stones > 0).sum(it => it.scale.step.units)
  has.sum(it => it.stones) > had.sum(it => it.stones)
    or 2 * (has.sum(it => it.weight.units) - had.sum(it => it.weight.units)) > steps
}

// A logged tray can be in a set, and be a last weighing for it too. It then counts on both sides,
// with its allowance. It's stricter to leave it out of both, which true figures still pass.
fn Bench.overfilled_sets(self, is_strict: Bool = false) -> List<List<Int>> {
  weighed = @parcel.sorting.positions().filter(it => it > 0 and @figures(it) is not none)
  var sets = List.filled(1, List<Int>())
  for tray in weighed { sets.append(sets.map(set => set + [tray])) }
  sets.filter(set => {
    sources = Set.of(set.flat_map(it => @last_weighings(it))).keys()
    if is_strict {
      @is_more(set.filter(it => not sources.has(it)), sources.filter(it => not set.has(it)))
    } else {
      @is_more(set, sources)
    }
  })
}

fn Bench.unread(self) -> Bench { Bench { ..self, readings: [] } }

fn Bench.totals_match(self) -> Bool {
  audit.compare([@parcel], @readings).all(it => it.balance.agrees())
}

// Few sortings go wrong while all of their totals match, so each run tries many.
fn benches(seed: u32) -> List<Bench> {
  List.filled_by(25, at => sorted_carelessly(u64(seed) * 25 + u64(at)))
}

test "a log is warned of if any set of its trays has too much, and not if all could be true" (
  seed: u32,
) {
  for bench in benches(seed) {
    is_overfilled = not audit.overfills_in_log([bench.parcel]).is_empty()
    if not bench.unread().overfilled_sets().is_empty() {
      expect is_overfilled or not audit.mismatches_in_log([bench.parcel]).is_empty()
    }

    if is_overfilled {
      expect not bench.unread().overfilled_sets(is_strict: true).is_empty()
    }
  }
}

test "no parcel balances while any set of its trays has too much, and any other can" (seed: u32) {
  for bench in benches(seed) {
    if audit.is_balanced([bench.parcel], bench.readings) {
      expect bench.overfilled_sets() == []
    } else {
      expect not bench.totals_match() or not bench.overfilled_sets(is_strict: true).is_empty()
    }
  }
}

test "if it takes readings to show that, they're rechecked and counted blind" (seed: u32) {
  for bench in benches(seed) {
    if not bench.totals_match() or not audit.overfills_in_log([bench.parcel]).is_empty() {
      continue
    }

    due = audit.plan_recheck([bench.parcel], bench.readings).due
    expect due == audit.plan_blind_count([bench.parcel], bench.readings).due
    for set in bench.overfilled_sets() { expect due.any(it => set.has(it.tray)) }
  }
}
