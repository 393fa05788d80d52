import ./helpers { logged, weighed }
import ./readings { Reading }
import ./shift { Refusal }

type Step = split | undo | begin | reopen_log | seal | stop

// A tab may work from any save that there has ever been, since it may not have heard of the rest.
data Move { saves_missed: u8, step: Step }

fn take_step(edit shift: Shift, step: Step, name: Str) {
  match step {
    :split => shift.log(:sort(0, [0], [logged(4, 4), logged(6, 6)]), Moment.epoch())
    :undo => shift.log(:undo_sort(0), Moment.epoch())
    :begin => shift.begin_weigh_back()
    :reopen_log => shift.return_to_sorting()
    :stop => shift.stop()
    :seal => {
      if shift.stage == :sorting { shift.begin_weigh_back() }
      tray = shift.due.first() else fail Refusal.out_of_date
      weighing = weighed(4, 4)
      shift.record(Reading { tray, round: shift.round, weighing, seal: name, at: shift.started })
    }
  }
}

// Returns the copies that the moves leave, and every seal that was saved on the way.
fn play(moves: [Move], is_first_version: Bool) -> (List<Saved>, List<Text>) {
  var shift = Shift("Naledi", :hundredths, Moment.epoch())
  shift.log(:issue("P-1", weighed(10, 10)), Moment.epoch())
  first = Saved { id: "one", shift, drill: none, saves: if is_first_version { [] } else { ["S"] } }
  var stored = Map.of([first], it => (it.address(), it)), history: List<Saved> = [first]
  var seals = List<Text>()
  for at, move in moves {
    last = copy history[history.size - 1 - move.saves_missed % history.size]
    shift = copy last.shift
    take_step(edit shift, move.step, "S{at}") catch _ { continue }
    next = last.followed_by(shift, "S{at}")
    stored[next.address()] = next
    on_disk = stored.values()
    stored.retain((_, it) => not it.is_spent(on_disk))
    history.push(next)
    if move.step == :seal { seals.push("S{at}") }
  }

  (distinct(stored.values()), seals)
}

test "however stale each tab is, every saved seal is in a copy" (moves: List<Move>, is_old: Bool) {
  (left, seals) = play(moves, is_old)
  for seal in seals {
    expect left.any(it => it.shift.sealings().any(made => made.seal == seal))
  }

  for one in left { expect at_address(left, one.address()) == one }
}

test "saves that follow one another leave one copy" (steps: List<Step>, is_old: Bool) {
  expect play(steps.map(step => Move { saves_missed: 0, step }), is_old).0.size == 1
}

test "two tabs that save at the same instant leave two copies, unless they did the same" {
  (ours, theirs, count) =
    each((Step.seal, Step.seal, 2), (:seal, :stop, 2), (:stop, :stop, 1), (:seal, :reopen_log, 1))
  moves = [
    Move { saves_missed: 0, step: :begin },
    Move { saves_missed: 0, step: ours },
    Move { saves_missed: 1, step: theirs },
  ]
  expect play(moves, each(true, false)).0.size == count
}
