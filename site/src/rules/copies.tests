import ./helpers { logged, unlogged, weighed }
import ./readings { Reading, TrayId }
import ./shift { Refusal, Supervisor }

type Step = split | undo | mend | blank | begin | reopen_log | seal | stop

// A tab may work from any save that there has ever been, since it may not have heard of the rest.
data Move { saves_missed: u8, step: Step }

fn take_step(edit shift: Shift, step: Step, number: Int) {
  // No two steps log the same figures, so none can stand in for another.
  figures = weighed(100 + number, 4)
  tray = TrayId { parcel: 0, tray: 1 }
  match step {
    :split => shift.log(:sort(0, [0], [logged(figures.stones, 4), unlogged]), Moment.epoch())
    :undo => shift.log(:undo_sort(0), Moment.epoch())
    :mend => shift.log(:figures(tray, figures), Moment.epoch())
    :blank => shift.log(:blank(tray), Moment.epoch())
    :begin => shift.begin_weigh_back()
    :reopen_log => shift.return_to_sorting()
    :stop => shift.stop()
    :seal => {
      if shift.stage == :sorting { shift.begin_weigh_back() }
      due = shift.due.first() else fail Refusal.out_of_date
      shift.record(Reading {
        tray: due,
        round: shift.round,
        weighing: figures,
        seal: "S{number}",
        at: shift.started,
      })
    }
  }
}

// Returns the copies that the moves leave, and the count in each figure and reading that was saved
// on the way.
fn play(moves: [Move], is_first_version: Bool) -> (List<Saved>, List<Int>) {
  var shift = Shift("Naledi", :hundredths, Moment.epoch())
  shift.log(:issue("P-1", weighed(10, 10)), Moment.epoch())
  first = Saved { id: "one", shift, drill: none, saves: if is_first_version { [] } else { ["S"] } }
  var stored = Map.of([first], it => (it.address(), it)), history: List<Saved> = [first]
  var counts = List<Int>()
  for at, move in moves {
    last = copy history[history.size - 1 - move.saves_missed % history.size]
    shift = copy last.shift
    take_step(edit shift, move.step, at) catch _ { continue }
    next = last.followed_by(shift, "S{at}")
    stored[next.address()] = next
    on_disk = stored.values()
    stored.retain((_, it) => not it.is_spent(on_disk))
    history.push(next)
    if move.step is :split | :mend | :seal { counts.push(100 + at) }
  }

  (distinct(stored.values()), counts)
}

// Returns the counts on a shift's record, after cutting short whatever hides that.
fn counts_on_record(take shift: Shift) -> List<Int> {
  if shift.stage == :weighing { shift.stop() }
  if shift.stage == :handed_over {
    shift.take_over(Supervisor { name: "Floor Two", scale: :hundredths }, [])
  }

  if shift.stage is :counting(_) { shift.break_off(shift.round) }
  parcel = shift.figures()?.first() else panic("the parcel shows")
  standing = parcel.sorting.positions().filter_map(tray => parcel.logged(tray))
  changed = (shift.shown_changes() else []).map(it => it.was)
  found = (shift.shown_readings() else []).map(it => it.weighing)
  (standing + changed + found).map(it => Int(it.stones))
}

test "however stale each tab is, every reading and figure that was saved is in a copy" (
  moves: List<Move>,
  is_old: Bool,
) {
  (left, counts) = play(moves, is_old)
  on_record = left.flat_map(it => counts_on_record(it.shift))
  expect counts.filter(count => not on_record.has(count)) == []
  for one in left { expect at_address(left, one.address()) == one }
}

test "saves that follow one another leave one copy" (steps: List<Step>, is_old: Bool) {
  expect play(steps.map(step => Move { saves_missed: 0, step }), is_old).0.size == 1
}

test "two tabs that save at the same instant leave two copies, unless they did the same" {
  (ours, theirs, count) =
    each((Step.seal, Step.seal, 2), (:seal, :stop, 2), (:stop, :stop, 1), (:seal, :reopen_log, 1))
  moves = [
    Move { saves_missed: 0, step: :begin },
    Move { saves_missed: 0, step: ours },
    Move { saves_missed: 1, step: theirs },
  ]
  expect play(moves, each(true, false)).0.size == count
}
