import ./helpers { floor_two, logged, read_next, shift_after, blank, weighed }
import ./readings { TrayId }

type Step =
  | split
  | undo
  | mend
  | blank
  | begin
  | reopen_log
  | seal
  | stop
  | take_over
  | break_off
  | count_again
  | correct
  | sign

// A tab may work from any save that there has ever been, since it may not have heard of the rest.
data Move { saves_missed: u8, step: Step }

fn take_step(edit shift: Shift, step: Step, number: Int) {
  // No two steps log the same figures, so none can stand in for another.
  figures = weighed(100 + number, 4)
  tray = TrayId { parcel: 0, tray: 1 }
  match step {
    :split => shift.log(:sort(0, [0], [logged(figures.stones, 4), blank]), Moment.epoch())
    :undo => shift.log(:undo_sort(0), Moment.epoch())
    :mend => shift.log(:figures(tray, figures), Moment.epoch())
    :blank => shift.log(:blank(tray), Moment.epoch())
    :begin => shift.begin_weigh_back()
    :reopen_log => shift.return_to_sorting()
    :stop => shift.stop()
    :take_over => shift.take_over(floor_two, [])
    :break_off => shift.break_off(shift.round)
    :count_again => shift.count_again(shift.trays_on_bench())
    :correct => shift.correct(TrayId { parcel: 0, tray: 0 }, figures, "Mistyped", Moment.epoch())
    :sign => shift.sign("{figures.stones}", Moment.epoch())
    :seal => {
      if shift.stage == :sorting { shift.begin_weigh_back() }
      read_next(edit shift, figures)
    }
  }
}

// Returns the copies that the moves leave, and the count in each figure, reading and note that was
// saved on the way.
fn play(moves: [Move], is_first_version: Bool) -> (List<Saved>, List<Int>) {
  var shift = shift_after([:issue("P-1", weighed(10, 10))])
  first = Saved { id: "one", shift, drill: none, saves: if is_first_version { [] } else { ["S"] } }
  var stored = Map.of([first], it => (it.address(), it)), history: List<Saved> = [first]
  var counts = List<Int>()
  for at, move in moves {
    last = copy history[history.size - 1 - move.saves_missed % history.size]
    shift = copy last.shift
    take_step(edit shift, move.step, at) catch _ { continue }
    next = last.followed_by(shift, "S{at}")
    stored[next.address()] = next
    on_disk = stored.values()
    stored.retain((_, it) => not it.is_spent(on_disk))
    history.push(next)
    if move.step is :split | :mend | :seal | :correct | :sign { counts.push(100 + at) }
  }

  (distinct(stored.values()), counts)
}

// Returns the counts on a shift's record, after cutting short whatever hides that.
fn counts_on_record(take shift: Shift) -> List<Int> {
  if shift.stage == :weighing { shift.stop() }
  if shift.stage == :handed_over { shift.take_over(floor_two, []) }

  if shift.stage is :counting(_) { shift.break_off(shift.round) }
  parcel = shift.figures()?.first() else panic("the parcel shows")
  standing = parcel.sorting.positions().filter_map(tray => parcel.logged(tray))
  changed = (shift.shown_changes() else []).map(it => it.was)
  found = (shift.shown_readings() else []).map(it => it.weighing)
  noted = if shift.stage is :signed(signature) { signature.note.to_int() } else { none }
  (standing + changed + found).map(it => Int(it.stones)) + [noted].filter_map(it => it)
}

fn in_turn(steps: [Step]) -> List<Move> { steps.map(step => Move { saves_missed: 0, step }) }

// Random steps seldom get as far as a supervisor, so these lead the way.
const to_the_record: List<Step> = [:split, :seal, :stop, :take_over, :break_off]

test "however stale each tab is, every reading, figure and note that was saved is in a copy" (
  moves: List<Move>,
  is_old: Bool,
) {
  (left, counts) = play(in_turn(to_the_record[..each(0, 4, 5)]) + moves, is_old)
  on_record = left.flat_map(it => counts_on_record(it.shift))
  expect counts.filter(count => not on_record.has(count)) == []
  for one in left { expect at_address(left, one.address()) == one }
}

test "saves that follow one another leave one copy" (steps: List<Step>, is_old: Bool) {
  expect play(in_turn(to_the_record[..each(0, 4, 5)]) + in_turn(steps), is_old).0.size == 1
}

test "two tabs that save at the same instant leave two copies, unless they did the same" {
  (ours, theirs, count) =
    each((Step.seal, Step.seal, 2), (:seal, :stop, 2), (:stop, :stop, 1), (:seal, :reopen_log, 1))
  moves = [
    Move { saves_missed: 0, step: :begin },
    Move { saves_missed: 0, step: ours },
    Move { saves_missed: 1, step: theirs },
  ]
  expect play(moves, each(true, false)).0.size == count
}

// Each has how far the shift had got, what two tabs then did apart, and how many copies that makes.
const forks: List<(Size, List<Step>, List<Step>, Int)> = [
  (2, [:stop], [:stop, :take_over, :seal, :correct, :sign], 1),
  (2, [:stop], [:seal, :stop], 2),
  (3, [:take_over], [:take_over, :seal], 1),
  (3, [:take_over, :break_off], [:take_over], 1),
  (4, [:seal], [:seal], 2),
  (4, [:break_off], [:seal], 2),
  (5, [:correct], [:correct], 2),
  (5, [:correct], [:sign], 2),
  (5, [:sign], [:sign], 2),
  (5, [:sign], [:count_again, :seal], 2),
  (5, [:count_again, :break_off], [:correct], 1),
  (5, [:count_again], [:sign], 1),
]

test "a supervisor's tabs leave two copies, unless one has nothing that the other lacks" {
  (shared, one, other, count) = forks[each(0..forks.size)]
  (ours, theirs) = each((one, other), (other, one))
  fork = Move { saves_missed: u8(ours.size), step: theirs[0] }
  moves = in_turn(to_the_record[..shared]) + in_turn(ours) + [fork] + in_turn(theirs[1..])
  expect play(moves, false).0.size == count
}

test "a seal that one tab put in doubt isn't lost to another, unless that read its tray again" {
  (theirs, count) = each<(List<Step>, Int)>(
    ([:sign], 2),
    ([:correct], 2),
    ([:count_again], 1),
    ([:count_again, :seal], 1),
  )
  ours = in_turn(to_the_record[..4]) + in_turn([:seal, :seal, :count_again, :break_off])
  fork = Move { saves_missed: 2, step: theirs[0] }
  left = play(ours + [fork] + in_turn(theirs[1..]), false).0
  expect left.size == count
  expect left.any(it => not it.shift.doubted_seals.is_empty()) == not theirs.has(:seal)
}
