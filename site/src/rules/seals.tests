// Follows the trays that may have been left open, through any steps that a shift allows.
import ./helpers { floor_two, read_next, shift_after, blank, weighed }
import ./readings { TrayId }
import ./shift { Refusal, Shift }
import ./tray_list

type Step = read | misread | cut_short | take_over | count_again(first: u8) | sign

// `open` has the trays that someone was told to open, and that nobody has sealed since.
type Bench { shift: Shift, open: Set<TrayId> = Set() }

// Each of three blank trays has one stone of 1 ct, and the first has been misread.
fn Bench.new() -> Bench {
  var bench = Bench {
    shift: shift_after([:issue("P-1", weighed(3, 3)), :sort(0, [0], List.filled(3, blank))]),
  }

  bench.shift.begin_weigh_back()
  bench.take_step(:misread)
  bench
}

fn Bench.take_step(edit self, step: Step) {
  match step {
    :read | :misread => {
      tray = @shift.due.first() else fail Refusal.out_of_date
      read_next(edit @shift, weighed(if step == :read { 1 } else { 2 }, 1))
      _ = @open.swap_remove(tray)
    }
    :cut_short => {
      in_hand = @shift.due.first() else fail Refusal.out_of_date
      if @shift.stage == :weighing { @shift.stop() } else { @shift.break_off(@shift.round) }
      @open.add(in_hand)
    }
    :take_over => @shift.take_over(floor_two, [])
    :count_again(first) => @shift.count_again(@shift.trays_on_bench()[first % 3..])
    :sign => @shift.sign("A note", @shift.started)
  }
}

// Random steps seldom get as far as a recheck or a recount, so these lead the way.
const to_a_recount: List<Step> = [
  :read, :read, :read, :cut_short, :take_over, :read, :count_again(0),
]

test "no tray that may be open is cleared or listed as sealed, and no other is held up" (
  steps: List<Step>,
) {
  var bench = Bench()
  for step in to_a_recount[..each(0, 3, 7)] + steps + [:cut_short, :take_over, :cut_short, :sign] {
    bench.take_step(step) catch _ { continue }
    rows = tray_list.of_parcel(bench.shift, 0).rows
    for row in rows {
      was_read = bench.shift.sealings().any(it => it.tray == row.tray)
      expect (row.seal is not none) == (was_read and not bench.open.has(row.tray))
    }

    if bench.shift.stage == :handed_over {
      for tray in bench.open { expect bench.shift.due.has(tray) }
    }

    if bench.shift.stage is :signed(_) {
      is_all_there = rows.all(row => row.figures?.stones == 1)
      expect bench.shift.stage.is_cleared() == (is_all_there and bench.open.is_empty())
    }
  }
}
