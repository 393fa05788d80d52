// Follows the trays that may have been left open, through any steps that a shift allows.
import ./helpers { unlogged, weighed }
import ./readings { Reading, TrayId }
import ./shift { Refusal, Shift, Supervisor }
import ./tray_list

type Step = read | misread | cut_short | take_over | count_again(first: u8) | sign

// `open` has the trays that someone was told to open, and that nobody has sealed since.
type Bench { shift: Shift, open: Set<TrayId> = Set() }

// Each of three blank trays has one stone of 1 ct, and the first has been misread.
fn Bench.new() -> Bench {
  var bench = Bench { shift: Shift("Naledi", :hundredths, Moment.epoch()) }
  bench.shift.log(:issue("P-1", weighed(3, 3)), Moment.epoch())
  bench.shift.log(:sort(0, [0], List.filled(3, unlogged)), Moment.epoch())
  bench.shift.begin_weigh_back()
  bench.take_step(:misread)
  bench
}

fn Bench.take_step(edit self, step: Step) {
  match step {
    :read | :misread => {
      tray = @shift.due.first() else fail Refusal.out_of_date
      @shift.record(Reading {
        tray,
        round: @shift.round,
        weighing: weighed(if step == :read { 1 } else { 2 }, 1),
        seal: "S{@shift.sealings().size}",
        at: @shift.started,
        by: @shift.reader() else fail Refusal.out_of_date,
      })

      _ = @open.swap_remove(tray)
    }
    :cut_short => {
      in_hand = @shift.due.first() else fail Refusal.out_of_date
      if @shift.stage == :weighing { @shift.stop() } else { @shift.break_off(@shift.round) }
      @open.add(in_hand)
    }
    :take_over => @shift.take_over(Supervisor { name: "Floor Two", scale: :hundredths }, [])
    :count_again(first) => @shift.count_again(@shift.trays_on_bench()[first % 3..])
    :sign => @shift.sign("A note", @shift.started)
  }
}

// Random steps seldom get as far as a recheck or a recount, so these lead the way.
const to_a_recount: List<Step> = [
  :read, :read, :read, :cut_short, :take_over, :read, :count_again(0),
]

test "no tray that may be open is cleared or listed as sealed, and no other is held up" (
  steps: List<Step>,
) {
  var bench = Bench()
  for step in to_a_recount[..each(0, 3, 7)] + steps + [:cut_short, :take_over, :cut_short, :sign] {
    bench.take_step(step) catch _ { continue }
    rows = tray_list.of_parcel(bench.shift, 0).rows
    for row in rows {
      was_read = bench.shift.sealings().any(it => it.tray == row.tray)
      expect (row.seal is not none) == (was_read and not bench.open.has(row.tray))
    }

    if bench.shift.stage == :handed_over {
      for tray in bench.open { expect bench.shift.due.has(tray) }
    }

    if bench.shift.stage is :signed(_) {
      is_all_there = rows.all(row => row.figures?.stones == 1)
      expect bench.shift.stage.is_cleared() == (is_all_there and bench.open.is_empty())
    }
  }
}
