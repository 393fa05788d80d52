// A made-up shift to practice on, with a bench on which something has gone wrong.
import ./parcel { NewTray }
import ./readings { TrayId }
import ./shift { LogEntry, Shift }
import ./sorting { Color, Grade }
import ./weighing { Carats, Count, Scale, Weighing, Weight }

pub table Drill | title: Str               | hint: Str {
  scoop         | "The stone in the scoop" | "A count comes up short, and a recheck clears it."
  stray         | "The stray stone"        | "The shift's total is right, but neither parcel's is."
  swap          | "The swapped stone"      | "Every count matches, and one weight doesn't."
}

fn weighed(stones: Count, weight: Weight) -> Weighing {
  Weighing { stones, weight, scale: :hundredths }
}

fn tray(color: Color, size: Str, logged: Weighing?) -> NewTray {
  NewTray { grade: Grade { color, size }, logged }
}

const entries: List<LogEntry> = [
  :issue("JWA-0417", Weighing { stones: 48, weight: 17.278, scale: :thousandths }),
  :sort(0, [0], [tray(:mixed, "+11", weighed(25, 12.23)), tray(:mixed, "+9", weighed(23, 5.05))]),
  :sort(
    0,
    [1],
    [tray(:white, "+11", none), tray(:cape, "+11", none), tray(:brown, "+11", weighed(4, 1.93))],
  ),
  :sort(0, [2], [tray(:brown, "+9", weighed(6, 1.34)), tray(:white, "+9", none)]),
  :sort(0, [5, 6], [tray(:brown, "", none)]),
  :issue("ORA-2208", Weighing { stones: 11, weight: 9.643, scale: :thousandths }),
  :sort(1, [0], [tray(:white, "3 gr", weighed(7, 5.31)), tray(:fancy, "4 gr", weighed(4, 4.33))]),
]

pub fn sorted_shift(started: Moment) -> Shift {
  var shift = Shift("Practice", :hundredths, started)
  {
    for entry in entries { shift.log(entry, started) }
    shift.begin_weigh_back()
  } catch _ {
    panic("the practice log is in order")
  }

  shift
}

// Returns what's found in a tray on the practice bench in a round. A supervisor may bring a finer
// scale than the sorter's.
pub fn Drill.contents(self, id: TrayId, round: Int, scale: Scale) -> Weighing {
  (stones, weight) = @true_contents(id, round)
  step = scale.step.units
  Weighing { stones, weight: Carats.units((weight.units + step / 2) / step * step), scale }
}

fn Drill.true_contents(self, id: TrayId, round: Int) -> (Count, Weight) {
  match id.code() {
    "A3" => (13, 6.42)
    "A4" if self == :scoop and round == 0 => (7, 3.41)
    "A4" => (8, 3.87)
    "A7" if self == :stray => (16, 3.49)
    "A7" => (17, 3.71)
    "A8" => (10, 3.28)
    "B1" if self == :stray => (8, 5.532)
    "B1" => (7, 5.312)
    "B2" if self == :swap => (4, 4.121)
    "B2" => (4, 4.331)
    else => panic("the practice bench has no such tray")
  }
}

// The sorter may have typed any number on an earlier tray, so this skips those that are taken.
pub fn next_seal(shift: Shift) -> Text {
  var number = 7301
  while shift.sealings().any(sealing => sealing.seal == "{number}") { number += 1 }
  "{number}"
}
