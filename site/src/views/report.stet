// The record of a shift that's over, with all of its figures.
import ../rules/shift { Outcome, Shift }
import ./heading { ShiftHeading }

table verdict(outcome: Outcome) -> Str {
  :balanced => "Every stone is accounted for"
  :referred => "Call a supervisor"
  :stopped  => "Stopped for a supervisor"
}

pub view Report(shift: Shift, outcome: Outcome) {
  <ShiftHeading title="Shift record" shift={shift}></ShiftHeading>
  <h2>{verdict(outcome)}</h2>
}
