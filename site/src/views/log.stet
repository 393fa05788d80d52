// The screen for during the shift, on which parcels and their splits are logged.
import ../rules/shift { Shift }
import ./heading { ShiftHeading }

pub view SortingLog(id: Str, shift: Shift) {
  <ShiftHeading key={id} title="Sorting log" shift={shift}></ShiftHeading>
}
