// The record of a shift that's over, with all of its figures.
import browser
import icons { Icon }
import locale
import time
import ../rules/audit
import ../rules/findings
import ../rules/ledger
import ../rules/shift { Outcome, Shift }
import ./changes_table { ChangesTable }
import ./heading { ShiftHeading }
import ./parcel_report { ParcelReport }
import ./readings_table { ReadingsTable }

table verdict(outcome: Outcome, has_other_copy: Bool) -> Str {
  :balanced | false => "Every stone is accounted for"
  :balanced | true  => "Call a supervisor"
  :referred | _     => "Call a supervisor"
  :stopped  | _     => "Stopped for a supervisor"
}

table advice(outcome: Outcome, has_other_copy: Bool) -> Str {
  :balanced | false => "The counts match, and the weights are within the scale's rounding. Hand in your sealed trays."
  :balanced | true  => "This copy agrees with its log, but another is different. Leave the trays sealed, and stay at the bench."
  :referred | _     => "A difference remains that rechecking can't settle. Leave the trays sealed, and stay at the bench."
  :stopped  | _     => "The weigh-back wasn't finished, so this shift hasn't balanced. Stay at the bench."
}

pub view Report(shift: Shift, outcome: Outcome, has_other_copy: Bool) {
  live parcels = shift.figures() else []
  live taken = shift.shown_readings() else []
  live comparisons = findings.completed(@parcels, @taken)
  live overfills = audit.overfills_in_log(@parcels)
  live differences = audit.narrowest(@comparisons).map(it => findings.sentence(it, shift.scale))
    + @overfills.map(it => findings.overfill_sentence(it, shift.scale))

  <ShiftHeading title="Shift record" shift={shift}>
    <button on.click={download(shift)}><Icon name={icons.download}/>"Download CSV"</button>
    <button class="primary" on.click={Window.print()}><Icon name={icons.printer}/>"Print"</button>
  </ShiftHeading>
  <Verdict
    outcome={outcome}
    has_other_copy={has_other_copy}
    differences={@differences}
    slips={findings.slip_changes(shift.shown_changes() else [])}
  />
  for number, parcel in @parcels key number {
    <ParcelReport
      shift={shift}
      parcel={parcel}
      number={number}
      comparisons={@comparisons.filter(it => it.parcel == number)}
      overfills={@overfills.filter(it => it.parcel == number)}
    />
  }
  <ChangesTable shift={shift}/>
  <ReadingsTable shift={shift}/>
  <div class="signatures"><p>"Sorter's signature"</p><p>"Supervisor's signature"</p></div>
}

fn download(shift: Shift) {
  text = ledger.to_csv(shift) else panic("a closed shift shows its figures")
  day = locale.local_date(shift.started) else time.date(shift.started)
  Files.download(File([text], "weigh-back-{day}.csv"))
}

view Verdict(outcome: Outcome, has_other_copy: Bool, differences: [Text], slips: [Text]) {
  live is_cleared = outcome == :balanced and not has_other_copy

  <section class="verdict" class.balanced={@is_cleared} tabindex="-1" autofocus>
    <Icon class="emblem" name={if @is_cleared { icons.badge_check } else { icons.shield_alert }}/>
    <div>
      <h2>{verdict(outcome, has_other_copy)}</h2>
      <p>{advice(outcome, has_other_copy)}</p>
      if not differences.is_empty() {
        <ul>
          for at, difference in differences key at {
            <li>{difference}</li>
          }
        </ul>
      }
      for slip in slips { <p class="alert warning slip">{slip}</p> }
    </div>
  </section>
}
