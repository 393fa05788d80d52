// The record of a shift, with all of its figures.
import browser
import icons { Icon }
import locale
import time
import ../rules/findings
import ../rules/ledger
import ../rules/shift { Shift }
import ./changes_table { ChangesTable }
import ./heading { ShiftHeading }
import ./parcel_report { ParcelReport }
import ./readings_table { ReadingsTable }
import ./settling { SettlingButtons }
import ./tray_list { TrayListLink }
import ./verdict { SortersVerdict, VerdictCard }

pub view Report(address: Str, shift: Shift, has_other_copy: Bool) {
  live all_findings = findings.of_shift(shift)

  found = @all_findings else return

  <ShiftHeading title="Shift record" shift={shift}>
    <TrayListLink address={address} shift={shift}/>
    <button on.click={download(shift)}><Icon name={icons.download}/>"Download CSV"</button>
    <button class="primary" on.click={Window.print()}><Icon name={icons.printer}/>"Print"</button>
  </ShiftHeading>
  <VerdictCard shift={shift} found={found} has_other_copy={has_other_copy}>
    if shift.stage == :unsigned { <SettlingButtons address={address} shift={shift}/> }
  </VerdictCard>
  for at, excess in found.overlooked key at {
    <p class="alert warning older">
      "The verdict stands, but is from before the page checked for this: {excess}"
    </p>
  }
  if found.sorters is some(sorters) { <SortersVerdict sorter={shift.sorter} found={sorters}/> }
  for number, of_parcel in found.parcels key number {
    <ParcelReport shift={shift} number={number} found={of_parcel}/>
  }
  <ChangesTable shift={shift}/>
  <ReadingsTable shift={shift}/>
  <div class="signatures"><p>"Sorter's signature"</p><p>"Supervisor's signature"</p></div>
}

fn download(shift: Shift) {
  text = ledger.to_csv(shift) else panic("a record shows its figures")
  day = locale.local_date(shift.started) else time.date(shift.started)
  Files.download(File([text], "weigh-back-{day}.csv"))
}
