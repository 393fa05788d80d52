// The record of a shift, with all of its figures.
import browser
import icons { Icon }
import locale
import time
import ../rules/findings
import ../rules/ledger
import ../rules/shift { Shift }
import ./changes_table { ChangesTable }
import ./heading { ShiftHeading }
import ./parcel_report { ParcelReport }
import ./readings_table { ReadingsTable }
import ./settling { SettlingButtons }
import ./tray_list { TrayListLink }
import ./verdict { SortersVerdict, Verdict }

pub view Report(address: Str, shift: Shift, has_other_copy: Bool) {
  live parcels = shift.figures() else []
  live taken = shift.shown_readings() else []
  live comparisons = findings.completed(@parcels, @taken)
  live all_overfills = findings.overfills_to_name(@parcels, @taken, @comparisons)

  // A shift that passed under older rules keeps its verdict, so any overfill is only noted below
  // it.
  live overfills = if shift.stage.has_passed() { [] } else { @all_overfills }

  // A shift that closed before there were hand-overs keeps the verdict that it had.
  live unread = if shift.supervisor is none { [] } else { findings.unread(@parcels, @taken) }
  live differences = @unread
    + findings.doubted_seals(shift.doubted_seals, shift.sealings())
    + findings.differences(@comparisons, @overfills, shift.scale)

  <ShiftHeading title="Shift record" shift={shift}>
    <TrayListLink address={address} shift={shift}/>
    <button on.click={download(shift)}><Icon name={icons.download}/>"Download CSV"</button>
    <button class="primary" on.click={Window.print()}><Icon name={icons.printer}/>"Print"</button>
  </ShiftHeading>
  <Verdict shift={shift} has_other_copy={has_other_copy} differences={@differences}>
    if shift.stage == :unsigned { <SettlingButtons address={address} shift={shift}/> }
  </Verdict>
  if shift.stage.has_passed() {
    for at, overfill in @all_overfills key at {
      <p class="alert warning older">
        "The verdict stands, but is from before the page checked for this: {findings.overfill_sentence(overfill, shift.scale)}"
      </p>
    }
  }
  if shift.shown_hand_over() is some(hand_over) {
    <SortersVerdict shift={shift} hand_over={hand_over}/>
  }
  for number, parcel in @parcels key number {
    <ParcelReport
      shift={shift}
      parcel={parcel}
      number={number}
      comparisons={@comparisons.filter(it => it.parcel == number)}
      overfills={@overfills.filter(it => it.parcel == number)}
    />
  }
  <ChangesTable shift={shift}/>
  <ReadingsTable shift={shift}/>
  <div class="signatures"><p>"Sorter's signature"</p><p>"Supervisor's signature"</p></div>
}

fn download(shift: Shift) {
  text = ledger.to_csv(shift) else panic("a record shows its figures")
  day = locale.local_date(shift.started) else time.date(shift.started)
  Files.download(File([text], "weigh-back-{day}.csv"))
}
