// What a supervisor can do from the record, until it's signed.
import icons { Icon }
import ../rules/readings { TrayId }
import ../rules/shift { Settlement, Shift, settlement_for }
import ../shifts
import ./fields { FormDialog, TraysField, form_state }
import ./figures_dialogs { CorrectionDialog }

type Form = count_again | correct | sign

table prospect(settlement: Settlement) -> Str {
  :cleared         => "Every tray has been read and the shift balances, so it can be cleared."
  :with_difference => "As it stands, this shift can't be cleared."
}

pub view SettlingButtons(address: Str, shift: Shift) {
  var open: Form? = none
  live settlement =
    settlement_for(shift.figures() else [], shift.shown_readings() else [], shift.doubted_seals)

  <p class="prospect">{prospect(@settlement)}</p>
  <div class="row settling">
    <button on.click={@open = :count_again}><Icon name={icons.scale}/>"Count trays again"</button>
    <button on.click={@open = :correct}><Icon name={icons.pencil}/>"Correct a figure"</button>
    <button class="primary" on.click={@open = :sign}><Icon name={icons.signature}/>"Sign"</button>
  </div>
  if @open is some(form) {
    match form {
      :count_again => <CountDialog address={address} shift={shift} on.close={@open = none}/>
      :correct => <CorrectionDialog
        address={address}
        parcels={shift.figures() else []}
        on.close={@open = none}
      />
      :sign => <SignDialog
        address={address}
        shift={shift}
        settlement={@settlement}
        on.close={@open = none}
      />
    }
  }
}

view CountDialog(address: Str, shift: Shift, on.close) {
  var chosen = List<TrayId>()
  live form = form_state()

  fn begin() {
    shifts.count_again(address, @chosen) catch refusal { @form.refuse(refusal.message) }
  }

  <FormDialog
    title="Which trays will you count?"
    accept="Begin the count"
    problem={@form.problem}
    on.save={begin()}
    on.close={on.close()}
  >
    <TraysField label="Trays" offered={shift.trays_on_bench()} chosen={edit @chosen}/>
    <small class="muted">"You've seen the record, so these readings are marked “not blind”."</small>
  </FormDialog>
}

view SignDialog(address: Str, shift: Shift, settlement: Settlement, on.close) {
  var seen = shift
  var note = ""
  live form = form_state()

  fn save() {
    shifts.sign(address, @seen, @note.trim()) catch refusal {
      @seen = shift
      return @form.refuse(refusal.message)
    }

    on.close()
  }

  <FormDialog
    title="Sign as “{settlement.label}”"
    accept="Sign the record"
    problem={@form.problem}
    on.save={save()}
    on.close={on.close()}
  >
    <p>
      "You're signing as {shift.supervisors_name()}. After that, nothing can be counted or corrected."
    </p>
    <label>
      if settlement == :cleared { "Note (optional)" } else { "Note" }
      <textarea value={edit @note}></textarea>
    </label>
  </FormDialog>
}
