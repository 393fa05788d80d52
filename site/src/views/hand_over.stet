// Says which trays are to be counted, but not why, and lets a supervisor take the shift over.
import ../rules/readings { TrayId }
import ../rules/shift { Cause, Shift, Supervisor }
import ../shifts
import ./due_trays { DueTrays }
import ./fields { Problem, ScaleField, TraysField, form_state }

table headline(cause: Cause) -> Str {
  :referred => "Call a supervisor"
  :stopped  => "Stopped for a supervisor"
}

pub view HandOverForm(address: Str, shift: Shift, cause: Cause) {
  var name = ""
  var scale = shift.scale
  var added = List<TrayId>()
  live form = form_state()
  live others = shift.trays_on_bench().filter(tray => not shift.due.has(tray))

  fn begin() {
    shifts.take_over(
      address,
      Supervisor { name: @name.trim(), scale: @scale },
      @added,
    ) catch refusal {
      @form.refuse(refusal.message)
    }
  }

  <section class="card stack hand-over">
    <h2 tabindex="-1" autofocus>{headline(cause)}</h2>
    <p>
      "This shift is waiting for a supervisor. Leave the trays sealed, and stay at the bench. "
      if shift.due.is_empty() { "No tray is in doubt." } else { "The blind count will cover:" }
    </p>
    if not shift.due.is_empty() { <div class="due"><DueTrays shift={shift}/></div> }
    // This is outside the form, so that Enter after a mistyped code can't begin the count.
    if not @others.is_empty() {
      <TraysField label="Other trays to count" offered={@others} chosen={edit @added}/>
    }
    <form on.submit={begin()}>
      <ScaleField label="Supervisor's scale reads to" scale={edit @scale}/>
      <small class="muted">
        "Your scale can't be coarser than the sorter's, which reads to {shift.scale.step_text()} ct."
      </small>
      <label>"Supervisor's name" <input autocomplete="off" value={edit @name}/></label>
      <Problem message={@form.problem}/>
      <button class="primary">
        if shift.due.is_empty() and @added.is_empty() {
          "Show the record"
        } else {
          "Begin the blind count"
        }
      </button>
    </form>
  </section>
}
