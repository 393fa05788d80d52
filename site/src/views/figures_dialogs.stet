// The forms that log one count and weight.
import ../rules/parcel { Parcel }
import ../rules/readings { TrayId }
import ../rules/shift { LogEntry }
import ../rules/weighing { Scale, Typed }
import ../shifts
import ./fields { FigureFields, FormDialog }

pub view IssueDialog(address: Str, bench_scale: Scale, on.close) {
  var reference = ""
  var typed = Typed {}
  var scale = bench_scale
  var problem: Text? = none

  fn refuse(reason: Str) { @problem = reason }

  fn save() {
    if @reference.is_blank() { return refuse("Enter the reference from the parcel's slip.") }
    weighing = @typed.read(@scale) catch mistake { return refuse(mistake.message()) }
    shifts.issue(address, @reference.trim(), weighing) catch refusal {
      return refuse(refusal.message)
    }

    on.close()
  }

  <FormDialog
    title="What does the parcel's slip say?"
    accept="Add parcel"
    problem={@problem}
    on.save={save()}
    on.close={on.close()}
  >
    <label>"Reference" <input autocomplete="off" value={edit @reference}/></label>
    <FigureFields typed={edit @typed} scale={edit @scale}/>
  </FormDialog>
}

pub view FiguresDialog(address: Str, parcel: Parcel, tray: TrayId, bench_scale: Scale, on.close) {
  var seen = parcel
  var typed = parcel.logged(tray.tray)?.typed() else Typed {}
  var scale = parcel.logged(tray.tray)?.scale else bench_scale
  var problem: Text? = none

  fn refuse(reason: Str) { @problem = reason }

  fn save() {
    entry: LogEntry = if @typed.is_blank() {
      :blank(tray)
    } else {
      :figures(tray, @typed.read(@scale) catch mistake { return refuse(mistake.message()) })
    }

    shifts.log(address, tray.parcel, @seen, entry) catch refusal { return refuse(refusal.message) }

    on.close()
  }

  <FormDialog
    title="Figures for {tray.code()}"
    accept="Save"
    problem={@problem}
    on.save={save()}
    on.close={on.close()}
  >
    <FigureFields typed={edit @typed} scale={edit @scale}/>
    if parcel.logged(tray.tray) is not none {
      <small class="muted">
        "A change goes on the shift's record."
        if tray.tray > 0 { " To blank these figures, empty both fields." }
      </small>
    }
  </FormDialog>
}
