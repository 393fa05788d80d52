// The forms that log one count and weight.
import ../rules/parcel { Parcel }
import ../rules/readings { TrayId }
import ../rules/shift { LogEntry }
import ../rules/weighing { Scale, Typed, Weighing }
import ../shifts
import ./fields { FigureFields, FormDialog, form_state }

pub view IssueDialog(address: Str, bench_scale: Scale, on.close) {
  var reference = ""
  var typed = Typed {}
  var scale = bench_scale
  live form = form_state()

  fn save() {
    if @reference.is_blank() {
      return @form.refuse("Enter the reference from the parcel's slip.")
    }

    weighing = @typed.read(@scale) catch mistake { return @form.refuse(mistake.message()) }
    shifts.issue(address, @reference.trim(), weighing) catch refusal {
      return @form.refuse(refusal.message)
    }

    on.close()
  }

  <FormDialog
    title="What does the parcel's slip say?"
    accept="Add parcel"
    problem={@form.problem}
    on.save={save()}
    on.close={on.close()}
  >
    <label>"Reference" <input autocomplete="off" value={edit @reference}/></label>
    <FigureFields typed={edit @typed} scale={edit @scale}/>
  </FormDialog>
}

pub view FiguresDialog(address: Str, parcel: Parcel, tray: TrayId, bench_scale: Scale, on.close) {
  var seen = parcel
  var typed = parcel.logged(tray.tray)?.typed() else Typed {}
  var scale = parcel.logged(tray.tray)?.scale else bench_scale
  live form = form_state()

  fn save() {
    figures = @typed.read_unless_blank(@scale) catch mistake {
      return @form.refuse(mistake.message())
    }

    entry: LogEntry = if figures is some(weighing) {
      :figures(tray, weighing)
    } else {
      :blank(tray)
    }

    shifts.log(address, tray.parcel, @seen, entry) catch refusal {
      return @form.refuse(refusal.message)
    }

    on.close()
  }

  <FormDialog
    title="Figures for {tray.code()}"
    accept="Save"
    problem={@form.problem}
    on.save={save()}
    on.close={on.close()}
  >
    <FigureFields typed={edit @typed} scale={edit @scale}/>
    if parcel.logged(tray.tray) is not none {
      <small class="muted">
        "A change goes on the shift's record."
        if tray.tray > 0 { " To blank these figures, empty both fields." }
      </small>
    }
  </FormDialog>
}

data Logged { tray: TrayId, figures: Weighing }

fn logged_trays(parcels: [Parcel]) -> List<Logged> {
  var found = List<Logged>()
  for number, parcel in parcels {
    for tray in parcel.sorting.positions() {
      figures = parcel.logged(tray) else continue
      found.push(Logged { tray: TrayId { parcel: number, tray }, figures })
    }
  }

  found
}

pub view CorrectionDialog(address: Str, parcels: List<Parcel>, on.close) {
  var seen = parcels
  var chosen: TrayId? = none
  var typed = Typed {}
  var scale = Scale.hundredths
  var reason = ""
  live form = form_state()
  live offered = logged_trays(@seen)

  fn choose(code: Str) {
    picked = @offered.first_where(it => it.tray.code() == code) else return
    (@chosen, @typed, @scale) = (picked.tray, picked.figures.typed(), picked.figures.scale)
  }

  fn save() {
    tray = @chosen else return @form.refuse("Pick the tray whose figures are wrong.")
    figures = @typed.read_unless_blank(@scale) catch mistake {
      return @form.refuse(mistake.message())
    }

    shifts.correct(address, @seen[tray.parcel], tray, figures, @reason.trim()) catch refusal {
      return @form.refuse(refusal.message)
    }

    on.close()
  }

  <FormDialog
    title="Correct a logged figure"
    accept="Save"
    problem={@form.problem}
    on.save={save()}
    on.close={on.close()}
  >
    <label>
      "Logged tray"
      <select value={@chosen?.code() else ""} on.change={choose(value)}>
        <option value="" disabled>"Pick one"</option>
        for logged in @offered key logged.tray {
          <option value={logged.tray.code()}>
            {logged.tray.code()} if logged.tray.tray == 0 { " (the slip)" }
          </option>
        }
      </select>
    </label>
    if @chosen is some(tray) {
      <FigureFields typed={edit @typed} scale={edit @scale}/>
      <label>"Reason" <input autocomplete="off" value={edit @reason}/></label>
      <small class="muted">
        "The old figures stay on the record."
        if tray.tray > 0 {
          " To blank these, empty both fields. A blank tray can't be filled in again."
        }
      </small>
    }
  </FormDialog>
}
