// Leads the sorter, or a supervisor, through one tray.
import ../rules/practice { Drill }
import ../rules/routine { Step }
import ../rules/readings { Reader, TrayId, last_seal }
import ../rules/shift { Shift }
import ../rules/weighing { Weighing }
import ../shifts
import ./fields { Problem, form_state }
import ./scene { Props, Scene }

table Prompt | title: Str | question: Str           | unit: Str | button: Str {
  zero       | "Zero"     | "The empty scale shows" | "ct"      | "Next: weigh"
  weigh      | "Weigh"    | "The stones weigh"      | "ct"      | "Next: count"
  count      | "Count"    | "Stones counted"        | "stones"  | "Next: seal"
  seal       | "Seal"     | "Seal number"           | ""        | "Seal and record"
}

// A tray has a seal already only if it has been read before.
fn instruction(step: Step, old_seal: Text?, is_doubted: Bool) -> Text {
  match step {
    :zero if is_doubted and old_seal is some(seal) => "Seal {seal} is in doubt, and may be broken already. Take it off. Then brush the pan clean and press zero."
    :zero if old_seal is some(seal) =>
      "Check that seal {seal} is whole, and break it. Then brush the pan clean and press zero."
    :zero => "Brush the pan clean, put it on the scale and press zero."
    :weigh => "Tip all of this tray's stones into the pan, and wait for the display to settle."
    :count(_) if old_seal is not none =>
      "Count afresh, in rows of five. Enter what you see, and not what you remember."
    :count(_) => "Lay the stones out on the pad in rows of five, and count them."
    :seal(weighing) => "You found {weighing.text()}. If that's typed right, put the stones back and close the tray with a new seal."
  }
}

pub view TrayRoutine(address: Str, shift: Shift, tray: TrayId, by: Reader, drill: Drill?) {
  var step = Step.zero
  var typed = ""
  live form = form_state(field_to_focus: "answer")
  live prompt = Prompt.all[routine.position(@step)]
  live sorting = shift.sortings()[tray.parcel]
  live grade = @sorting.trays[tray.tray].grade
  live pretend = drill?.contents(tray, shift.round, shift.scale_in_use())

  fn go_to(next: Step) {
    (@step, @typed) = (next, "")
    @form.forget_problem()
  }

  fn record(weighing: Weighing, seal: Str) {
    shifts.record(address, tray, shift.round, by, weighing, seal) catch refusal {
      @form.refuse(refusal.message)
    }
  }

  fn answer() {
    if @step is :seal(weighing) {
      record(weighing, routine.read_seal(@typed))
    } else {
      next = @step.after(@typed, shift.scale_in_use()) catch mistake {
        return @form.refuse(mistake.message())
      }

      go_to(next)
    }
  }

  <form class="card" on.submit={answer()}>
    <header class="row">
      <h2><span class="code">{tray.code()}</span>" {@grade.text()}"</h2>
      <span class="muted end">{@sorting.reference}</span>
    </header>
    <ol class="steps">
      for each_prompt in Prompt.all {
        <li
          class.done={Int(each_prompt) < Int(@prompt)}
          aria-current={if each_prompt == @prompt { "step" }}
        >
          {each_prompt.title}
        </li>
      }
    </ol>
    <Scene
      step={@step}
      color={@grade.color}
      props={@pretend.map(contents => Props { contents, seal: practice.next_seal(shift) })}
    />
    <p id="instruction">
      {instruction(@step, last_seal(shift.sealings(), tray), shift.doubted_seals.has(tray))}
    </p>
    <label for="answer">{@prompt.question}</label>
    <div class="input">
      <input
        id="answer"
        key={@prompt.name}
        autofocus
        autocomplete="off"
        inputmode={if @prompt == :seal { "text" } else { "decimal" }}
        aria-describedby="instruction"
        value={edit @typed}
      />
      <span>{@prompt.unit}</span>
    </div>
    <Problem message={@form.problem}/>
    <div class="row">
      <button type="button" disabled={@step == :zero} on.click={go_to(@step.previous())}>
        "Back"
      </button>
      <button class="primary">{@prompt.button}</button>
    </div>
    if @pretend is some(contents) {
      <small class="muted">
        "In practice, read your answers off the picture. "
        <button type="button" class="link" on.click={record(contents, practice.next_seal(shift))}>
          "Do this tray for me"
        </button>
      </small>
    }
  </form>
}
