// Fields that several forms share.
import widgets/combobox { MultiSelect, Option }
import widgets/dialog
import ../rules/readings { TrayId }
import ../rules/weighing { Scale, Typed }

pub view ScaleField(label: Str, edit scale: Scale) {
  <label>
    {label}
    <select value={edit @scale}>
      for choice in Scale.all {
        <option value={choice.name}>"{choice.step_text()} ct"</option>
      }
    </select>
  </label>
}

fn option(tray: TrayId) -> Option { Option { value: tray.code(), label: tray.code() } }

pub view TraysField(label: Str, offered: [TrayId], edit chosen: List<TrayId>) {
  var search = ""
  live matches = offered.filter(tray => tray.code().starts_with(@search.trim().upper_ascii()))

  <div class="trays">
    <label for="trays">{label}</label>
    // A code that's typed and left would look chosen, so leaving the field does choose it.
    <MultiSelect
      id="trays"
      allows_custom={true}
      placeholder="Pick or type a tray's code"
      chosen={@chosen.map(option)}
      options={@matches.map(option)}
      no_options="There's no other tray to pick."
      on.search={@search = value}
      on.change={
        @chosen = offered.filter(tray => value.any(it => it.value.upper_ascii() == tray.code()))
      }
    />
  </div>
}

// Keeps the reason that a form was last refused. A refusal can put the focus back in a field.
pub helper form_state(field_to_focus: HtmlName? = none) {
  pub var problem: Text? = none

  pub fn refuse(reason: Str) {
    @problem = reason
    if field_to_focus is some(field) { Window.focus(field) }
  }

  pub fn forget_problem() { @problem = none }
}

pub view Problem(message: Text?) {
  if message is some(text) { <p class="alert danger" role="alert">{text}</p> }
}

pub view FigureFields(edit typed: Typed, edit scale: Scale) {
  <div class="columns">
    <label>
      "Stones" <input inputmode="numeric" autocomplete="off" value={edit @typed.stones}/>
    </label>
    <label>
      "Carats" <input inputmode="decimal" autocomplete="off" value={edit @typed.weight}/>
    </label>
  </div>
  <ScaleField label="Weighed on a scale that reads to" scale={edit @scale}/>
}

// A stray click outside doesn't close this, since that would lose what's been typed.
pub view FormDialog(title: Str, accept: Str, problem: Text?, children: view(), on.save, on.close) {
  <dialog.AlertDialog class="form-dialog" aria-label={title} on.close={on.close()}>
    <form on.submit={on.save()}>
      <h2>{title}</h2>
      children()
      <Problem message={problem}/>
      <footer>
        <button type="button" on.click={on.close()}>"Cancel"</button>
        <button class="primary">{accept}</button>
      </footer>
    </form>
  </dialog.AlertDialog>
}
