// The form that logs a split or a regrouping.
import icons { Icon }
import ../rules/parcel { NewTray, Parcel }
import ../rules/readings { TrayId }
import ../rules/sorting { Color, Grade }
import ../rules/weighing { Scale, Typed }
import ../shifts
import ./fields { FormDialog, form_state }

data Draft { key id: Int, color: Color = :mixed, size: Text = "", typed: Typed = Typed {} }

fn Draft.read(self, scale: Scale) -> NewTray {
  grade = Grade { color: @color, size: @size.trim() }
  NewTray { grade, logged: @typed.read_unless_blank(scale) }
}

pub view SortDialog(address: Str, parcel: Parcel, number: Int, scale: Scale, on.close) {
  live sorting = parcel.sorting
  var seen = parcel
  var sources: List<Int> = if @sorting.on_bench().size == 1 { @sorting.on_bench() } else { [] }
  var drafts: List<Draft> = [Draft { id: 0 }, Draft { id: 1 }]
  var next_id = 2
  live form = form_state()

  fn code(tray: Int) -> Text { TrayId { parcel: number, tray }.code() }

  fn choose(tray: Int, is_chosen: Bool) {
    @sources.retain(other => other != tray)
    if is_chosen { @sources.push(tray) }
  }

  fn add_draft() {
    @drafts.push(Draft { id: @next_id })
    @next_id += 1
  }

  fn save() {
    if @sources.is_empty() { return @form.refuse("Tick the trays that you tipped out.") }
    var filled = List<NewTray>()
    for at, draft in copy @drafts {
      tray = draft.read(scale) catch mistake {
        return @form.refuse("{code(@sorting.trays.size + at)}: {mistake.message()}")
      }

      filled.push(tray)
    }

    shifts.log(address, number, @seen, :sort(number, @sources.sorted(), filled)) catch refusal {
      // The sorter chooses again, from the trays as they are now.
      (@seen, @sources) = (parcel, [])
      return @form.refuse(refusal.message)
    }

    on.close()
  }

  <FormDialog
    title="Split or regroup {@sorting.reference}"
    accept="Log it"
    problem={@form.problem}
    on.save={save()}
    on.close={on.close()}
  >
    <fieldset>
      <legend>"Which trays did you tip out?"</legend>
      <div class="row">
        for tray in @sorting.on_bench() {
          <label class="source">
            <input
              type="checkbox"
              aria-label="Tip out {code(tray)}"
              checked={@sources.has(tray)}
              on.change={choose(tray, checked)}
            />
            <span class="code">{code(tray)}</span>
            {@sorting.trays[tray].grade.text()}
          </label>
        }
      </div>
    </fieldset>
    <fieldset>
      <legend>"What did you sort them into?"</legend>
      for at, draft in @drafts {
        <DraftRow
          code={code(@sorting.trays.size + at)}
          draft={edit @drafts[at]}
          is_only={@drafts.size == 1}
          on.remove={@drafts.retain(other => other.id != draft.id)}
        />
      }
      <div>
        <button type="button" class="small" on.click={add_draft()}>
          <Icon name={icons.plus}/>"Another tray"
        </button>
      </div>
    </fieldset>
    <small class="muted">
      "Label each tray with its code. You can leave a tray's stones and carats blank, but the more you log, the shorter a recheck will be."
    </small>
  </FormDialog>
}

view DraftRow(code: Str, edit draft: Draft, is_only: Bool, on.remove) {
  <div class="draft">
    <span class="code">{code}</span>
    <select aria-label="Color of {code}" value={edit @draft.color}>
      for color in Color.all { <option value={color.name}>{color.label}</option> }
    </select>
    <input aria-label="Size of {code}" placeholder="Size" maxlength="10" value={edit @draft.size}/>
    <input
      class="stones"
      aria-label="Stones in {code}"
      placeholder="Stones"
      inputmode="numeric"
      autocomplete="off"
      value={edit @draft.typed.stones}
    />
    <input
      aria-label="Carats in {code}"
      placeholder="Carats"
      inputmode="decimal"
      autocomplete="off"
      value={edit @draft.typed.weight}
    />
    <button
      type="button"
      class="ghost icon"
      aria-label="Remove {code}"
      disabled={is_only}
      on.click={on.remove()}
    >
      <Icon name={icons.x}/>
    </button>
  </div>
}
