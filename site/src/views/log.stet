// The screen for during the shift, on which parcels and their splits are logged.
import icons { Icon }
import widgets/dialog
import widgets/toasts
import ../rules/audit
import ../rules/parcel { Parcel }
import ../rules/readings { TrayId, parcel_letter }
import ../rules/shift { LogEntry, Shift }
import ../rules/wording
import ../shifts
import ./figures_dialogs { FiguresDialog, IssueDialog }
import ./heading { ParcelHeading, ShiftHeading }
import ./log_table { LogTable }
import ./sort_dialog { SortDialog }
import ./sorting_map { Mark, SortingMap }
import ./tray_list { TrayListLink }

pub view SortingLog(address: Str, shift: Shift) {
  var is_adding = false
  live parcels = shift.figures() else []

  <ShiftHeading title="Sorting log" shift={shift}>
    <TrayListLink address={address} shift={shift}/>
    <button on.click={@is_adding = true}><Icon name={icons.plus}/>"Add a parcel"</button>
    <button
      class="primary"
      disabled={@parcels.is_empty()}
      on.click={shifts.begin_weigh_back(address)}
    >
      <Icon name={icons.scale}/>"Begin weigh-back"
    </button>
  </ShiftHeading>
  if @parcels.is_empty() {
    <p class="card empty">
      "Add the parcel that you were issued, with the count and weight on its slip."
    </p>
  }
  for mismatch in audit.mismatches_in_log(@parcels) key mismatch.text() {
    <p class="alert warning">
      "The figures for {mismatch.text()} don't add up. Look for a typing mistake or a dropped stone now, or the shift will go to a supervisor."
    </p>
  }
  for at, overfill in audit.overfills_in_log(@parcels) key at {
    <p class="alert warning">
      "{wording.excess(overfill, shift.scale)} Look for a typing mistake now, or the shift will go to a supervisor."
    </p>
  }
  for number, parcel in @parcels key number {
    <ParcelLog address={address} shift={shift} parcel={parcel} number={number}/>
  }
  if @is_adding {
    <IssueDialog address={address} bench_scale={shift.scale} on.close={@is_adding = false}/>
  }
}

view ParcelLog(address: Str, shift: Shift, parcel: Parcel, number: Int) {
  var editing: Int? = none
  var is_sorting = false
  live letter = parcel_letter(number)

  action take_back(question: Text, entry: LogEntry) {
    skip if running

    seen = copy parcel
    if await dialog.confirm(question, accept: "Take it out", is_destructive: true) {
      shifts.log(address, number, seen, entry) catch refusal {
        toasts.show(refusal.message, kind: :error)
      }
    }
  }

  <section class="card stack">
    <header class="row">
      <ParcelHeading number={number} reference={parcel.sorting.reference}/>
      <div class="row end">
        if shift.can_withdraw(number) {
          <button
            class="ghost"
            on.click={take_back("Take parcel {@letter} out of the log?", :withdraw(number))}
          >
            "Remove parcel"
          </button>
        }
        if parcel.sorting.trays.size > 1 {
          <button
            class="ghost"
            aria-label="Undo last split of {@letter}"
            on.click={take_back(
              "Take parcel {@letter}'s last split out of the log?",
              :undo_sort(number),
            )}
          >
            <Icon name={icons.undo_2}/>"Undo last split"
          </button>
        }
        <button aria-label="Split or regroup {@letter}" on.click={@is_sorting = true}>
          <Icon name={icons.split}/>"Split or regroup"
        </button>
      </div>
    </header>
    <LogTable parcel={parcel} number={number} on.edit={@editing = value}/>
    <SortingMap sorting={parcel.sorting} number={number} marks={marks(parcel)}/>
  </section>
  if @is_sorting {
    <SortDialog
      address={address}
      parcel={parcel}
      number={number}
      scale={shift.scale}
      on.close={@is_sorting = false}
    />
  }
  if @editing is some(tray) {
    <FiguresDialog
      address={address}
      parcel={parcel}
      tray={TrayId { parcel: number, tray }}
      bench_scale={shift.scale}
      on.close={@editing = none}
    />
  }
}

fn marks(parcel: Parcel) -> List<Mark> {
  parcel.sorting.positions().map(tray => Mark {
    tone: if parcel.sorting.holds_stones(tray) { :plain } else { :emptied },
    detail: parcel.logged(tray)?.text() else "Not logged",
  })
}
