// The screen on which trays are counted or handed over. It shows no logged figure, and no earlier
// reading.
import ../rules/map_layout
import ../rules/practice { Drill }
import ../rules/readings { TrayId, last_seal }
import ../rules/shift { Shift, Stage }
import ../rules/sorting { Sorting }
import ../shifts
import ./hand_over { HandOverForm }
import ./heading { ParcelHeading, ShiftHeading }
import ./recheck_notice { RecheckNotice }
import ./sorting_map { Mark, SortingMap, card_id }
import ./tray_list { TrayListLink }
import ./tray_routine { TrayRoutine }

table title(stage: Stage, round: Int) -> Str {
  :handed_over          | _ => "Hand-over"
  :counting(:blind)     | _ => "Blind count"
  :counting(:not_blind) | _ => "Recount"
  _                     | 0 => "Weigh-back"
  _                     | _ => "Recheck"
}

pub view WeighBack(address: Str, shift: Shift, drill: Drill?, is_showing: Bool) {
  var round_begun = 0
  live sealed = shift.sealings().count(sealing => sealing.round == shift.round)
  live is_under_way = match shift.stage {
    :weighing => @round_begun == shift.round or @sealed > 0
    else => shift.stage is :counting(_)
  }

  live current: TrayId? = if @is_under_way { shift.due.first() } else { none }
  live to_show = if @current is some(tray) { [tray] } else { ends_of_first_marks(shift) }

  // On a narrow screen the map is below the prompts, which have to stay in view.
  task follow_on_map {
    run while is_showing
    restart on @to_show

    await next_draw()
    if not Window.matches_media("(width >= 60rem)") { return }
    for tray in @to_show { Window.scroll_into_view(card_id(tray)) }
  }

  // The prompt gets the focus back when the tray list closes.
  task focus_prompt {
    run while is_showing

    if @current is not none { Window.focus("answer") }
  }

  <ShiftHeading title={title(shift.stage, shift.round)} shift={shift}>
    <TrayListLink address={address} shift={shift}/>
    if shift.stage == :weighing {
      if shift.sealings().is_empty() and drill is none {
        <button on.click={shifts.return_to_sorting(address)}>"Back to the log"</button>
      }
      <button on.click={shifts.ask_to_stop(address)}>"Stop for a supervisor"</button>
    } else if shift.stage is :counting(_) {
      <button on.click={shifts.ask_to_break_off(address, shift.round)}>
        "Break off the count"
      </button>
    }
  </ShiftHeading>
  <div class="bench">
    <div class="stack prompts">
      if @current is some(tray) and shift.reader() is some(by) {
        // Another tab can go back to the log, and give this tray's code to a different one.
        <TrayRoutine
          key={(tray, shift.round, shift.sortings())}
          address={address}
          shift={shift}
          tray={tray}
          by={by}
          drill={drill}
        />
      } else if shift.cause() is some(cause) {
        <HandOverForm address={address} shift={shift} cause={cause}/>
      } else {
        <RecheckNotice shift={shift} on.begin={@round_begun = shift.round}/>
      }
    </div>
    <section class="card overview">
      if shift.stage != :handed_over {
        <label>
          <span class="progress">"{@sealed} of {@sealed + shift.due.size} sealed"</span>
          <progress value={@sealed} max={@sealed + shift.due.size}></progress>
        </label>
      }
      <div class="stack maps">
        for number, sorting in shift.sortings() key number {
          <ParcelHeading number={number} reference={sorting.reference}/>
          <SortingMap
            sorting={sorting}
            number={number}
            marks={sorting.positions()
              .map(tray => mark(shift, sorting, TrayId { parcel: number, tray }, @current))}
          />
        }
      </div>
      <small class="muted">
        "The logged figures stay hidden until the "
        if shift.stage == :weighing { "weigh-back is over." } else { "supervisor's count is over." }
      </small>
    </section>
  </div>
}

// Returns the lowest and then the highest of the first parcel's marked trays. Showing those in turn
// leaves the first marked branch in view, with as much as fits below it.
fn ends_of_first_marks(shift: Shift) -> List<TrayId> {
  marked = shift.suspected + shift.due
  parcel = marked.map(it => it.parcel).min() else return []
  placed = map_layout.lay_out(shift.sortings()[parcel]).trays
  downward = marked.filter(it => it.parcel == parcel).sorted_by(it => placed[it.tray].card.y)
  [downward[downward.size - 1], downward[0]]
}

fn mark(shift: Shift, sorting: Sorting, tray: TrayId, current: TrayId?) -> Mark {
  if tray == current { return Mark { tone: :current, detail: "In hand" } }
  is_suspected = shift.suspected.has(tray)
  if not sorting.holds_stones(tray.tray) {
    return Mark { tone: if is_suspected { :flagged } else { :emptied }, detail: "Emptied" }
  }

  if not shift.due.has(tray) {
    if shift.doubted_seals.has(tray) { return Mark { tone: :flagged, detail: "Seal in doubt" } }

    // A count that was broken off can leave a tray unread.
    is_sealed = shift.stage == :weighing or last_seal(shift.sealings(), tray) is not none
    return if is_sealed {
      Mark { tone: :sealed, detail: "Sealed" }
    } else {
      Mark { tone: :plain, detail: "Unread" }
    }
  }

  if shift.stage != :weighing { return Mark { tone: :flagged, detail: "To count" } }
  if is_suspected {
    Mark { tone: :flagged, detail: "To recheck" }
  } else {
    Mark { tone: :plain, detail: "To weigh" }
  }
}
