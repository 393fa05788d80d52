// The shifts that are saved in this browser.
import json { Json }
import page
import router
import storage
import widgets/dialog
import widgets/toasts
import ./rules/parcel { Parcel }
import ./rules/practice { Drill }
import ./rules/readings { Reading, TrayId }
import ./rules/shift { LogEntry, Refusal, Shift }
import ./rules/weighing { Scale, Weighing }

// Only a practice shift has a drill.
pub data Saved { key id: Text, shift: Shift, drill: Drill? }
Saved is Json

live store = storage.records<Saved>("shifts", shows_notice: false)

pub live newest_first = @store.all.values().sorted_by(saved => saved.shift.started).reversed()
pub live is_loading = @store.is_loading
pub live cannot_save = @store.has_failed or @store.is_unavailable
pub live unreadable_count = @store.unreadable.size

pub fn find(id: Str) -> Saved? { @store.all.get(id) }

pub fn is_unreadable(id: Str) -> Bool { @store.unreadable.has(id) }

pub fn start(sorter: Str, scale: Scale) { save_and_open(Shift(sorter, scale, Clock.now()), none) }

pub fn start_practice(drill: Drill) { save_and_open(practice.sorted_shift(Clock.now()), drill) }

fn save_and_open(shift: Shift, drill: Drill?) {
  id = "{page.uuid()}"
  @store.set(id, Saved { id, shift, drill })
  router.push("?shift={id}")
}

// Changes the newest saved version of a shift, which another tab may have moved on.
fn change(id: Str, step: fn(edit Shift) fails Refusal) {
  if not @store.change(id, saved => step(edit saved.shift)) { fail Refusal.out_of_date }
}

pub fn issue(id: Str, reference: Str, weighing: Weighing) {
  change(id, shift => shift.log(:issue(reference, weighing)))
}

// An entry names its parcel and trays by position, and an undo in another tab can give those to
// others. So it's refused unless the parcel is still as it was `seen` when the form opened.
pub fn log(id: Str, number: Int, seen: Parcel, entry: LogEntry) {
  change(id, shift => {
    if shift.figures()?.get(number) != seen { fail Refusal.out_of_date }
    shift.log(entry)
  })
}

pub fn record(id: Str, tray: TrayId, round: Int, weighing: Weighing, seal: Str) {
  reading = Reading { tray, round, weighing, seal, at: Clock.now() }
  change(id, shift => shift.record(reading))
}

pub fn begin_weigh_back(id: Str) { change_or_explain(id, shift => shift.begin_weigh_back()) }

pub fn return_to_sorting(id: Str) { change_or_explain(id, shift => shift.return_to_sorting()) }

pub action ask_to_stop(id: Text) {
  skip if running

  detail = "This is for a broken seal, a faulty scale or a tray that isn't in the log. The shift ends without balancing, and can't be resumed."
  if await dialog.confirm(
    "Stop the weigh-back?",
    detail: detail,
    accept: "Stop",
    decline: "Carry on",
    is_destructive: true,
  ) {
    change_or_explain(id, shift => shift.stop())
  }
}

// Discarding a real shift would erase its readings, so that's only offered while it has none.
pub fn Saved.can_discard(self) -> Bool {
  @drill is not none or (@shift.sealings().is_empty() and @shift.stage is not :closed(_))
}

pub action ask_to_discard(id: Text) {
  skip if running

  is_sure = await dialog.confirm("Discard this shift?", accept: "Discard it", is_destructive: true)

  // Another tab may have sealed a tray while the question was open.
  if is_sure and find(id) is some(saved) and saved.can_discard() { @store.remove(id) }
}

// This is for a button that has no form in which to show a refusal.
fn change_or_explain(id: Str, step: fn(edit Shift) fails Refusal) {
  change(id, step) catch refusal { toasts.show(refusal.message, kind: :error) }
}
