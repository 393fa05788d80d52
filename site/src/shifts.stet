// The shifts that are saved in this browser.
import page
import router
import storage
import widgets/dialog
import widgets/toasts
import ./rules/copies { Saved, shift_id }
import ./rules/parcel { Parcel }
import ./rules/practice { Drill }
import ./rules/readings { Reader, Reading, TrayId }
import ./rules/shift { LogEntry, Refusal, Shift, Supervisor }
import ./rules/weighing { Scale, Weighing }

live store = storage.records<Saved>("shifts", shows_notice: false)
live saves_by_id = copies.by_id(@store.all)

pub live newest_first =
  @saves_by_id.values().flat_map(it => copies.distinct(it)).sorted_by(it => -it.shift.started.ms())

pub live is_loading = @store.is_loading
pub live cannot_save = @store.has_failed or @store.is_unavailable
pub live unreadable_count = @store.unreadable.size

// A removal can succeed where the save before it failed, so this waits until all is on disk.
task remove_spent_saves {
  run while @store.is_saved
  restart on @store.all.size

  spent = @store.all.keys().filter(key => {
    saved = @store.all[key]
    saved.is_spent(@saves_by_id[saved.id])
  })

  for key in spent { @store.remove(key) }
}

fn copies_of(id: Str) -> List<Saved> { copies.distinct(@saves_by_id.get(id) else return []) }

pub fn find(address: Str) -> Saved? {
  if @store.unreadable.has(address) { return none }
  copies.at_address(copies_of(shift_id(address)), address)
}

pub fn is_unreadable(address: Str) -> Bool { not unreadable_copies(shift_id(address)).is_empty() }

fn unreadable_copies(id: Str) -> List<Text> { @store.unreadable.filter(key => shift_id(key) == id) }

// A copy that can't be read counts too, since it may have readings that the others lack.
pub fn addresses_of_copies(id: Str) -> List<Text> {
  copies_of(id).map(it => it.address()) + unreadable_copies(id)
}

pub fn has_several_copies(id: Str) -> Bool { addresses_of_copies(id).size > 1 }

pub fn start(sorter: Str, scale: Scale) { save_and_open(Shift(sorter, scale, Clock.now()), none) }

pub fn start_practice(drill: Drill) { save_and_open(practice.sorted_shift(Clock.now()), drill) }

fn save_and_open(shift: Shift, drill: Drill?) {
  saved = Saved { id: page.uuid(), shift, drill, saves: [page.uuid()] }
  @store.set(saved.address(), saved)
  router.push("?shift={saved.address()}")
}

// Changes the newest version of the copy at this address, which another tab may have moved on.
fn change(address: Str, step: fn(edit Shift) fails Refusal) {
  last = find(address) else fail Refusal.out_of_date
  var shift = copy last.shift
  step(edit shift)
  next = last.followed_by(shift, page.uuid())
  @store.set(next.address(), next)

  // This keeps the tab on its own copy, even after a reload.
  if router.query("shift") is some(shown) and shift_id(shown) == next.id {
    router.replace("?shift={next.address()}")
  }
}

pub fn issue(address: Str, reference: Str, weighing: Weighing) {
  now = Clock.now()
  change(address, shift => shift.log(:issue(reference, weighing), now))
}

// A form names its parcel and trays by position, and an undo in another tab can give those to
// others. So its change is refused unless the parcel is still as it was `seen` when it opened.
fn change_parcel(address: Str, number: Int, seen: Parcel, step: fn(edit Shift) fails Refusal) {
  change(address, shift => {
    if shift.figures()?.get(number) != seen { fail Refusal.out_of_date }
    step(edit shift)
  })
}

pub fn log(address: Str, number: Int, seen: Parcel, entry: LogEntry) {
  now = Clock.now()
  change_parcel(address, number, seen, shift => shift.log(entry, now))
}

pub fn record(address: Str, tray: TrayId, round: Int, by: Reader, weighing: Weighing, seal: Str) {
  reading = Reading { tray, round, weighing, seal, at: Clock.now(), by }
  change(address, shift => shift.record(reading))
}

pub fn begin_weigh_back(address: Str) {
  change_or_explain(address, shift => shift.begin_weigh_back())
}

pub fn return_to_sorting(address: Str) {
  change_or_explain(address, shift => shift.return_to_sorting())
}

pub action ask_to_stop(address: Text) {
  skip if running

  detail = "This is for a broken seal, a faulty scale or a tray that isn't in the log. The shift is handed over without balancing, and you can't resume it."
  if await dialog.confirm(
    "Stop the weigh-back?",
    detail: detail,
    accept: "Stop",
    decline: "Carry on",
    is_destructive: true,
  ) {
    change_or_explain(address, shift => shift.stop())
  }
}

pub fn take_over(address: Str, supervisor: Supervisor, added: [TrayId]) {
  change(address, shift => shift.take_over(supervisor, added))
}

pub fn count_again(address: Str, chosen: [TrayId]) {
  change(address, shift => shift.count_again(chosen))
}

pub action ask_to_break_off(address: Text, round: Int) {
  skip if running

  detail = "The trays that you've sealed keep their readings. If the tray in hand has a seal, that's in doubt until the tray is counted again. The record will show, so no later count can be blind."
  if await dialog.confirm(
    "Break off the count?",
    detail: detail,
    accept: "Break off",
    decline: "Carry on",
  ) {
    change_or_explain(address, shift => shift.break_off(round))
  }
}

pub fn correct(address: Str, seen: Parcel, tray: TrayId, figures: Weighing?, reason: Str) {
  now = Clock.now()
  change_parcel(address, tray.parcel, seen, shift => shift.correct(tray, figures, reason, now))
}

// A signature is final, so it's refused unless the shift is still as it was `seen`.
pub fn sign(address: Str, seen: Shift, note: Str) {
  now = Clock.now()
  change(address, shift => {
    if shift != seen { fail Refusal.out_of_date }
    shift.sign(note, now)
  })
}

// Discarding a real shift would erase its readings, so that's only offered while no copy has one.
pub fn can_discard(id: Str) -> Bool {
  copies_of(id).all(
    it => it.drill is not none
      or (it.shift.sealings().is_empty() and it.shift.stage is :sorting | :weighing)
  )
}

pub action ask_to_discard(id: Text) {
  skip if running

  is_sure = await dialog.confirm("Discard this shift?", accept: "Discard it", is_destructive: true)

  // Another tab may have sealed a tray while the question was open.
  if not is_sure or not can_discard(id) { return }
  for key in @store.all.keys() {
    if shift_id(key) == id { @store.remove(key) }
  }
}

// This is for a button that has no form in which to show a refusal.
fn change_or_explain(address: Str, step: fn(edit Shift) fails Refusal) {
  change(address, step) catch refusal { toasts.show(refusal.message, kind: :error) }
}
