// One sorter's shift, from the first parcel to the verdict. A supervisor's steps are in
// settling.stet, and lineage.stet compares two saves of it.
import json { Json }
import unicode
import ./audit
import ./audit_spec {
  is_suspected_at_hand_over, is_on_bench, is_suspected, needs_blind_count, needs_recheck,
  shift_balances,
}
import ./changes { Change, loses_no_figures }
import ./overfill_spec { has_no_overfill, known_contents }
import ./parcel { NewTray, Parcel, has_tray }
import ./readings { Reader, Reading, Sealing, Sight, TrayId, by_sorter, most_readings }
import ./sorting { Sorting }
import ./weighing { Scale, Weighing }

part settling, lineage

// A shift closes without a supervisor only if it balances. Before there were hand-overs, it also
// closed for whatever would cause one now, and such saves still open.
pub type Outcome = balanced | before_hand_overs(Cause)

// It's saved as one word: "balanced", or else the cause.
pub Outcome is Shown, FromText {
  fn text(self) -> Text {
    if self is :before_hand_overs(cause) { cause.name } else { "balanced" }
  }

  fn read(word: Str) -> Outcome? {
    if word == "balanced" { :balanced } else { :before_hand_overs(try Cause.from_name(word)) }
  }
}

pub type Stage =
  | sorting
  | weighing
  | closed(Outcome)
  | handed_over
  | counting(Sight)
  | unsigned
  | signed(Signature)

pub fn Stage.hides_figures(self) -> Bool { self is :weighing | :handed_over | :counting(_) }

pub fn Stage.is_cleared(self) -> Bool { self is :signed(it) and it.settlement == :cleared }

pub fn Stage.has_passed(self) -> Bool { self == :closed(:balanced) or @is_cleared() }

spec fn Stage.is_blind(self) -> Bool { self is :weighing | :handed_over | :counting(:blind) }

pub type LogEntry =
  | issue(reference: Text, weighing: Weighing)
  | sort(parcel: Int, sources: List<Int>, filled: List<NewTray>)
  | figures(tray: TrayId, weighing: Weighing)
  | blank(tray: TrayId)
  | undo_sort(parcel: Int)
  | withdraw(parcel: Int)

pub table Refusal | message: Str {
  out_of_date     | "The shift has moved on, perhaps in another tab, so that wasn't saved."
  slip_needed     | "The slip's figures can't be left blank."
  no_seal         | "Enter the number that's printed on the seal."
  seal_used       | "That seal has been used already in this shift. Take a new one."
  no_name         | "Enter your name, which goes on the record."
  sorters_name    | "That's the sorter's name. Someone else has to settle this shift."
  coarser_scale   | "That scale is coarser than the sorter's. Use one that's at least as fine."
  no_trays        | "Pick the trays to count."
  no_reason       | "Give the reason, which goes on the record."
  blank_tray      | "A blank tray can't be given figures now."
  no_note         | "This shift can't be cleared, so it needs a note."
}

pub type Shift {
  pub readonly sorter: Text,
  pub readonly scale: Scale,
  pub readonly started: Moment,
  // This is private so that a view can only get the expected figures from `figures`.
  parcels: List<Parcel> = [],
  pub readonly stage: Stage = :sorting,
  // Likewise, a view can only get an earlier reading's figures from `shown_readings`.
  readings: List<Reading> = [],
  pub readonly round: Int = 0,
  pub readonly suspected: List<TrayId> = [],
  pub readonly due: List<TrayId> = [],
  // These are oldest first, and a view can only get them from `shown_changes`.
  changes: List<Change> = [],
  // This has figures too, so a view can only get it from `shown_hand_over`.
  hand_over: HandOver? = none,
  pub readonly supervisor: Supervisor? = none,
  // These trays may have been left open, since a count was cut short when they were next.
  pub readonly doubted_seals: List<TrayId> = [],
}
  // There's no way back to the log once a tray has been read.
  claim if @stage == :sorting { @readings.size == 0 }
  // A shift names only trays that it has. A saved one that breaks this can't be read.
  claim if @stage == :sorting { @due.size == 0 and @suspected.size == 0 }
  claim every tray in @due { can_be_read(@parcels, tray) }
  claim every reading in @readings { can_be_read(@parcels, reading.tray) }
  claim every tray in @suspected { has_tray(@parcels, tray) }
  // A supervisor's work comes after a hand-over, and has their name.
  claim (@hand_over is none) == (@stage is :sorting | :weighing | :closed(_))
  claim (@supervisor is none) == (@hand_over is none or @stage == :handed_over)
  claim every reading in @readings { reading.by == :sorter or @supervisor is not none }
  claim every change in @changes { change.by == :sorter or @supervisor is not none }
  claim if @stage is :counting(_) { @due.size > 0 }
  // Only a seal that was put on can be in doubt, and no shift balances or is cleared while one is.
  // allow(slow-guard): One person reads only so many trays in a shift.
  claim every tray in @doubted_seals { @readings.any(it => it.tray == tray) }
  claim if @hand_over is none or @stage.is_cleared() { @doubted_seals.size == 0 }
  // The sorter reads no tray more than three times.
  // allow(slow-guard): The same goes for this one.
  claim every tray in @due {
    @hand_over is not none or @readings.count(it => it.tray == tray) < most_readings
  }
  // allow(slow-guard): And for this one.
  claim every reading in @readings {
    @readings.count(it => it.tray == reading.tray and it.by == :sorter) <= most_readings
  }
  // Readings are only ever added, and so is a supervisor's work.
  claim every method { keeps_work(old self, self) }
  // However a count is cut short, the next tray's seal is in doubt. Nothing else puts one in doubt.
  claim every method {
    every id: TrayId {
      @doubted_seals.has(id)
        == (leaves_open(old self, self, id)
          or ((old self).doubted_seals.has(id) and not reads_again(old self, self, id)))
    }
  }
  // Every figure that was ever logged still stands, or else is in the list of changes.
  claim every method { keeps_figures(old self, self) }
  // The sorter can't change the log to fit the readings. A supervisor can only correct it.
  claim every method {
    if (old self).stage is not (:sorting | :unsigned) {
      identical(@parcels, (old self).parcels) and @changes == (old self).changes
    }
  }
  claim every method {
    if (old self).stage == :unsigned { only_corrects(old self, self) }
  }
  // A balanced shift is final, and so is a signed one.
  claim every method {
    if (old self).stage is :closed(_) | :signed(_) { identical(self, old self) }
  }
  // Nobody is told that a shift balances while a parcel, a branch or a logged tray is out.
  claim every method {
    if @stage == :closed(:balanced) and (old self).stage != @stage {
      is_all_accounted_for(@parcels, @readings) and shift_balances(@parcels, @readings)
    }
  }
  // The same goes for being cleared, whoever signs and whatever they write.
  claim every method {
    if @stage.is_cleared() and not (old self).stage.is_cleared() {
      is_all_accounted_for(@parcels, @readings) and shift_balances(@parcels, @readings)
    }
  }
  // Nobody is referred to a supervisor if their shift balances, or while a recheck is still owed.
  claim every method {
    if @cause() == :referred and (old self).cause() is none {
      is_past_rechecking(@parcels, @readings)
    }
  }
  // A shift that doesn't balance is no dead end.
  claim every method {
    if @stage is :closed(outcome) and (old self).stage != @stage { outcome == :balanced }
  }
  // The sorter's verdict, and the log and readings behind it, stay as they were at the hand-over.
  claim every method {
    if (old self).hand_over is not none {
      identical(@hand_over, (old self).hand_over)
        and by_sorter(@readings) == by_sorter((old self).readings)
    }
  }
  // A supervisor's readings are on the scale that they began with, and that never brings more
  // allowance than the sorter's did. An older save may already have a coarser one, and keeps it.
  claim every method {
    if (old self).supervisor is none and @supervisor is some(it) { it.scale.step <= @scale.step }
  }
  claim every method {
    every reading in @readings[(old self).readings.size..] {
      reading.by == :sorter or reading.weighing.scale == @supervisor?.scale
    }
  }
  // After the first seal, figures come back only if the sorter balances or the blind count is over.
  claim every method {
    if (old self).stage.hides_figures() and not @stage.hides_figures() and @readings.size > 0 {
      @stage == :closed(:balanced) or (@stage == :unsigned and @supervisor is not none)
    }
  }
  // Once they've shown, there's no way back to a blind count.
  claim every method {
    if @stage.is_blind() { (old self).stage.is_blind() or (old self).stage == :sorting }
  }

pub Shift is Json

fn can_be_read(parcels: [Parcel], id: TrayId) -> Bool {
  has_tray(parcels, id) and parcels[id.parcel].sorting.holds_stones(id.tray)
}

spec fn keeps_readings(was: Shift, now: Shift) -> Bool {
  was.readings.size <= now.readings.size
    and every at, reading in was.readings { now.readings[at] == reading }
}

spec fn reads_again(was: Shift, now: Shift, id: TrayId) -> Bool {
  any at in was.readings.size..now.readings.size { now.readings[at].tray == id }
}

// A count ended without a reading, when this tray was next and had a seal.
spec fn leaves_open(was: Shift, now: Shift, id: TrayId) -> Bool {
  was.stage is :weighing | :counting(_)
    and now.stage != was.stage
    and now.readings.size == was.readings.size
    and was.due.first() == id
    and was.readings.any(it => it.tray == id)
}

// The readings are kept, and a seal stays in doubt until its tray is read again. After a hand-over
// the sorter's verdict is kept too, and so are the supervisor's name, corrections and signature.
pub spec fn keeps_work(was: Shift, now: Shift) -> Bool {
  keeps_readings(was, now)
    and (every id in was.doubted_seals { now.doubted_seals.has(id) or reads_again(was, now, id) })
    and if was.hand_over is not none {
      now.hand_over == was.hand_over
        and was.changes.is_prefix_of(now.changes)
        and (was.supervisor is none or now.supervisor == was.supervisor)
        and (was.stage is not :signed(_) or now.stage == was.stage)
    }
}

spec fn keeps_figures(was: Shift, now: Shift) -> Bool {
  was.changes.is_prefix_of(now.changes)
    and loses_no_figures(was.parcels, now.parcels, now.changes[was.changes.size..])
}

// Each parcel has to be whole by itself, and no set of its trays can hold more than there was.
spec fn is_all_accounted_for(parcels: [Parcel], taken: [Reading]) -> Bool {
  every number, parcel in parcels {
    audit.is_all_back(parcel, number, taken)
      and has_no_overfill(parcel, known_contents(parcel, number, taken))
      and every tray in parcel.sorting.on_bench() {
        audit.matches_own_log(parcel, TrayId { parcel: number, tray }, taken)
      }
  }
}

spec fn is_past_rechecking(parcels: [Parcel], taken: [Reading]) -> Bool {
  not shift_balances(parcels, taken) and every id: TrayId { not needs_recheck(parcels, id, taken) }
}

// A round ends with a verdict, or else the next one begins with the trays that need a recheck.
spec fn Shift.has_ended_round(self, round: Int) -> Bool {
  if shift_balances(@parcels, @readings) { return @stage == :closed(:balanced) }
  if is_past_rechecking(@parcels, @readings) { return @is_handed_over(:referred) }
  @stage == :weighing and @round == round + 1 and every id: TrayId {
    @due.has(id) == needs_recheck(@parcels, id, @readings)
      and @suspected.has(id) == is_suspected(@parcels, id, @readings)
  }
}

pub fn Shift.new(sorter: Str, scale: Scale, started: Moment) -> Shift {
  Shift { sorter, scale, started }
}

// Returns the parcels with their logged figures, which are hidden for all of the weigh-back, the
// hand-over and a supervisor's counts.
pub fn Shift.figures(self) -> List<Parcel>? {
  claim (result is none) == (@stage is :weighing | :handed_over | :counting(_))
  claim if result is some(shown) { identical(shown, @parcels) }

  if @stage.hides_figures() { none } else { @parcels }
}

// The readings are hidden then too.
pub fn Shift.shown_readings(self) -> List<Reading>? {
  claim if @figures() is none { result is none } else { result == @readings }

  if @stage.hides_figures() { none } else { @readings }
}

// So are the figures that were changed.
pub fn Shift.shown_changes(self) -> List<Change>? {
  claim if @figures() is none { result is none } else { result == @changes }

  if @stage.hides_figures() { none } else { @changes }
}

pub fn Shift.sortings(self) -> List<Sorting> { @parcels.map(parcel => parcel.sorting) }

pub fn Shift.sealings(self) -> List<Sealing> {
  @readings.map(it => Sealing { tray: it.tray, round: it.round, seal: it.seal })
}

// Only the last parcel can go, since the others' letters are already on their trays.
pub fn Shift.can_withdraw(self, parcel: Int) -> Bool {
  parcel == @parcels.size - 1 and @parcels.last()?.sorting.trays.size == 1
}

spec fn LogEntry.is_for(self, parcel: Int) -> Bool {
  match self {
    :issue(_, _) => false
    :figures(id, _) | :blank(id) => id.parcel == parcel
    :sort(number, _, _) | :undo_sort(number) | :withdraw(number) => number == parcel
  }
}

pub fn Shift.log(edit self, entry: LogEntry, at: Moment) {
  claim if fails { identical(self, old self) }

  // Only real changes are listed, so filling a blank tray or saving the same figures adds none.
  claim every change in @changes[old @changes.size..] {
    change.is_true_of(old @parcels, @parcels) and change.at == at and change.by == :sorter
  }

  // Figures go to the tray that they're for, and no entry touches another parcel.
  claim if succeeds and entry is :issue(_, slip) {
    @parcels.size == old @parcels.size + 1 and @parcels.last()?.issued == slip
  }

  claim if succeeds and entry is :figures(id, weighing) {
    @parcels[id.parcel].logged(id.tray) == weighing
  }

  claim if succeeds and entry is :blank(id) {
    id.tray > 0 and @parcels[id.parcel].logged(id.tray) is none
  }

  claim if succeeds and entry is :sort(number, _, filled) {
    every offset, tray in filled {
      @parcels[number].logged((old @parcels)[number].sorting.trays.size + offset) == tray.logged
    }
  }

  claim every number, parcel in old @parcels {
    entry.is_for(number) or (number < @parcels.size and identical(@parcels[number], parcel))
  }

  // A parcel that has been sorted can't vanish from the log.
  claim every number, parcel in old @parcels {
    number < @parcels.size or parcel.sorting.trays.size == 1
  }

  if @stage != :sorting { fail Refusal.out_of_date }
  before = copy @parcels
  match entry {
    :issue(reference, weighing) => @parcels.push(Parcel(reference, weighing))
    :sort(number, sources, filled) => {
      edit parcel = @parcels.get(number) else fail Refusal.out_of_date
      parcel.sort(sources, filled) catch _ { fail Refusal.out_of_date }
    }
    :figures(id, weighing) => {
      edit parcel = @parcels.get(id.parcel) else fail Refusal.out_of_date
      if not 0 <= id.tray < parcel.sorting.trays.size { fail Refusal.out_of_date }
      parcel.set_logged(id.tray, weighing)
    }
    :blank(id) => {
      if not has_tray(@parcels, id) { fail Refusal.out_of_date }
      if id.tray == 0 { fail Refusal.slip_needed }
      @parcels[id.parcel].blank(id.tray)
    }
    :undo_sort(number) => {
      edit parcel = @parcels.get(number) else fail Refusal.out_of_date
      parcel.undo_last_sort()
    }
    :withdraw(number) => {
      if not @can_withdraw(number) { fail Refusal.out_of_date }
      _ = @parcels.pop()
    }
  }

  @changes.append(changes.between(before, @parcels, at, :sorter))
}

pub fn Shift.begin_weigh_back(edit self) {
  claim succeeds == (old @stage == :sorting and old @parcels.size > 0)
  claim identical(@parcels, old @parcels)
  claim if succeeds {
    @stage == :weighing and every id: TrayId { @due.has(id) == is_on_bench(@parcels, id) }
  }

  if @stage != :sorting or @parcels.is_empty() { fail Refusal.out_of_date }
  @stage = :weighing
  @due = audit.on_bench(@parcels)
}

pub fn Shift.return_to_sorting(edit self) {
  if @stage != :weighing or not @readings.is_empty() { fail Refusal.out_of_date }
  @stage = :sorting
  (@due, @suspected) = ([], [])
}

// Ends the weigh-back early, for something that only a supervisor can settle.
pub fn Shift.stop(edit self) {
  claim succeeds == (old @stage == :weighing)
  claim if succeeds { @is_handed_over(:stopped) }

  if @stage != :weighing { fail Refusal.out_of_date }
  @wait_for_supervisor(:stopped)
}

// Returns whose readings are being taken.
pub fn Shift.reader(self) -> Reader? {
  match @stage {
    :weighing => :sorter
    :counting(sight) => :supervisor(sight)
    else => none
  }
}

// Returns the scale that they're taken on.
pub fn Shift.scale_in_use(self) -> Scale { @supervisor?.scale else @scale }

pub fn Shift.reader_of(self, reading: Reading) -> Text {
  if reading.by == :sorter { @sorter } else { @supervisors_name() }
}

pub fn Shift.author_of(self, change: Change) -> Text {
  if change.by == :sorter { @sorter } else { @supervisors_name() }
}

// Nothing is compared until a round's last tray, so no single reading gets an answer.
pub fn Shift.record(edit self, reading: Reading) {
  spec is_in_turn = match reading.by {
    :sorter => old @stage == :weighing
    :supervisor(sight) =>
      old @stage == :counting(sight) and old @supervisor?.scale == reading.weighing.scale
  }

  spec is_due = is_in_turn and reading.round == old @round and (old @due).has(reading.tray)
  spec is_new_seal = not reading.seal.is_empty()
    and every it in old @readings { it.seal != reading.seal }
  claim succeeds == (is_due and is_new_seal)
  claim if fails { identical(self, old self) } else { @readings == old @readings + [reading] }

  spec still_due = (old @due).filter(tray => tray != reading.tray)
  claim if succeeds and still_due.is_empty() {
    if reading.by == :sorter { @has_ended_round(old @round) } else { @stage == :unsigned }
  }

  claim if succeeds and not still_due.is_empty() {
    @stage == old @stage
      and @round == old @round
      and @suspected == old @suspected
      and @due == still_due
  }

  if @reader() != reading.by or reading.round != @round or not @due.has(reading.tray) {
    fail Refusal.out_of_date
  }

  if @supervisor is some(it) and it.scale != reading.weighing.scale { fail Refusal.out_of_date }

  if reading.seal.is_empty() { fail Refusal.no_seal }
  if @readings.any(it => it.seal == reading.seal) { fail Refusal.seal_used }

  @readings.push(reading)
  @due.retain(tray => tray != reading.tray)
  @doubted_seals.retain(tray => tray != reading.tray)
  if not @due.is_empty() { return }
  if @stage == :weighing { @end_round() } else { (@stage, @suspected) = (:unsigned, []) }
}

fn Shift.end_round(edit self) {
  require @stage == :weighing and @due.is_empty()
  claim @has_ended_round(old @round)

  if audit.is_balanced(@parcels, @readings) {
    @stage = :closed(:balanced)
    return
  }

  recheck = audit.plan_recheck(@parcels, @readings)
  if recheck.due.is_empty() { return @wait_for_supervisor(:referred) }
  prove every id in recheck.suspected { has_tray(@parcels, id) } by {
    suspected_tray_exists(@parcels, id, @readings)
  }

  @suspected = recheck.suspected
  @due = recheck.due
  @round += 1
}

proof fn suspected_tray_exists(parcels: [Parcel], id: TrayId, taken: [Reading]) {
  require is_suspected(parcels, id, taken)
  claim has_tray(parcels, id)
}
