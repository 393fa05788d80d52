// What a supervisor does with a shift that didn't balance.
part of shift

pub type Cause = referred | stopped

// The sorter's verdict. Its differences come from this log and the sorter's own readings.
pub data HandOver { cause: Cause, parcels: List<Parcel> }

pub data Supervisor { name: Text, scale: Scale }

pub table Settlement | label: Str {
  cleared            | "Cleared"
  with_difference    | "Closed with a difference"
}

pub data Signature { settlement: Settlement, note: Text, at: Moment }

pub fn Shift.cause(self) -> Cause? { @hand_over?.cause }

pub fn Shift.shown_hand_over(self) -> HandOver? {
  claim if @figures() is none { result is none } else { identical(result, @hand_over) }

  if @stage.hides_figures() { none } else { @hand_over }
}

pub fn Shift.supervisors_name(self) -> Text {
  @supervisor?.name else panic("a supervisor's work has their name")
}

pub fn Shift.trays_on_bench(self) -> List<TrayId> { audit.on_bench(@parcels) }

spec fn Shift.is_handed_over(self, cause: Cause) -> Bool {
  verdict = @hand_over else return false
  @stage == :handed_over
    and verdict.cause == cause
    and identical(verdict.parcels, @parcels)
    and every id: TrayId {
      @due.has(id) == (needs_blind_count(@parcels, id, @readings) or @doubted_seals.has(id))
        and @suspected.has(id) == is_suspected_at_hand_over(@parcels, id, @readings)
    }
}

fn Shift.wait_for_supervisor(edit self, cause: Cause) {
  require @stage == :weighing
  proved require cause == :stopped or (@due.is_empty() and is_past_rechecking(@parcels, @readings))
  claim @is_handed_over(cause)

  count = audit.plan_blind_count(@parcels, @readings)
  prove every id in count.suspected { has_tray(@parcels, id) } by {
    suspected_tray_exists(@parcels, id, @readings)
  }

  doubted = @doubts_if_cut_short()
  due = @trays_on_bench().filter(tray => count.due.has(tray) or doubted.has(tray))
  @hand_over = HandOver { cause, parcels: @parcels }
  (@stage, @due, @suspected, @doubted_seals) = (:handed_over, due, count.suspected, doubted)
}

// Nothing that was typed shows whether the next tray's seal has been broken, or was found broken.
fn Shift.doubts_if_cut_short(self) -> List<TrayId> {
  next = @due.first() else return @doubted_seals
  is_new = @readings.any(it => it.tray == next) and not @doubted_seals.has(next)
  if is_new { @doubted_seals + [next] } else { @doubted_seals }
}

// Names that differ only in case, spaces or characters that don't show have the same key.
fn name_key(name: Str) -> Text {
  var shown = ""
  for char in name.chars {
    if not char.is_space() and not unicode.is_default_ignorable(char) { shown.push_char(char) }
  }

  unicode.name_key(shown)
}

// Begins the blind count, with any trays that were `added` to those that are due.
pub fn Shift.take_over(edit self, supervisor: Supervisor, added: [TrayId]) {
  spec key = name_key(supervisor.name)
  spec is_someone_else = key != "" and key != name_key(old @sorter)
  claim succeeds
    == (old @stage == :handed_over and is_someone_else and supervisor.scale.step <= @scale.step)
  claim if fails { identical(self, old self) }
  claim if succeeds {
    @supervisor == supervisor
      and @stage == (if @due.is_empty() { Stage.unsigned } else { :counting(:blind) })
      and every id: TrayId {
        @due.has(id) == ((old @due).has(id) or (added.has(id) and is_on_bench(@parcels, id)))
      }
  }

  if @stage != :handed_over { fail Refusal.out_of_date }
  if name_key(supervisor.name) == "" { fail Refusal.no_name }
  if name_key(supervisor.name) == name_key(@sorter) { fail Refusal.sorters_name }
  if supervisor.scale.step > @scale.step { fail Refusal.coarser_scale }

  @due = @trays_on_bench().filter(tray => @due.has(tray) or added.has(tray))
  @supervisor = supervisor
  @stage = if @due.is_empty() { :unsigned } else { :counting(:blind) }
  @round += 1
}

pub fn Shift.break_off(edit self, round: Int) {
  claim succeeds == (old @stage is :counting(_) and round == old @round)
  claim if succeeds { @stage == :unsigned }

  if @stage is not :counting(_) or round != @round { fail Refusal.out_of_date }
  @doubted_seals = @doubts_if_cut_short()
  (@stage, @due, @suspected) = (:unsigned, [], [])
}

pub fn Shift.count_again(edit self, chosen: [TrayId]) {
  claim succeeds == (old @stage == :unsigned and any id in chosen { is_on_bench(@parcels, id) })
  claim if fails { identical(self, old self) }
  claim if succeeds {
    @stage == :counting(:not_blind) and every id: TrayId {
      @due.has(id) == (chosen.has(id) and is_on_bench(@parcels, id))
    }
  }

  if @stage != :unsigned { fail Refusal.out_of_date }
  due = @trays_on_bench().filter(tray => chosen.has(tray))
  if due.is_empty() { fail Refusal.no_trays }
  (@stage, @due) = (:counting(:not_blind), due)
  @round += 1
}

// The parcels, their splits and their blank trays stay as they are, and each change has a reason.
spec fn only_corrects(was: Shift, now: Shift) -> Bool {
  now.parcels.size == was.parcels.size
    and (every number, parcel in was.parcels {
      now.parcels[number].sorting == parcel.sorting and every tray: Int {
        parcel.logged(tray) is not none or now.parcels[number].logged(tray) is none
      }
    })
    and every at, change in now.changes {
      at < was.changes.size or (change.by is :supervisor(reason) and not reason.is_blank())
    }
}

// With no `figures`, this blanks the tray.
pub fn Shift.correct(edit self, id: TrayId, figures: Weighing?, reason: Str, at: Moment) {
  spec is_logged =
    has_tray(old @parcels, id) and (old @parcels)[id.parcel].logged(id.tray) is not none
  spec blanks_slip = id.tray == 0 and figures is none
  claim succeeds
    == (old @stage == :unsigned and is_logged and not blanks_slip and not reason.is_blank())
  claim if fails { identical(self, old self) }
  claim if succeeds {
    @stage == :unsigned and @parcels[id.parcel].logged(id.tray) == figures
  }

  claim every change in @changes[old @changes.size..] {
    change.tray == id
      and change.is_true_of(old @parcels, @parcels)
      and change.at == at
      and change.by == :supervisor(reason)
  }

  if @stage != :unsigned or not has_tray(@parcels, id) { fail Refusal.out_of_date }
  if @parcels[id.parcel].logged(id.tray) is none { fail Refusal.blank_tray }
  if id.tray == 0 and figures is none { fail Refusal.slip_needed }
  if reason.is_blank() { fail Refusal.no_reason }

  before = copy @parcels
  if figures is some(weighing) {
    @parcels[id.parcel].set_logged(id.tray, weighing)
  } else {
    @parcels[id.parcel].blank(id.tray)
  }

  @changes.append(changes.between(before, @parcels, at, :supervisor(reason)))
}

// The signer has no say in which kind of signature it is.
pub fn Shift.sign(edit self, note: Str, at: Moment) {
  spec is_clear = shift_balances(old @parcels, old @readings) and old @doubted_seals.is_empty()
  claim succeeds == (old @stage == :unsigned and (is_clear or not note.is_blank()))
  claim if fails { identical(self, old self) }
  claim if succeeds {
    @stage is :signed(it)
      and (it.settlement == :cleared) == is_clear
      and it.note == note
      and it.at == at
  }

  if @stage != :unsigned { fail Refusal.out_of_date }
  settlement = settlement_for(@parcels, @readings, @doubted_seals)
  if settlement != :cleared and note.is_blank() { fail Refusal.no_note }
  @stage = :signed(Signature { settlement, note, at })
}

pub fn settlement_for(parcels: [Parcel], taken: [Reading], doubted_seals: [TrayId]) -> Settlement {
  is_clear = doubted_seals.is_empty() and audit.is_balanced(parcels, taken)
  if is_clear { :cleared } else { :with_difference }
}
