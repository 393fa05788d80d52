// Says what a shift's record finds. Its views lay this out, and judge nothing themselves.
import ./audit { Comparison }
import ./balance { Balance }
import ./overfills { Overfill }
import ./parcel { Parcel }
import ./readings { Reading, by_sorter, latest }
import ./shift { Cause, HandOver, Shift }
import ./weighing { Scale }
import ./wording

pub type Verdict =
  | balanced
  | unsigned
  | cleared
  | with_difference
  // This is closed with a difference too, though its figures may well balance.
  | with_seal_in_doubt
  | before_hand_overs(Cause)

pub data Findings {
  verdict: Verdict,
  differences: List<Text>,
  slip_changes: List<Text>,
  // These are the overfills of a shift that passed before the page looked for them.
  overlooked: List<Text>,
  sorters: SortersFindings?,
  parcels: List<ParcelFindings>,
}

// These are as they stood at the hand-over.
pub data SortersFindings { cause: Cause, differences: List<Text> }

pub data ParcelFindings {
  parcel: Parcel,
  // This is none until all of the parcel's trays have been read.
  whole: Balance?,
  results: List<Result>,
  wrong: List<Int>,
  unchecked: List<Int>,
}

// A comparison whose totals match still disagrees if its readings show an overfill.
pub data Result { comparison: Comparison, agrees: Bool }

// All that one log and its readings show.
type Evidence { comparisons: List<Comparison>, overfills: List<Overfill> }

// Returns none while the figures are hidden.
pub fn of_shift(shift: Shift) -> Findings? {
  parcels = try shift.figures()
  taken = try shift.shown_readings()
  var evidence = Evidence.of(parcels, taken)
  var unread = audit.on_bench(parcels).filter(tray => latest(taken, tray) is none)

  // An older save keeps the verdict that it had. If it passed, no overfill is held against it, and
  // if it closed with no supervisor, nor is an unread tray.
  overlooked = if shift.stage.has_passed() { replace(edit evidence.overfills, []) } else { [] }
  if shift.supervisor is none { unread.clear() }

  Findings {
    verdict: verdict_on(shift),
    differences: unread.map(wording.unread)
      + shift.doubted_seals.map(tray => wording.doubted_seal(tray, shift.sealings()))
      + evidence.differences(shift.scale),
    slip_changes: wording.slip_changes(try shift.shown_changes()),
    overlooked: overlooked.map(it => wording.excess(it, shift.scale)),
    sorters: shift.shown_hand_over().map(it => SortersFindings.of(it, taken, shift.scale)),
    parcels: List.filled_by(parcels.size, number => evidence.about(parcels[number], number)),
  }
}

fn verdict_on(shift: Shift) -> Verdict {
  match shift.stage {
    :closed(:balanced) => :balanced
    :closed(:before_hand_overs(cause)) => :before_hand_overs(cause)
    :signed(it) if it.settlement == :cleared => :cleared
    :signed(_) if shift.doubted_seals.is_empty() => :with_difference
    :signed(_) => :with_seal_in_doubt
    else => :unsigned
  }
}

fn SortersFindings.of(hand_over: HandOver, taken: [Reading], scale: Scale) -> SortersFindings {
  evidence = Evidence.of(hand_over.parcels, by_sorter(taken))
  SortersFindings { cause: hand_over.cause, differences: evidence.differences(scale) }
}

// An overfill that takes readings to show waits until its branch is fully read, and is left out if
// that branch's totals show it already.
fn Evidence.of(parcels: [Parcel], taken: [Reading]) -> Evidence {
  comparisons = completed(parcels, taken)
  in_readings = audit.overfills_in_readings(parcels, taken)
    .filter(it => around(it, comparisons) is some(branch) and not shows(branch.balance, it.balance))
  Evidence { comparisons, overfills: audit.overfills_in_log(parcels) + in_readings }
}

fn Evidence.differences(self, scale: Scale) -> List<Text> {
  audit.narrowest(@comparisons).map(it => wording.disagreement(it, scale))
    + @overfills.map(it => wording.excess(it, scale))
}

fn Evidence.about(self, parcel: Parcel, number: Int) -> ParcelFindings {
  comparisons = @comparisons.filter(it => it.parcel == number)
  overfills = @overfills.filter(it => it.parcel == number)
  overread = overfills.filter_map(it => around(it, comparisons))
  ParcelFindings {
    parcel,
    whole: comparisons.first_where(it => it.branch.trays == parcel.sorting.positions())?.balance,
    results: comparisons.map(comparison => Result {
      comparison,
      agrees: comparison.balance.agrees() and not overread.has(comparison),
    }),
    wrong: (audit.narrowest(comparisons) + overread).flat_map(it => it.branch.trays)
      + overfills.flat_map(it => it.upstream + it.filled),
    unchecked: unchecked(parcel, comparisons),
  }
}

// A shift that was stopped may have unread trays, which mustn't be taken for missing stones.
pub fn completed(parcels: [Parcel], taken: [Reading]) -> List<Comparison> {
  audit.compare(parcels, taken).filter(it => it.is_fully_read(taken))
}

// Returns the logged trays whose figures are on neither side of any of the parcel's comparisons.
pub fn unchecked(parcel: Parcel, comparisons: [Comparison]) -> List<Int> {
  claim every tray in 0..parcel.sorting.trays.size {
    result.has(tray)
      == (parcel.logged(tray) is not none and every it in comparisons {
        not it.branch.entering.has(tray) and not it.branch.passed_on.has(tray)
      })
  }

  compared = comparisons.flat_map(it => it.branch.entering + it.branch.passed_on)
  parcel.sorting.positions()
    .filter(tray => parcel.logged(tray) is not none and not compared.has(tray))
}

// Returns the comparison that an overfill makes disagree, which is the narrowest with its readings.
fn around(overfill: Overfill, comparisons: [Comparison]) -> Comparison? {
  comparisons
    .filter(it => it.parcel == overfill.parcel and it.branch.has_readings_of(overfill))
    .min_by(it => it.branch.trays.size)
}

fn shows(totals: Balance, overfill: Balance) -> Bool {
  has_its_weight =
    totals.is_too_heavy() and totals.weight_difference() >= overfill.weight_difference()
  (not overfill.has_extra_stones() or totals.stone_difference() >= overfill.stone_difference())
    and (not overfill.is_too_heavy() or has_its_weight)
}
