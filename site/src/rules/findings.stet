// Puts a shift's comparisons into words.
import ./audit { Comparison }
import ./balance { Balance }
import ./changes { Change }
import ./overfills { Overfill }
import ./parcel { Parcel }
import ./readings { Reading, Sealing, TrayId, codes, last_seal, latest }
import ./weighing { Scale }

// A shift that was stopped may have unread trays, which mustn't be taken for missing stones.
pub fn completed(parcels: [Parcel], readings: [Reading]) -> List<Comparison> {
  audit.compare(parcels, readings).filter(it => it.is_fully_read(readings))
}

// Returns the logged trays whose figures are on neither side of any of the parcel's comparisons.
pub fn unchecked(parcel: Parcel, comparisons: [Comparison]) -> List<Int> {
  claim every tray in 0..parcel.sorting.trays.size {
    result.has(tray)
      == (parcel.logged(tray) is not none and every it in comparisons {
        not it.branch.entering.has(tray) and not it.branch.passed_on.has(tray)
      })
  }

  compared = comparisons.flat_map(it => it.branch.entering + it.branch.passed_on)
  parcel.sorting.positions()
    .filter(tray => parcel.logged(tray) is not none and not compared.has(tray))
}

fn sign(number: Int) -> Str {
  if number < 0 { "−" } else if number > 0 { "+" } else { "" }
}

pub fn stone_difference(balance: Balance) -> Text {
  "{sign(balance.stone_difference())}{balance.stone_difference().abs().with_noun("stone", "stones")}"
}

pub fn weight_difference(balance: Balance, scale: Scale) -> Text {
  "{sign(balance.weight_difference().units)}{scale.show(balance.weight_difference().abs())} ct"
}

pub fn allowance(balance: Balance) -> Text {
  digits = "{balance.allowance()}"
  "±{digits.strip_suffix("0") else digits} ct"
}

// Says how a comparison that disagrees does so, as in "1 stone short and 0.42 ct light".
pub fn fault(balance: Balance, scale: Scale) -> Text {
  var faults = List<Text>()
  stones = balance.stone_difference()
  if stones != 0 {
    faults.push(
      "{stones.abs().with_noun("stone", "stones")} {if stones < 0 { "short" } else { "over" }}"
    )
  }

  weight = balance.weight_difference()
  if not balance.is_weight_allowed() {
    faults.push("{scale.show(weight.abs())} ct {if weight < 0 { "light" } else { "heavy" }}")
  }

  faults.join(" and ")
}

pub fn overfill_sentence(overfill: Overfill, scale: Scale) -> Text {
  compared = overfill.balance
  var extra = List<Text>()
  if compared.has_extra_stones() {
    extra.push(compared.stone_difference().with_noun("stone", "stones"))
  }

  if compared.is_too_heavy() { extra.push("{scale.show(compared.weight_difference())} ct") }

  verb = if overfill.read.is_empty() {
    "was logged with"
  } else if overfill.filled.size == 1 {
    "has"
  } else {
    "have"
  }

  (filled, sources) =
    (codes(overfill.parcel, overfill.filled), codes(overfill.parcel, overfill.sources))
  "{filled} {verb} {extra.join(" and ")} more than there was in {sources}."
}

// Returns the comparison that an overfill makes disagree, which is the narrowest with its readings.
pub fn around(overfill: Overfill, comparisons: [Comparison]) -> Comparison? {
  comparisons
    .filter(it => it.parcel == overfill.parcel and it.branch.has_readings_of(overfill))
    .min_by(it => it.branch.trays.size)
}

// Returns the overfills for a record to name. One that takes readings to show waits until its
// branch is among those `completed`, and is left out if that branch's totals show it already.
pub fn overfills_to_name(
  parcels: [Parcel],
  readings: [Reading],
  completed: [Comparison],
) -> List<Overfill> {
  audit.overfills_in_log(parcels) + audit.overfills_in_readings(parcels, readings)
    .filter(it => around(it, completed) is some(branch) and not shows(branch.balance, it.balance))
}

fn shows(totals: Balance, overfill: Balance) -> Bool {
  has_its_weight =
    totals.is_too_heavy() and totals.weight_difference() >= overfill.weight_difference()
  (not overfill.has_extra_stones() or totals.stone_difference() >= overfill.stone_difference())
    and (not overfill.is_too_heavy() or has_its_weight)
}

fn sentence(comparison: Comparison, scale: Scale) -> Text {
  when = if comparison.branch.on_bench.is_empty() {
    "as it was logged"
  } else {
    "at the weigh-back"
  }

  "{comparison.text()} was {fault(comparison.balance, scale)} {when}."
}

pub fn differences(comparisons: [Comparison], overfills: [Overfill], scale: Scale) -> List<Text> {
  audit.narrowest(comparisons).map(it => sentence(it, scale))
    + overfills.map(it => overfill_sentence(it, scale))
}

pub fn unread(parcels: [Parcel], readings: [Reading]) -> List<Text> {
  audit.on_bench(parcels)
    .filter(tray => latest(readings, tray) is none)
    .map(tray => "{tray.code()} is unread.")
}

pub fn doubted_seals(trays: [TrayId], sealings: [Sealing]) -> List<Text> {
  trays.map(tray => {
    seal = last_seal(sealings, tray) else panic("only a seal that was put on can be in doubt")
    "{tray.code()}'s seal, {seal}, is in doubt."
  })
}

// A slip can also be changed by removing its parcel and adding it again, so a removal counts.
pub fn slip_changes(made: [Change]) -> List<Text> {
  claim result.is_empty() == every change in made { change.tray.tray != 0 }

  var sentences = List<Text>()
  for change in made {
    if change.tray.tray != 0 { continue }
    fate = if change.fate == :taken_out { "taken out with their parcel" } else { "changed" }
    said = "{change.tray.code()}'s slip figures were {fate} ({change.reference})."
    if not sentences.has(said) { sentences.push(said) }
  }

  sentences
}
