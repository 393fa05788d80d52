// Puts what was found in a shift into words.
import ./audit { Comparison }
import ./balance { Balance }
import ./changes { Change }
import ./overfills { Overfill }
import ./readings { Sealing, TrayId, codes, last_seal }
import ./weighing { Scale }

fn sign(number: Int) -> Str {
  if number < 0 { "−" } else if number > 0 { "+" } else { "" }
}

pub fn stone_difference(balance: Balance) -> Text {
  "{sign(balance.stone_difference())}{balance.stone_difference().abs().with_noun("stone", "stones")}"
}

pub fn weight_difference(balance: Balance, scale: Scale) -> Text {
  "{sign(balance.weight_difference().units)}{scale.show(balance.weight_difference().abs())} ct"
}

pub fn allowance(balance: Balance) -> Text {
  digits = "{balance.allowance()}"
  "±{digits.strip_suffix("0") else digits} ct"
}

// Says how a comparison that disagrees does so, as in "1 stone short and 0.42 ct light".
pub fn fault(balance: Balance, scale: Scale) -> Text {
  var faults = List<Text>()
  stones = balance.stone_difference()
  if stones != 0 {
    faults.push(
      "{stones.abs().with_noun("stone", "stones")} {if stones < 0 { "short" } else { "over" }}"
    )
  }

  weight = balance.weight_difference()
  if not balance.is_weight_allowed() {
    faults.push("{scale.show(weight.abs())} ct {if weight < 0 { "light" } else { "heavy" }}")
  }

  faults.join(" and ")
}

pub fn excess(overfill: Overfill, scale: Scale) -> Text {
  compared = overfill.balance
  var extra = List<Text>()
  if compared.has_extra_stones() {
    extra.push(compared.stone_difference().with_noun("stone", "stones"))
  }

  if compared.is_too_heavy() { extra.push("{scale.show(compared.weight_difference())} ct") }

  verb = if overfill.read.is_empty() {
    "was logged with"
  } else if overfill.filled.size == 1 {
    "has"
  } else {
    "have"
  }

  (filled, sources) =
    (codes(overfill.parcel, overfill.filled), codes(overfill.parcel, overfill.sources))
  "{filled} {verb} {extra.join(" and ")} more than there was in {sources}."
}

pub fn disagreement(comparison: Comparison, scale: Scale) -> Text {
  when = if comparison.branch.on_bench.is_empty() {
    "as it was logged"
  } else {
    "at the weigh-back"
  }

  "{comparison.text()} was {fault(comparison.balance, scale)} {when}."
}

pub fn unread(tray: TrayId) -> Text { "{tray.code()} is unread." }

pub fn doubted_seal(tray: TrayId, sealings: [Sealing]) -> Text {
  seal = last_seal(sealings, tray) else panic("only a seal that was put on can be in doubt")
  "{tray.code()}'s seal, {seal}, is in doubt."
}

// A slip can also be changed by removing its parcel and adding it again, so a removal counts.
pub fn slip_changes(made: [Change]) -> List<Text> {
  claim result.is_empty() == every change in made { change.tray.tray != 0 }

  var sentences = List<Text>()
  for change in made {
    if change.tray.tray != 0 { continue }
    fate = if change.fate == :taken_out { "taken out with their parcel" } else { "changed" }
    said = "{change.tray.code()}'s slip figures were {fate} ({change.reference})."
    if not sentences.has(said) { sentences.push(said) }
  }

  sentences
}
