// What a count and a scale say about some stones.
import json { Json }

pub type Carats = Decimal(3)

// These limits are far beyond any parcel. They keep a slip of the finger from overflowing a sum.
pub type Weight = Carats where 0 <= it <= 10_000_000
pub type Count = Int where 0 <= it <= 1_000_000_000

// A scale rounds to the nearest step, so it can be wrong by half a step either way.
pub table Scale    | step: Carats | places: Int {
  hundredths       | 0.01         | 2
  five_thousandths | 0.005        | 3
  thousandths      | 0.001        | 3
}

pub data Weighing { stones: Count, weight: Weight, scale: Scale }
pub Weighing is Json

pub type Mistake =
  | not_a_count
  | no_stones
  | weight_without_stones
  | not_a_weight
  | not_zero
  | between_steps(Scale)

pub fn Mistake.message(self) -> Text {
  match self {
    :not_a_count => "Enter the number of stones as a whole number."
    :no_stones => "There has to be at least one stone."
    :weight_without_stones =>
      "Something was weighed, so there has to be a stone. Count again, or go back and weigh again."
    :not_a_weight => "Enter the weight in carats, such as 12.34."
    :not_zero => "The empty scale has to show 0. Zero it again, and enter what it shows."
    :between_steps(scale) => "This scale reads in steps of {scale.step_text()} ct. Read it again."
  }
}

pub fn read_count(typed: Str) -> Count {
  number = typed.trim().parse_digits(10) else fail Mistake.not_a_count
  Count.of(number) else fail Mistake.not_a_count
}

// Reads a typed weight, and refuses one that this scale couldn't have shown.
pub fn Scale.read(self, typed: Str) -> Weight {
  claim if succeeds { result.units % @step.units == 0 }

  number = @with_decimal_point(typed.trim())
  if not number.bytes.all(byte => byte.is_digit() or byte == '.') { fail Mistake.not_a_weight }
  carats = Carats.read(number) else fail Mistake.not_a_weight
  weight = Weight.of(carats) else fail Mistake.not_a_weight
  if weight.units % @step.units != 0 { fail Mistake.between_steps(self) }
  weight
}

// Some keypads only have a comma. A two-place scale can't show three digits after it, so there it
// might mark thousands, and is left to be refused.
fn Scale.with_decimal_point(self, typed: Str) -> Text {
  (whole, some(fraction)) = typed.cut(',') else return typed
  if @places == 2 and fraction.size == 3 { typed } else { "{whole}.{fraction}" }
}

// Writes a weight as this scale's display does. It never drops a digit other than a zero.
pub fn Scale.show(self, weight: Carats) -> Text {
  text = "{weight}"
  if @places == 2 { text.strip_suffix("0") else text } else { text }
}

pub fn Scale.step_text(self) -> Text { @show(@step) }

pub fn Weighing.weight_text(self) -> Text { "{@scale.show(@weight)} ct" }

pub fn Weighing.text(self) -> Text { "{@stones.with_noun("stone", "stones")} · {@weight_text()}" }

// A count and a weight for the log, as they're being typed.
pub data Typed { stones: Text = "", weight: Text = "" }

pub fn Weighing.typed(self) -> Typed { Typed { stones: "{@stones}", weight: @scale.show(@weight) } }

pub fn Typed.read(self, scale: Scale) -> Weighing {
  claim if succeeds { result.scale == scale and result.stones > 0 }

  stones = read_count(@stones)
  if stones == 0 { fail Mistake.no_stones }
  Weighing { stones, weight: scale.read(@weight), scale }
}

// Emptying both fields leaves a tray blank.
pub fn Typed.read_unless_blank(self, scale: Scale) -> Weighing? {
  if @stones.is_blank() and @weight.is_blank() { none } else { @read(scale) }
}
