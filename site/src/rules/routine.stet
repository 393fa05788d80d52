// The four prompts that each tray goes through. A step holds the answers so far, so there's nothing
// to seal until a tray has been weighed and counted.
import ./weighing { Mistake, Scale, Weighing, Weight, read_count }

pub type Step = zero | weigh | count(Weight) | seal(Weighing)

pub table position(step: Step) -> Int {
  :zero     => 0
  :weigh    => 1
  :count(_) => 2
  :seal(_)  => 3
}

// Returns the step that follows this answer. A seal is answered by recording the reading instead.
pub fn Step.after(self, typed: Str, scale: Scale) -> Step {
  claim if succeeds and self is not :seal(_) { position(result) == position(self) + 1 }

  // A reading holds just what was typed, on a scale that showed zero.
  claim if succeeds and self == :zero { scale.read(typed) == 0 }
  claim if succeeds and self == :weigh { result == :count(scale.read(typed)) }
  claim if succeeds and self is :count(weighed) {
    result == :seal(Weighing { stones: read_count(typed), weight: weighed, scale })
  }

  // No reading has a weight without stones. A tiny stone can round to no weight, so that's taken.
  claim if succeeds and self is :count(_) and result is :seal(found) {
    found.stones > 0 or found.weight == 0
  }

  claim if self is :count(weighed) {
    succeeds == (read_count(typed) succeeds and (read_count(typed) > 0 or weighed == 0))
  }

  match self {
    :zero => {
      shown = scale.read(typed) catch _ { fail Mistake.not_zero }
      if shown != 0 { fail Mistake.not_zero }
      :weigh
    }
    :weigh => :count(scale.read(typed))
    :count(weight) => {
      stones = read_count(typed)
      if stones == 0 and weight > 0 { fail Mistake.weight_without_stones }
      :seal(Weighing { stones, weight, scale })
    }
    :seal(_) => self
  }
}

pub fn Step.previous(self) -> Step {
  match self {
    :zero | :weigh => :zero
    :count(_) => :weigh
    :seal(weighing) => :count(weighing.weight)
  }
}

// Spaces and case are dropped, so that one seal can't be entered twice by spelling it differently.
pub fn read_seal(typed: Str) -> Text {
  var seal = ""
  for char in typed.chars {
    if not char.is_space() { seal.push_char(char) }
  }

  seal.upper_ascii()
}
