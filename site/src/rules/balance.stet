// One comparison: the weighings of what went into a part of the sorting, and of what came out.
import ./weighing { Carats, Weighing }

// Half of the finest step needs a fourth decimal place.
pub type Allowance = Decimal(4)

pub data Balance { went_in: List<Weighing>, came_out: List<Weighing> }

pub fn total_stones(weighings: [Weighing]) -> Int { weighings.sum(it => it.stones) }

pub fn total_weight(weighings: [Weighing]) -> Carats {
  Carats.units(weighings.sum(it => it.weight.units))
}

// Both differences are negative when less came out than went in.
pub fn Balance.stone_difference(self) -> Int { total_stones(@came_out) - total_stones(@went_in) }

pub fn Balance.weight_difference(self) -> Carats {
  total_weight(@came_out) - total_weight(@went_in)
}

// An empty tray puts nothing on the scale, so it has nothing to round.
fn is_empty_tray(weighing: Weighing) -> Bool { weighing.stones == 0 and weighing.weight == 0 }

pub fn Balance.weighing_count(self) -> Int {
  (@went_in + @came_out).count(it => not is_empty_tray(it))
}

// Each weighing in this comparison brings half a step of its own scale. Nothing else brings any.
pub fn Balance.allowance(self) -> Allowance {
  claim 2 * result.units == 10 * (@went_in + @came_out).sum(rounding_step)

  Allowance.units(5 * (total_steps(@went_in) + total_steps(@came_out)))
}

fn total_steps(weighings: [Weighing]) -> Int { weighings.sum(step_of) }

fn step_of(weighing: Weighing) -> Int {
  if is_empty_tray(weighing) { 0 } else { weighing.scale.step.units }
}

pub fn Balance.is_weight_allowed(self) -> Bool {
  10 * @weight_difference().units.abs() <= @allowance().units
}

// The step that a weighing was rounded to, in thousandths of a carat.
pub spec fn rounding_step(weighing: Weighing) -> Int {
  if weighing.stones > 0 or weighing.weight > 0 { weighing.scale.step.units } else { 0 }
}

// This is the rule as the brief gives it. The counts match exactly, and the weights are within half
// a step for each weighing.
pub spec fn agree(went_in: [Weighing], came_out: [Weighing]) -> Bool {
  gap = went_in.sum(it => it.weight.units) - came_out.sum(it => it.weight.units)
  steps = went_in.sum(rounding_step) + came_out.sum(rounding_step)
  went_in.sum(it => it.stones) == came_out.sum(it => it.stones) and -steps <= 2 * gap <= steps
}

pub fn Balance.agrees(self) -> Bool {
  claim result == agree(@went_in, @came_out)

  @stone_difference() == 0 and @is_weight_allowed()
}

pub fn Balance.has_extra_stones(self) -> Bool { @stone_difference() > 0 }

pub fn Balance.is_too_heavy(self) -> Bool { @weight_difference() > 0 and not @is_weight_allowed() }

// More came out than went in, by any stone, or by more weight than rounding could explain.
pub spec fn is_gain(went_in: [Weighing], came_out: [Weighing]) -> Bool {
  gain = came_out.sum(it => it.weight.units) - went_in.sum(it => it.weight.units)
  came_out.sum(it => it.stones) > went_in.sum(it => it.stones)
    or 2 * gain > went_in.sum(rounding_step) + came_out.sum(rounding_step)
}

pub fn Balance.has_gained(self) -> Bool {
  claim result == is_gain(@went_in, @came_out)

  @has_extra_stones() or @is_too_heavy()
}

pub type Measure = stones | weight

// These are the least and the most that there can really have been, if anything was weighed. A
// weight is in halves of a thousandth of a carat.
pub fn Measure.least(self, weighing: Weighing?) -> Int { @bound(weighing else return 0, -1) }

pub fn Measure.most(self, weighing: Weighing?) -> Int { @bound(weighing else return 0, 1) }

fn Measure.bound(self, weighing: Weighing, sign: Int) -> Int {
  if self == :stones {
    weighing.stones
  } else {
    2 * weighing.weight.units + sign * step_of(weighing)
  }
}

// What follows is about the harm that a wrong allowance would do, either way.

// A weighing, with what the stones really weigh in billionths of a carat.
pub data Actual { shown: Weighing, weight: Int }

spec fn Actual.step(self) -> Int { rounding_step(@shown) * 1_000_000 }

spec fn Actual.is_only_rounded(self) -> Bool {
  -@step() <= 2 * (@shown.weight.units * 1_000_000 - @weight) <= @step()
}

spec fn shows(weighings: [Weighing], actuals: [Actual]) -> Bool {
  weighings == actuals.map(it => it.shown) and every actual in actuals { actual.is_only_rounded() }
}

pub proof fn rounding_accuses_nobody(balance: Balance, went_in: [Actual], came_out: [Actual]) {
  require shows(balance.went_in, went_in) and shows(balance.came_out, came_out)
  require balance.went_in.sum(it => it.stones) == balance.came_out.sum(it => it.stones)
  require went_in.sum(it => it.weight) == came_out.sum(it => it.weight)
  claim balance.agrees()

  rounding_adds_up(went_in)
  rounding_adds_up(came_out)
}

// Rounding can hide a real loss or gain of at most one step for each weighing.
pub proof fn rounding_hides_little(balance: Balance, went_in: [Actual], came_out: [Actual]) {
  require shows(balance.went_in, went_in) and shows(balance.came_out, came_out)
  require balance.agrees()

  spec lost = went_in.sum(it => it.weight) - came_out.sum(it => it.weight)
  spec steps = went_in.sum(it => it.step()) + came_out.sum(it => it.step())
  claim -steps <= lost <= steps

  rounding_adds_up(went_in)
  rounding_adds_up(came_out)
}

proof fn rounding_adds_up(actuals: [Actual]) {
  require every actual in actuals { actual.is_only_rounded() }

  spec shown = actuals.map(it => it.shown)
  spec steps = actuals.sum(it => it.step())
  spec error = shown.sum(it => it.weight.units) * 1_000_000 - actuals.sum(it => it.weight)
  claim steps == shown.sum(rounding_step) * 1_000_000
  claim -steps <= 2 * error <= steps

  if actuals.size > 0 { rounding_adds_up(actuals[..actuals.size - 1]) }
}

// Nothing is weighed from an empty tray, so listing one can't turn a loss into an agreement.
pub proof fn empty_tray_changes_nothing(went_in: [Weighing], came_out: [Weighing], tray: Weighing) {
  require tray.stones == 0 and tray.weight == 0
  claim agree(went_in, came_out + [tray]) == agree(went_in, came_out)
}
