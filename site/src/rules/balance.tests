import ./helpers { weighed }
import ./weighing { Count, Weight }

// Ten stones of 10.00 ct are split in two, and the second tray has these figures.
fn split(stones: Count, weight: Weight) -> Balance {
  Balance { went_in: [weighed(10, 10)], came_out: [weighed(6, 6), weighed(stones, weight)] }
}

test "three weighings allow a step and a half either way" {
  expect split(4, 4).allowance() == 0.015
  expect split(4, 3.99).agrees() and split(4, 4.01).agrees()
  expect not split(4, 3.98).agrees() and not split(4, 4.02).agrees()
}

test "a count has to match, even if the weight is perfect" {
  expect not split(3, 4).agrees() and not split(5, 4).agrees()
}

test "a shortage is negative" {
  expect split(3, 3.25).stone_difference() == -1
  expect split(3, 3.25).weight_difference() == -0.75
}

test "a difference of exactly the allowance agrees" {
  expect Balance { went_in: [weighed(1, 1)], came_out: [weighed(1, 1.01)] }.agrees()
}

test "a finer scale brings less allowance" {
  balance = Balance { went_in: [weighed(1, 1.006, :thousandths)], came_out: [weighed(1, 1)] }
  expect balance.allowance() == 0.0055 and not balance.agrees()
}
