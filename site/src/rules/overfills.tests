import ./audit
import ./helpers { logged, blank, weighed }
import ./parcel { NewTray }
import ./wording

// Ten stones of 10 ct go through these sorts.
fn findings_after(sorts: List<(List<Int>, List<NewTray>)>) -> List<Text> {
  var parcel = Parcel("Sorted", weighed(10, 10))
  for (sources, filled) in sorts { parcel.sort(sources, filled) }
  audit.overfills_in_log([Parcel("Other", weighed(99, 99)), parcel])
    .map(it => wording.excess(it, :hundredths))
}

test "logged trays may hold all that went in, to within rounding" {
  expect findings_after([([0], [logged(4, 4), logged(6, 6.01), blank])]).is_empty()
  expect findings_after([([0], [logged(4, 4), logged(6, 6.02), blank])])
    == ["B1 + B2 was logged with 0.02 ct more than there was in B."]
}

test "the stones are followed back through blank trays, to their last weighing" {
  expect findings_after([
    ([0], [logged(4, 4), blank]),
    ([1], [blank, blank]),
    ([3], [logged(5, 40), blank]),
  ]) == ["B5 was logged with 1 stone and 36.00 ct more than there was in B1."]
}

test "stones that were weighed twice on the way don't count twice" {
  expect findings_after([
    ([0], [logged(9, 9), blank]),
    ([1], [blank, blank]),
    ([3], [logged(8, 8)]),
    ([4, 5], [logged(15, 9), blank]),
  ]) == ["B6 was logged with 5 stones more than there was in B."]
}

test "a split whose figures are all there is reported as a mismatch, and not again" {
  expect findings_after([([0], [logged(4, 4), logged(60, 6)]), ([1], [logged(2, 2), blank])])
    .is_empty()
}

test "each set of splits that gave too much is named whole, and apart from the others" {
  expect findings_after([
    ([0], [logged(5, 5), logged(5, 5)]),
    ([1], [blank, blank, blank]),
    ([2], [blank, blank]),
    ([3], [logged(4, 1), blank]),
    ([4], [logged(4, 1)]),
    ([5], [logged(4, 1)]),
    ([6], [logged(1, 3), blank]),
    ([7], [logged(1, 3)]),
  ])
    == [
      "B8 + B10 + B11 was logged with 7 stones more than there was in B1.",
      "B12 + B14 was logged with 1.00 ct more than there was in B2.",
    ]
}

test "trays of dust don't lend their allowance to one that's too heavy" {
  expect findings_after([([0], [logged(4, 10.02), logged(1, 0), logged(1, 0), blank])])
    == ["B1 was logged with 0.02 ct more than there was in B."]
}
