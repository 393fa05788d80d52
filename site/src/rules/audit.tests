import ./helpers { logged, reading_of, two_branches, blank, weighed }
import ./weighing { Count, Weight }

// Each row has a tray of the first parcel, its count and its weight.
fn found(rows: [(Int, Count, Weight)], parcel: Int = 0) -> List<Reading> {
  rows.map(((tray, stones, weight)) => reading_of(tray, weighed(stones, weight), parcel: parcel))
}

fn to_recheck(parcels: [Parcel], readings: [Reading]) -> Text {
  plan_recheck(parcels, readings).due.map(tray => tray.code()).join(" ")
}

const all_there = found([(3, 4, 4), (4, 6, 6), (5, 5, 5), (6, 15, 15)])
const one_short = found([(3, 4, 4), (4, 6, 6), (5, 4, 5), (6, 15, 15)])

test "a parcel is accounted for only once every tray has been read" {
  expect is_accounted_for(two_branches(), 0, all_there)
  expect to_recheck([two_branches()], all_there) == ""
  expect not is_accounted_for(two_branches(), 0, found([(3, 10, 10), (5, 20, 20)]))
}

test "a missing stone is narrowed to its branch" {
  expect not is_accounted_for(two_branches(), 0, one_short)
  expect to_recheck([two_branches()], one_short) == "A5 A6"
}

test "a logged tray narrows it further" {
  var parcel = two_branches()
  parcel.set_logged(6, weighed(15, 15))
  expect to_recheck([parcel], one_short) == "A5"
}

test "opposite errors in two branches don't cancel" {
  moved = found([(3, 5, 5), (4, 6, 6), (5, 4, 4), (6, 15, 15)])
  expect not is_accounted_for(two_branches(), 0, moved)
  expect to_recheck([two_branches()], moved) == "A3 A4 A5 A6"
}

test "nor do they in two branches that several trays enter" {
  var parcel = Parcel("Paired", weighed(40, 40))
  parcel.sort([0], List.filled(4, logged(10, 10)))
  parcel.sort([1, 2], [blank])
  parcel.sort([3, 4], [blank])
  expect is_accounted_for(parcel, 0, found([(5, 20, 20), (6, 20, 20)]))

  moved = found([(5, 19, 19), (6, 21, 21)])
  expect not is_accounted_for(parcel, 0, moved)
  expect to_recheck([parcel], moved) == "A5 A6"
}

test "opposite errors in two parcels don't cancel" {
  parcels = [two_branches(), Parcel("Other", weighed(5, 5))]
  expect to_recheck(parcels, one_short + found([(0, 6, 5)], parcel: 1)) == "A5 A6 B"
}

test "a narrow difference in one parcel doesn't explain a wide one in another" {
  var other = Parcel("Other", weighed(5, 5))
  other.sort([0], [blank, blank])
  taken = found([(0, 2, 2)]) + found([(1, 3, 3), (2, 3, 3)], parcel: 1)
  expect to_recheck([Parcel("Unsorted", weighed(3, 3)), other], taken) == "A B1 B2"
}

test "a branch can't borrow the allowance of other trays" {
  // The whole parcel's five weighings would allow this 0.02 ct, but the branch's three don't.
  light = found([(3, 4, 3.98), (4, 6, 6), (5, 5, 5), (6, 15, 15)])
  expect to_recheck([two_branches()], light) == "A3 A4"
}

test "small losses that each fit one step's allowance are caught together" {
  var parcel = Parcel("Shaved", weighed(9, 9))
  parcel.sort([0], [logged(5, 5), logged(4, 4)])
  parcel.sort([1], [logged(5, 4.99)])
  expect to_recheck([parcel], found([(2, 4, 4), (3, 5, 4.98)])) == "A3"
}

test "a stone lost in a split leads to the trays that came of it" {
  var parcel = Parcel("Dropped", weighed(9, 9))
  parcel.sort([0], [logged(5, 5), logged(4, 4)])
  parcel.sort([1], [logged(2, 2), logged(2, 2)])
  expect to_recheck([parcel], found([(2, 4, 4), (3, 2, 2), (4, 2, 2)])) == "A3 A4"
}

test "a recheck takes the first reading's place, and adds no allowance" {
  rechecked = one_short + found([(5, 5, 5), (6, 15, 15)])
  expect is_accounted_for(two_branches(), 0, rechecked)
  expect compare([two_branches()], rechecked)[0].balance.allowance() == 0.025
}

test "only a tray whose two readings differ is read a third time" {
  twice = one_short + found([(5, 3, 5), (6, 15, 15.01)])
  expect to_recheck([two_branches()], twice) == "A5"
  expect to_recheck([two_branches()], twice + found([(5, 2, 5)])) == ""
}

test "codes go on past Z" {
  expect [0, 25, 26, 27, 702].map(readings.parcel_letter) == ["A", "Z", "AA", "AB", "AAA"]
}

fn to_count_blind(parcel: Parcel, readings: [Reading]) -> Text {
  plan_blind_count([parcel], readings).due.map(tray => tray.code()).join(" ")
}

test "a blind count has the narrowest branch that disagrees, however often it's been read" {
  thrice = one_short + one_short + one_short
  expect to_recheck([two_branches()], thrice) == ""
  expect to_count_blind(two_branches(), thrice) == "A5 A6"
  expect to_count_blind(two_branches(), all_there) == ""
}

test "it has every unread tray, but a tray isn't suspected for being beside one" {
  expect to_count_blind(two_branches(), []) == "A3 A4 A5 A6"
  expect to_count_blind(two_branches(), one_short[..3]) == "A6"
  expect to_count_blind(two_branches(), one_short[1..]) == "A3 A5 A6"
}

test "a branch that ends at an unread tray's logged figures is still compared" {
  var parcel = Parcel("Wide", weighed(10, 10))
  parcel.sort([0], [logged(4, 4), blank, blank])
  expect to_count_blind(parcel, found([(2, 1, 1), (3, 1, 1)])) == "A1 A2 A3"
  expect to_count_blind(parcel, found([(2, 1, 1), (3, 5, 5)])) == "A1"
}

test "a tray that's read with too much is rechecked, even beside one that was logged with too much" {
  var parcel = Parcel("Both", weighed(10, 10))
  parcel.sort([0], [logged(2, 2), logged(8, 8)])
  parcel.sort([1], [blank, blank])
  parcel.sort([2], [logged(50, 5), blank])
  parcel.sort([4, 5, 6], [blank])
  expect to_recheck([parcel], found([(3, 1, 1), (7, 9, 9)])) == ""
  expect to_recheck([parcel], found([(3, 9, 9), (7, 1, 1)])) == "A3 A7"
}

test "a reading and a logged tray can be too much together, and only their branch is rechecked" {
  var parcel = Parcel("Mixed", weighed(15, 15))
  parcel.sort([0], [logged(10, 10), logged(5, 5)])
  parcel.sort([1], [logged(8, 8), blank, blank])
  parcel.sort([3, 4], [blank])
  expect is_accounted_for(parcel, 0, found([(2, 5, 5), (5, 2, 2), (6, 8, 8)]))
  expect to_recheck([parcel], found([(2, 5, 5), (5, 3, 3), (6, 7, 7)])) == "A5 A6"
}

test "thirty logged trays can all be regrouped into thirty blank ones, which make a billion sets" {
  var parcel = Parcel("Regrouped", weighed(300, 150))
  parcel.sort([0], List.filled(30, logged(10, 5)))
  parcel.sort(List.filled_by(30, at => at + 1), List.filled(30, blank))
  var rows = List<(Int, Count, Weight)>()
  for tray in 31..=60 {
    rows.push(if tray % 2 == 0 { (tray, 3, 1.25) } else { (tray, 17, 8.75) })
  }

  expect is_accounted_for(parcel, 0, found(rows))
}
