import ./helpers { logged, two_branches, blank, weighed }
import ./sorting { SortRefusal }

test "splitting and regrouping leave only the last trays on the bench" {
  var parcel = two_branches()
  expect parcel.sorting.on_bench() == [3, 4, 5, 6]
  parcel.sort([4, 6], [logged(9, 9)])
  expect parcel.sorting.on_bench() == [3, 5, 7]
  expect parcel.logged(7) == weighed(9, 9) and parcel.logged(3) is none
}

test "a sort that can't have happened changes nothing" {
  var parcel = two_branches()
  expect parcel.sort([3, each(1, 7, -1)], [logged(1, 1)]) fails SortRefusal.already_emptied
  expect parcel.sort([], [blank]) fails SortRefusal.nothing_to_sort
  expect parcel.sort([3], []) fails SortRefusal.nothing_to_sort
  expect parcel == two_branches()
}

test "undo takes back one whole sort, with its figures" {
  var parcel = two_branches()
  parcel.sort([4, 6], [logged(4, 4), logged(5, 5)])
  parcel.undo_last_sort()
  expect parcel == two_branches()
  for _ in 0..5 { parcel.undo_last_sort() }
  expect parcel == Parcel("Two branches", weighed(30, 30))
}

test "a figure can be mended or logged late" {
  var parcel = two_branches()
  parcel.set_logged(0, weighed(31, 30))
  parcel.set_logged(3, weighed(4, 4))
  expect parcel.issued == weighed(31, 30) and parcel.logged(3) == weighed(4, 4)
}
