import ./helpers { logged, two_branches, blank, weighed }

fn edges(parcel: Parcel) -> List<Text> {
  all(parcel).map(it => "{spaced(it.entering)} > {spaced(it.passed_on + it.on_bench)}")
}

fn spaced(trays: [Int]) -> Text { trays.map(tray => "{tray}").join(" ") }

test "an unsorted parcel is one branch" {
  expect edges(Parcel("Whole", weighed(3, 3))) == ["0 > 0"]
}

test "each logged tray starts a branch" {
  expect edges(two_branches()) == ["0 > 3 4 5 6", "0 > 1 2", "1 > 3 4", "2 > 5 6"]
}

test "regrouping blank trays joins their branches" {
  var parcel = two_branches()
  parcel.sort([4, 5], [logged(9, 9)])
  expect edges(parcel) == ["0 > 3 6 7", "0 > 1 2", "1 2 > 7 3 6", "1 2 > 3 6 7", "7 > 7"]
}

test "regrouping logged trays leaves their branches apart" {
  var parcel = two_branches()
  parcel.set_logged(4, weighed(4, 4))
  parcel.set_logged(5, weighed(5, 5))
  parcel.sort([4, 5], [blank])
  expect edges(parcel)
    == ["0 > 3 6 7", "0 > 1 2", "1 > 4 3", "1 5 > 3 7", "2 > 5 6", "2 4 > 6 7", "4 5 > 7"]
}

test "a logged tray that's tipped back in with a blank one of its own split is at no edge" {
  var parcel = Parcel("Rejoined", weighed(10, 10))
  parcel.sort([0], [logged(4, 4), blank])
  parcel.sort([1, 2], [blank])
  expect edges(parcel) == ["0 > 3"]
}
