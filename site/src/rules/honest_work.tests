import ./helpers { reading_of, two_branches, weighed }

// The proofs would say nothing if no shift could meet their conditions.
test "an ordinary shift is honest, until a stone is taken away" {
  var stones = List<Stone>(), taken = List<Reading>()
  for (source, tray, count) in [(1, 3, 4), (1, 4, 6), (2, 5, 5), (2, 6, 15)] {
    stones.append(List.filled(count, Stone { weight: 1_000_100_000, route: [0, source, tray] }))
    taken.push(reading_of(tray, weighed(count, weighing.Carats.units(1000 * count))))
  }

  parcel = two_branches()
  claim is_honest(parcel, 0, taken, stones)
  claim not is_honest(parcel, 0, taken, stones[1..])
}
