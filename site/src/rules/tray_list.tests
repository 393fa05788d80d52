import ./helpers { logged, shift_after, blank, weighed }
import ./parcel { NewTray }
import ./sorting { Color }

fn split_into(trays: [NewTray]) -> Shift {
  shift_after([:issue("JWA-1", weighed(30, 20)), :sort(0, [0], trays)])
}

fn grades_of(trays: [(Color, Str)]) -> List<Text> {
  shift = split_into(trays.map(((color, size)) => NewTray { grade: Grade { color, size } }))
  of_parcel(shift, 0).grades.map(it => "{it.grade.text()}: {it.total.trays}")
}

test "sizes that differ only in case or spaces are one, spelled as on the grade's first tray" {
  other = each("3GR", "3  Gr", "3\u{a0}gr", "\u{3000}3 g\tr")
  expect grades_of([(:white, "3 gr"), (:cape, other), (:white, other), (:cape, "3 gr")])
    == ["White 3 gr: 2", "Cape {other}: 2"]
  expect grades_of([(:white, "Mêlée"), (:white, "MÊLÉE")]) == ["White Mêlée: 2"]
}

test "any other difference makes another grade, and the grades go by their first trays" {
  expect grades_of([(:gray, "11"), (:gray, "+11"), (:gray, ""), (:gray, "-11"), (:gray, "+11")])
    == ["Gray 11: 1", "Gray +11: 2", "Gray: 1", "Gray -11: 1"]
}

test "an emptied tray gives no grade its place or its spelling" {
  white = NewTray { grade: Grade { color: :white, size: "3 gr" } }
  var shift = split_into([white, blank])
  shift.log(:sort(0, [1], [NewTray { grade: Grade { color: :white, size: "3GR" } }]), shift.started)
  expect of_parcel(shift, 0).grades.map(it => it.grade.text()) == ["Mixed", "White 3GR"]
}

test "a total has the places of its finest row, wherever that comes" {
  trays: List<NewTray> = [logged(4, 4), NewTray { logged: weighed(6, 6, scale: :five_thousandths) }]
  total = of_parcel(split_into(if each(true, false) { trays } else { trays.reversed() }), 0).total
  expect total.figures.map(it => it.scale.show(it.weight)) == "10.000"
}

test "a total can be more than any one weighing could" {
  total = of_parcel(split_into(List.filled(3, logged(1_000_000_000, 10_000_000))), 0).total
  expect total.figures
    == Figures { stones: 3_000_000_000, weight: 30_000_000, scale: :hundredths, is_logged: true }
}

test "a blank tray leaves its own totals without figures, and the weigh-back leaves them all" {
  var shift = split_into([logged(4, 4), NewTray { grade: Grade { color: :cape } }])
  listed = of_parcel(shift, 0)
  expect listed.grades.map(it => it.total.figures?.stones) == [some(4), none]
  expect listed.total == Total { trays: 2, figures: none }
  shift.begin_weigh_back()
  expect of_parcel(shift, 0).grades.map(it => it.total.figures) == [none, none]
}
