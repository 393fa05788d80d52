import ./helpers { two_branches }
import ./sorting { Grade }

test "a tray is level with the middle of those that it's split into" {
  layout = lay_out(two_branches().sorting)
  expect layout.trays.map(it => it.card.x) == [0.0, 228.0, 228.0, 456.0, 456.0, 456.0, 456.0]
  expect layout.trays.map(it => it.card.y) == [114.0, 54.0, 174.0, 24.0, 84.0, 144.0, 204.0]
  expect (layout.width, layout.height) == (628.0, 228.0)
}

test "cards never overlap, and a line starts where its sources' lines end" (
  sorts: [(u8, u8, u8); 6],
) {
  var sorting = Sorting("Random")
  for (first, second, count) in sorts {
    bench = sorting.on_bench()
    sources =
      bench.filter(it => it == bench[first % bench.size] or it == bench[second % bench.size])
    sorting.sort(sources, List.filled(1 + count % 4, Grade {}))
  }

  layout = lay_out(sorting)
  for at, placed in layout.trays {
    expect 23.9 < placed.card.y < layout.height - 23.9
    expect layout.trays.count(
      it => it.card.x == placed.card.x and (it.card.y - placed.card.y).abs() < card_height
    ) == 1
    expect sorting.trays[at].sources.all(
      source => layout.trays[source].line.last() == placed.line[0]
    )
  }
}
