// Lays a sorting out from left to right, with the trays that are on the bench in the last column.
// A tray has a lane of its own in each column that it passes through, so no line runs under a card.
import ./sorting { Sorting }

pub const card_width = 172.0
pub const card_height = 48.0
const gutter = 56.0
const row_height = 60.0

// A card's point is the middle of its left edge.
pub data Point { x: F64, y: F64 }

// A tray's line runs from where it was filled, through its card, to where it was emptied.
pub data Placed { card: Point, line: List<Point> }
pub data Layout { width: F64, height: F64, trays: List<Placed> }

pub fn lay_out(sorting: Sorting) -> Layout {
  lanes = place_lanes(sorting, columns(sorting))
  lowest = lanes.flat_map(column => column.values()).max() else 0.0
  Layout {
    width: left_of(lanes.size) - gutter,
    height: lowest + card_height / 2.0,
    trays: sorting.positions().map(tray => place(sorting, lanes, tray)),
  }
}

fn left_of(column: Int) -> F64 { F64(column) * (card_width + gutter) }

fn filled_from(sorting: Sorting, source: Int) -> List<Int> {
  sorting.positions().filter(tray => sorting.trays[tray].sources.has(source))
}

// Each column is the one before it, with every sort whose sources are all there carried out.
fn columns(sorting: Sorting) -> List<List<Int>> {
  var found = List<List<Int>>()
  var column: List<Int> = [0]
  while found.last() != column {
    found.push(column)
    var next = Set<Int>()
    for tray in column {
      ready = filled_from(sorting, tray)
        .filter(it => sorting.trays[it].sources.all(source => column.has(source)))
      if ready.is_empty() { next.add(tray) }
      for filled in ready { next.add(filled) }
    }

    column = next.keys()
  }

  found
}

// Returns each column's trays with their heights. A tray is level with the middle of what it
// becomes.
fn place_lanes(sorting: Sorting, columns: [List<Int>]) -> List<Map<Int, F64>> {
  var lanes = List<Map<Int, F64>>()
  for column in reverse columns {
    wanted = column.map(tray => {
      next = lanes.first() else return 0.0
      next.get(tray) else middle(next, filled_from(sorting, tray))
    })

    var heights = Map<Int, F64>()
    for at, y in spread(wanted) { heights[column[at]] = y }
    lanes.insert(0, heights)
  }

  top = (lanes.flat_map(column => column.values()).min() else 0.0) - card_height / 2.0
  lanes.map(column => Map.of(column.keys(), tray => (tray, height_of(column, tray) - top)))
}

// Moves heights a row apart, by averaging the results of pushing them down and pushing them up.
fn spread(wanted: [F64]) -> List<F64> {
  var down: List<F64> = copy wanted, up: List<F64> = copy wanted
  for at in 1..wanted.size { down[at] = max(down[at], down[at - 1] + row_height) }
  for at in reverse 1..wanted.size { up[at - 1] = min(up[at - 1], up[at] - row_height) }
  List.filled_by(wanted.size, at => (down[at] + up[at]) / 2.0)
}

fn height_of(column: Map<Int, F64>, tray: Int) -> F64 {
  column.get(tray) else panic("a tray has a lane from when it's filled until it's emptied")
}

fn middle(column: Map<Int, F64>, trays: [Int]) -> F64 {
  trays.sum(tray => height_of(column, tray)) / F64(trays.size)
}

fn place(sorting: Sorting, lanes: [Map<Int, F64>], tray: Int) -> Placed {
  var stops = List<Point>()
  for at, column in lanes {
    if column.get(tray) is some(y) { stops.push(Point { x: left_of(at), y }) }
  }

  var line = stops.flat_map(stop => [stop, Point { ..stop, x: stop.x + card_width }])
  if tray > 0 { line.insert(0, junction(sorting, lanes, tray)) }
  next = filled_from(sorting, tray).first() else return Placed { card: stops[stops.size - 1], line }
  line.push(junction(sorting, lanes, next))
  Placed { card: stops[0], line }
}

// Returns where the lines of a tray's sources meet. A regrouping needs room to come together.
fn junction(sorting: Sorting, lanes: [Map<Int, F64>], tray: Int) -> Point {
  column = lanes.find_where(it => it.has(tray)) else panic("every tray has a lane")
  sources = sorting.trays[tray].sources
  room = if sources.size == 1 { gutter } else { gutter / 2.0 }
  Point { x: left_of(column) - room, y: middle(lanes[column - 1], sources) }
}

// Returns the line as an SVG path that's level at each of its points.
pub fn Placed.path(self) -> Text {
  var path = "M{@line[0].x} {@line[0].y}"
  for at in 1..@line.size {
    (from, to) = (@line[at - 1], @line[at])
    bend = (from.x + to.x) / 2.0
    path.add("C{bend} {from.y} {bend} {to.y} {to.x} {to.y}")
  }

  path
}
