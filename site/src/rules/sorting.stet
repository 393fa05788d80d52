// Which trays one parcel was divided and regrouped into. There are no counts or weights here, so a
// Sorting can be shown to someone who mustn't see those.
import json { Json }

pub table Color | label: Str {
  mixed         | "Mixed"
  white         | "White"
  cape          | "Cape"
  brown         | "Brown"
  gray          | "Gray"
  fancy         | "Fancy"
}

// A size is whatever the sorting house calls it, such as "+11" or "3 gr", and may be empty.
pub data Grade { color: Color = :mixed, size: Text = "" }

pub fn Grade.text(self) -> Text {
  if @size.is_empty() { @color.label } else { "{@color.label} {@size}" }
}

// A tray is known by its position. Its sources are the trays that were tipped out to fill it.
pub data Tray { grade: Grade, sources: List<Int> }

pub type SortRefusal = nothing_to_sort | already_emptied

// The first tray is the parcel as it was issued.
pub type Sorting { pub readonly reference: Text, pub readonly trays: List<Tray> }
  claim @trays.size >= 1
  // Every other tray is filled from earlier ones of the same parcel.
  claim every at in 1..@trays.size { @trays[at].sources.size >= 1 }
  claim every at, tray in @trays {
    every source in tray.sources { 0 <= source < at }
  }

pub Sorting is Json

pub fn Sorting.new(reference: Str) -> Sorting {
  Sorting { reference, trays: [Tray { grade: Grade {}, sources: [] }] }
}

pub fn Sorting.positions(self) -> List<Int> {
  claim result == range_list(0, @trays.size)

  List.filled_by(@trays.size, at => Int(at))
}

pub fn Sorting.holds_stones(self, tray: Int) -> Bool {
  0 <= tray < @trays.size and not @trays.any(it => it.sources.has(tray))
}

// Returns the trays that haven't been emptied, which are those to weigh back.
pub fn Sorting.on_bench(self) -> List<Int> {
  claim every tray: Int { result.has(tray) == @holds_stones(tray) }
  claim every at in 1..result.size { result[at - 1] < result[at] }

  @positions().filter(tray => @holds_stones(tray))
}

// Tips out the sources, and fills a new tray for each grade. A split has one source, and a
// regrouping has several.
pub fn Sorting.sort(edit self, sources: [Int], grades: [Grade]) {
  claim if fails { identical(self, old self) }

  // No tray is emptied twice, which would count its stones twice.
  claim if succeeds {
    every source in sources { (old self).holds_stones(source) }
  }

  claim if succeeds {
    @trays == old @trays + grades.map(grade => Tray { grade, sources })
  }

  if sources.is_empty() or grades.is_empty() { fail SortRefusal.nothing_to_sort }
  if not sources.all(source => @holds_stones(source)) { fail SortRefusal.already_emptied }
  @trays.append(grades.map(grade => Tray { grade, sources }))
}

// The trays of one sort share their sources, and no other tray has those.
pub fn Sorting.undo_last_sort(edit self) {
  claim @trays.is_prefix_of(old @trays)

  sources = copy @trays[@trays.size - 1].sources
  while @trays.size > 1 and @trays[@trays.size - 1].sources == sources { _ = @trays.pop() }
}
