// The trays on the bench, with their seals and totals, for whoever receives them.
import unicode
import ./readings { TrayId, last_seal, latest }
import ./shift { Shift }
import ./sorting { Color, Grade }
import ./weighing { Carats, Scale, Weighing }

// These are a tray's or a total's, so they can pass the limits of one weighing. The scale says how
// many places to write.
pub data Figures { stones: Int, weight: Carats, scale: Scale, is_logged: Bool }

// Grades whose sizes differ only in case or spaces are of one kind.
pub data Kind { color: Color, size: Text }

pub data Row { tray: TrayId, grade: Grade, kind: Kind, figures: Figures?, seal: Text? }
pub data Total { trays: Int, figures: Figures? }
pub data GradeTotal { grade: Grade, kind: Kind, total: Total }
pub data ParcelList { rows: List<Row>, grades: List<GradeTotal>, total: Total }

pub fn of_parcel(shift: Shift, number: Int) -> ParcelList {
  require 0 <= number < shift.sortings().size
  spec sorting = shift.sortings()[number]

  // This parcel's trays on the bench are listed, and no others. Their numbers rise, so none
  // repeats.
  claim every id: TrayId {
    result.rows.any(row => row.tray == id)
      == (id.parcel == number and sorting.holds_stones(id.tray))
  }

  claim every at in 1..result.rows.size {
    result.rows[at - 1].tray.tray < result.rows[at].tray.tray
  }

  claim every row in result.rows {
    row.grade == sorting.trays[row.tray.tray].grade
      and row.kind == Kind.of(row.grade)
      and has_trays_seal(row, shift)
      and has_trays_figures(row, shift)
  }

  claim adds_up(result.total, result.rows)
  claim every it in result.grades {
    adds_up(it.total, result.rows.filter(row => row.kind == it.kind))
      and it.grade == result.rows.first_where(row => row.kind == it.kind)?.grade
  }

  // No tray is left out of the grades' totals, or is in two of them.
  claim every row in result.rows { result.grades.count(it => it.kind == row.kind) == 1 }

  // The list is no way around a blind count.
  claim if shift.stage is :weighing | :handed_over | :counting(_) {
    result.total.figures is none
      and (every row in result.rows { row.figures is none })
      and every it in result.grades { it.total.figures is none }
  }

  rows = rows_of(shift, number)
  grades = first_of_each_grade(rows).map(first => GradeTotal {
    grade: first.grade,
    kind: first.kind,
    total: total_of(rows.filter(row => row.kind == first.kind)),
  })

  ParcelList { rows, grades, total: total_of(rows) }
}

fn rows_of(shift: Shift, number: Int) -> List<Row> {
  (sorting, sealings) = (shift.sortings()[number], shift.sealings())

  // While the shift hides its figures, there's no log and no reading to take them from.
  parcel = shift.figures()?.get(number)
  taken = shift.shown_readings() else []
  sorting.on_bench().map(position => {
    tray = TrayId { parcel: number, tray: position }
    figures = if latest(taken, tray) is some(found) {
      some(Figures.of(found, is_logged: false))
    } else {
      parcel?.logged(position).map(logged => Figures.of(logged, is_logged: true))
    }

    grade = sorting.trays[position].grade
    seal = if shift.doubted_seals.has(tray) { none } else { last_seal(sealings, tray) }
    Row { tray, grade, kind: Kind.of(grade), figures, seal }
  })
}

fn Figures.of(weighing: Weighing, is_logged: Bool) -> Figures {
  Figures { stones: weighing.stones, weight: weighing.weight, scale: weighing.scale, is_logged }
}

fn total_of(rows: [Row]) -> Total {
  claim adds_up(result, rows)

  known = rows.filter_map(row => row.figures)
  if known.size < rows.size { return Total { trays: rows.size, figures: none } }

  finest = known.max_by(it => it.scale.places) else panic("a total has a row")
  figures = Figures {
    stones: known.sum(it => it.stones),
    weight: Carats.units(known.sum(it => it.weight.units)),
    scale: finest.scale,
    is_logged: known.any(it => it.is_logged),
  }

  Total { trays: rows.size, figures }
}

fn first_of_each_grade(rows: [Row]) -> List<Row> {
  claim every row in rows { result.count(first => first.kind == row.kind) == 1 }
  claim every first in result { rows.first_where(row => row.kind == first.kind) == first }

  var firsts = List<Row>()
  for at, row in rows {
    invariant every kind: Kind {
      firsts.count(it => it.kind == kind)
        == (if rows[..at].any(it => it.kind == kind) { 1 } else { 0 })
    }

    if not firsts.any(first => first.kind == row.kind) { firsts.push(row) }
  }

  firsts
}

fn Kind.of(grade: Grade) -> Kind {
  Kind { color: grade.color, size: unicode.name_key(unicode.words(grade.size).join("")) }
}

// Whoever receives a tray is never given a seal that's in doubt.
spec fn has_trays_seal(row: Row, shift: Shift) -> Bool {
  if shift.doubted_seals.has(row.tray) { return row.seal is none }
  row.seal == last_seal(shift.sealings(), row.tray)
}

// A row has its tray's latest reading, or else what's logged for it, unless those are hidden.
spec fn has_trays_figures(row: Row, shift: Shift) -> Bool {
  parcels = shift.figures() else return row.figures is none
  taken = shift.shown_readings() else return false
  found = latest(taken, row.tray)
  known = if found is none { parcels[row.tray.parcel].logged(row.tray.tray) } else { found }
  weighing = known else return row.figures is none
  row.figures is some(it)
    and (it.stones == weighing.stones and it.weight == weighing.weight)
    and it.scale == weighing.scale
    and it.is_logged == (found is none)
}

// A total is the exact sum of its rows, and has no figures just when one of them has none.
spec fn adds_up(total: Total, rows: [Row]) -> Bool {
  total.trays == rows.size and match total.figures {
    none => rows.any(row => row.figures is none)
    some(sum) => (every row in rows { row.figures is not none })
      and sum.stones == rows.sum(row => row.figures?.stones else 0)
      and sum.weight.units == rows.sum(row => row.figures?.weight.units else 0)
      and sum.is_logged == rows.any(row => row.figures?.is_logged == true)
  }
}
