// What became of figures that were logged, and no longer stand.
import ./parcel { Parcel, has_tray }
import ./readings { TrayId }
import ./weighing { Weighing }

// Figures are taken out along with their tray, by undoing its split or removing its parcel.
pub type Fate = replaced(Weighing) | blanked | taken_out

pub type Author = sorter | supervisor(reason: Text)

// A removed parcel's letter can go to another, so a change keeps the parcel's reference.
pub data Change {
  tray: TrayId,
  reference: Text,
  was: Weighing,
  fate: Fate,
  at: Moment,
  by: Author = :sorter,
}

pub fn Change.reason(self) -> Text {
  if @by is :supervisor(reason) { reason } else { "" }
}

pub fn Change.was_text(self) -> Text { @figures_text(@was) }

pub fn Change.fate_text(self) -> Text {
  match @fate {
    :replaced(now) => "Changed to {@figures_text(now)}"
    :blanked => "Blanked"
    :taken_out => "Taken out"
  }
}

// A new scale may be all that changed, so then each side names its own.
fn Change.figures_text(self, figures: Weighing) -> Text {
  if @fate is :replaced(now) and now.scale != @was.scale {
    "{figures.text()} on a {figures.scale.step_text()} ct scale"
  } else {
    figures.text()
  }
}

// Returns the changes that one entry made to the log, in the order of the trays.
pub fn between(before: [Parcel], after: [Parcel], at: Moment, by: Author) -> List<Change> {
  claim loses_no_figures(before, after, result)
  claim every change in result {
    change.is_true_of(before, after) and change.at == at and change.by == by
  }

  var found = List<Change>()
  for number, parcel in before {
    for position in 0..parcel.sorting.trays.size {
      invariant every id: TrayId {
        if id.parcel < number or (id.parcel == number and id.tray < position) {
          is_kept(id, before, after, found)
        }
      }

      was = parcel.logged(position) else continue
      tray = TrayId { parcel: number, tray: position }
      fate = fate_of(was, tray, after) else continue
      found.push(Change { tray, reference: parcel.sorting.reference, was, fate, at, by })
    }
  }

  found
}

// Returns none if the figures still stand.
fn fate_of(was: Weighing, id: TrayId, after: [Parcel]) -> Fate? {
  if not has_tray(after, id) { return :taken_out }
  now = after[id.parcel].logged(id.tray) else return :blanked
  if now == was { none } else { :replaced(now) }
}

spec fn standing(parcels: [Parcel], id: TrayId) -> Weighing? {
  if has_tray(parcels, id) { parcels[id.parcel].logged(id.tray) } else { none }
}

// Each figure that was in the log is still there for the same tray, or else is listed.
pub spec fn loses_no_figures(before: [Parcel], after: [Parcel], listed: [Change]) -> Bool {
  every id: TrayId { is_kept(id, before, after, listed) }
}

spec fn is_kept(id: TrayId, before: [Parcel], after: [Parcel], listed: [Change]) -> Bool {
  was = standing(before, id) else return true
  standing(after, id) == was or any change in listed { change.tray == id and change.was == was }
}

// The change gives the tray's figures before and after, and those differ.
pub spec fn Change.is_true_of(self, before: [Parcel], after: [Parcel]) -> Bool {
  standing(before, @tray) == @was and standing(after, @tray) != @was and match @fate {
    :replaced(now) => standing(after, @tray) == now
    :blanked => has_tray(after, @tray) and standing(after, @tray) is none
    :taken_out => not has_tray(after, @tray)
  }
}
