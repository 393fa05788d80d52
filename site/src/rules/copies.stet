// How a shift is kept, so that no tab can erase another's work. A save never overwrites: it goes
// under a new key, and the one before it is removed afterward. So if two tabs go on from the same
// save, even at the same instant, there are two copies.
import json { Json }
import ./practice { Drill }
import ./shift { Shift, keeps_readings }

pub data Saved {
  key id: Text,
  shift: Shift,
  // Only a practice shift has a drill.
  drill: Drill?,
  // A random name for each save that led to this one, and last for this one.
  saves: List<Text> = [],
  // What the save that `is_overwritable` held, if this began as one.
  began_as: Shift? = none,
}

pub Saved is Json

// This is both the key that it's stored under, and its name in a link.
pub fn Saved.address(self) -> Text {
  if @saves.last() is some(last) { "{@id}_{last}" } else { @id }
}

pub fn shift_id(address: Str) -> Str { address.cut('_').0 }

// The page's first version saved a shift under its id, and a tab that still runs it may write there
// at any time. So such a save is left where it is, and is hidden for as long as it's unchanged.
fn Saved.is_overwritable(self) -> Bool { @saves.is_empty() }

pub fn Saved.followed_by(self, shift: Shift, save: Text) -> Saved {
  began_as = if @is_overwritable() { some(@shift) } else { @began_as }
  Saved { ..self, shift, saves: @saves + [save], began_as }
}

fn Saved.follows(self, other: Saved) -> Bool {
  if other.saves.last() is some(save) { @saves.has(save) } else { @began_as == other.shift }
}

// Of two saves that say the same, this picks the same one in every tab.
fn Saved.progress(self) -> (Int, Bool, Int, Text) {
  (@shift.sealings().size, @shift.stage is :closed(_), @saves.size, @address())
}

fn Saved.hides(self, other: Saved) -> Bool {
  claim if result {
    @id == other.id and keeps_readings(other.shift, @shift) and self != other
  }

  @id == other.id
    and @progress() > other.progress()
    and @shift.has_readings_of(other.shift)
    and (@follows(other) or @shift.has_log_and_verdict_of(other.shift))
}

pub fn by_id(stored: Map<Text, Saved>) -> Map<Text, List<Saved>> {
  var saves = Map<Text, List<Saved>>()
  for _, saved in stored { saves.get_or_insert(saved.id, []).push(saved) }
  saves
}

// Returns the copies among one shift's saves. Their order stays the same as each of them goes on.
pub fn distinct(saves: [Saved]) -> List<Saved> {
  saves.filter(it => not saves.any(other => other.hides(it))).sorted_by(it => it.saves)
}

// Whether a save can be removed, given that `saves` are on disk.
pub fn Saved.is_spent(self, saves: [Saved]) -> Bool {
  claim if result {
    any kept in saves {
      kept != self and kept.id == @id and keeps_readings(@shift, kept.shift)
    }
  }

  not @is_overwritable() and saves.any(other => other.hides(self))
}

// An address leads to the copy that carried on from it. If there's none, it leads to the first.
pub fn at_address(copies: [Saved], address: Str) -> read Saved? {
  save = address.cut('_').1 else return copies.first()
  copies.first_where(it => it.saves.has(save)) else copies.first()
}
