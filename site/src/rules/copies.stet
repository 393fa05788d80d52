// How a shift is kept, so that no tab can erase another's work. A save never overwrites: it goes
// under a new key, and the one before it is removed afterward. So if two tabs go on from the same
// save, even at the same instant, there are two copies.
import json { Json }
import ./practice { Drill }
import ./shift { Progress, Shift, keeps_work }

pub data Saved {
  key id: Text,
  shift: Shift,
  // Only a practice shift has a drill.
  drill: Drill?,
  // A random name for each save that led to this one, and last for this one.
  saves: List<Text> = [],
  // The shift as the page's first version saved it, if this went on from such a save.
  began_as: Shift? = none,
}

pub Saved is Json

// This is both the key that it's stored under, and its name in a link.
pub fn Saved.address(self) -> Text {
  if @saves.last() is some(last) { "{@id}_{last}" } else { @id }
}

pub fn shift_id(address: Str) -> Str { address.cut('_').0 }

// The page's first version saved a shift under its id, and a tab that still runs it may write there
// at any time. So such a save is left where it is, and is hidden for as long as it's unchanged.
fn Saved.is_overwritable(self) -> Bool { @saves.is_empty() }

pub fn Saved.followed_by(self, shift: Shift, save: Text) -> Saved {
  began_as = if @is_overwritable() { some(@shift) } else { @began_as }
  Saved { ..self, shift, saves: @saves + [save], began_as }
}

fn Saved.follows(self, other: Saved) -> Bool {
  if other.saves.last() is some(save) { @saves.has(save) } else { @began_as == other.shift }
}

// Of two saves that say the same, this picks the same one in every tab.
fn Saved.progress(self) -> (Progress, Int, Text) { (@shift.progress(), @saves.size, @address()) }

fn Saved.hides(self, other: Saved) -> Bool {
  claim if result { keeps_work(other.shift, @shift) }

  @id == other.id
    and @progress() > other.progress()
    and @shift.has_work_of(other.shift)
    and (@follows(other) or @shift.has_log_and_verdict_of(other.shift))
}

fn is_hidden(saved: Saved, saves: [Saved]) -> Bool { saves.any(other => other.hides(saved)) }

pub fn by_id(stored: Map<Text, Saved>) -> Map<Text, List<Saved>> {
  var saves = Map<Text, List<Saved>>()
  for _, saved in stored { saves.get_or_insert(saved.id, []).push(saved) }
  saves
}

// Returns the copies among one shift's saves. Their order stays the same as each of them goes on.
pub fn distinct(saves: [Saved]) -> List<Saved> {
  // Every reading, and all of a supervisor's work, that's in any save is in one of the copies.
  claim every saved in saves {
    any shown in result { keeps_work(saved.shift, shown.shift) }
  }

  prove every at in 0..saves.size { is_in_a_copy(saves[at], saves) } by { hiding_ends(saves, at) }
  saves.filter(it => not is_hidden(it, saves)).sorted_by(it => it.saves)
}

// Whether a save can be removed, given that `saves` are on disk.
pub fn Saved.is_spent(self, saves: [Saved]) -> Bool {
  // Its work is in a save that isn't hidden, and so isn't spent itself.
  claim if result { is_hidden(self, saves) and is_in_a_copy(self, saves) }

  proof hidden_is_in_a_copy(self, saves)
  not @is_overwritable() and is_hidden(self, saves)
}

// An address leads to the copy that carried on from it. If there's none, it leads to the first.
pub fn at_address(copies: [Saved], address: Str) -> read Saved? {
  save = address.cut('_').1 else return copies.first()
  copies.first_where(it => it.saves.has(save)) else copies.first()
}

spec fn is_in_a_copy(saved: Saved, saves: [Saved]) -> Bool {
  any shown in saves {
    keeps_work(saved.shift, shown.shift) and not is_hidden(shown, saves)
  }
}

// A save is hidden only by one that's further on, so they can't all hide each other.
proof fn hiding_ends(saves: [Saved], at: Int) {
  require 0 <= at < saves.size
  claim is_in_a_copy(saves[at], saves)
  decreases saves.count(it => it.progress() > saves[at].progress())

  later = saves.find_where(other => other.hides(saves[at])) else return
  hiding_ends(saves, later)
  prove every shown in saves {
    if keeps_work(saves[later].shift, shown.shift) { keeps_work(saves[at].shift, shown.shift) }
  } by {
    kept_twice(saves[at].shift, saves[later].shift, shown.shift)
  }
}

proof fn hidden_is_in_a_copy(saved: Saved, saves: [Saved]) {
  claim if is_hidden(saved, saves) { is_in_a_copy(saved, saves) }

  later = saves.find_where(other => other.hides(saved)) else return
  hiding_ends(saves, later)
  prove every shown in saves {
    if keeps_work(saves[later].shift, shown.shift) { keeps_work(saved.shift, shown.shift) }
  } by {
    kept_twice(saved.shift, saves[later].shift, shown.shift)
  }
}

proof fn kept_twice(first: Shift, second: Shift, third: Shift) {
  claim if keeps_work(first, second) and keeps_work(second, third) { keeps_work(first, third) }
}
