import ./parcel { NewTray, Parcel }
import ./weighing { Count, Scale, Weighing, Weight }

pub const unlogged = NewTray {}

pub fn weighed(stones: Count, weight: Weight, scale: Scale = :hundredths) -> Weighing {
  Weighing { stones, weight, scale }
}

pub fn logged(stones: Count, weight: Weight) -> NewTray {
  NewTray { logged: weighed(stones, weight) }
}

// 0 is split into 1 and 2, which are logged. Then 1 goes into 3 and 4, and 2 into 5 and 6, which
// aren't.
pub fn two_branches() -> Parcel {
  var parcel = Parcel("Two branches", weighed(30, 30))
  parcel.sort([0], [logged(10, 10), logged(20, 20)])
  parcel.sort([1], [unlogged, unlogged])
  parcel.sort([2], [unlogged, unlogged])
  parcel
}
