// Compares two saves of one shift, so that copies.stet can tell whether one makes the other
// needless. This is a part of shift.stet because it reads the hidden figures.
part of shift

// A shift goes through these in order, and never goes back to one.
type Phase = with_sorter | handed_over | blind_count | record_shown | final

table phase(stage: Stage) -> Phase {
  :sorting or :weighing              => :with_sorter
  :handed_over                       => :handed_over
  :counting(:blind)                  => :blind_count
  :unsigned or :counting(:not_blind) => :record_shown
  :closed(_) or :signed(_)           => :final
}

// A save only gives way to one that's further on, so no step may make this smaller. The fields are
// compared in order. Readings have to come first, since a new one can end a seal's doubt. Nothing
// else ever shrinks, so the rest could be in any order, so long as every tab uses the same.
pub data Progress { readings: Int, doubted_seals: Int, phase: Int, changes: Int }
Progress is Ordered

pub fn Shift.progress(self) -> Progress {
  Progress {
    readings: @readings.size,
    doubted_seals: @doubted_seals.size,
    phase: Int(phase(@stage)),
    changes: @changes.size,
  }
}

pub fn Shift.has_work_of(self, other: Shift) -> Bool {
  claim result == keeps_work(other, self)

  if other.readings.size > @readings.size or @readings[..other.readings.size] != other.readings {
    return false
  }

  read_since = @readings[other.readings.size..].map(it => it.tray)
  if not other.doubted_seals.all(it => @doubted_seals.has(it) or read_since.has(it)) {
    return false
  }

  if other.hand_over is none { return true }
  @hand_over == other.hand_over
    and other.changes.size <= @changes.size
    and @changes[..other.changes.size] == other.changes
    and (other.supervisor is none or @supervisor == other.supervisor)
    and (other.stage is not :signed(_) or @stage == other.stage)
}

// Given that this has the other's work, returns whether the other could have gone on to become it.
pub fn Shift.has_log_and_verdict_of(self, other: Shift) -> Bool {
  if other.stage is :closed(_) | :signed(_) { return self == other }
  @sorters_log() == other.sorters_log()
    and @readings.count(it => is_too_late(other.stage, it.by))
      == other.readings.count(it => is_too_late(other.stage, it.by))
}

fn Shift.sorters_log(self) -> (List<Parcel>, List<Change>) {
  (@hand_over?.parcels else @parcels, @changes.filter(it => it.by == :sorter))
}

// At this stage, the time for that reader's readings has passed.
fn is_too_late(stage: Stage, reader: Reader) -> Bool {
  their_turn: Stage = if reader is :supervisor(sight) { :counting(sight) } else { :weighing }
  Int(phase(stage)) > Int(phase(their_turn))
}
