// What the sorter, or a supervisor, finds in each tray at the end of the shift.
import ./audit_spec
import ./balance { Balance }
import ./weighing { Weighing }

// Two readings that differ need a third to decide between them. Any more would let a sorter find
// the expected figures by trying.
pub const most_readings = 3

pub data TrayId { parcel: Int, tray: Int }

// A supervisor's count is blind until the record has been shown.
pub type Sight = blind | not_blind
pub type Reader = sorter | supervisor(Sight)

// Round 0 is the first weigh-back, and each later round is a recheck or a supervisor's count.
pub data Reading {
  tray: TrayId,
  round: Int,
  weighing: Weighing,
  seal: Text,
  at: Moment,
  by: Reader = :sorter,
}

// A reading without its figures, which can be shown to someone who mustn't see those.
pub data Sealing { tray: TrayId, round: Int, seal: Text }

pub fn Reading.occasion(self) -> Text {
  match @by {
    :sorter if @round == 0 => "First"
    :sorter => "Recheck {@round}"
    :supervisor(:blind) => "Blind count"
    :supervisor(:not_blind) => "Recount (not blind)"
  }
}

// Parcels are lettered A to Z, and then AA, AB and so on.
pub fn parcel_letter(parcel: Int) -> Text {
  last = "{Char(u8(65 + parcel % 26))}"
  if parcel < 26 { last } else { parcel_letter(parcel / 26 - 1) + last }
}

// Parcel A is sorted into the trays A1, A2 and so on.
pub fn TrayId.code(self) -> Text {
  if @tray == 0 { parcel_letter(@parcel) } else { "{parcel_letter(@parcel)}{@tray}" }
}

pub fn codes(parcel: Int, trays: [Int]) -> Text {
  trays.map(tray => TrayId { parcel, tray }.code()).join(" + ")
}

pub fn of_tray(readings: [Reading], tray: TrayId) -> List<Reading> {
  readings.filter(reading => reading.tray == tray)
}

pub fn by_sorter(readings: [Reading]) -> List<Reading> { readings.filter(it => it.by == :sorter) }

// Returns the weighing that's compared with the log. Earlier ones are only kept on record.
pub fn latest(readings: [Reading], tray: TrayId) -> Weighing? {
  claim (result is none) == (every reading in readings { reading.tray != tray })
  claim every at, reading in readings {
    if reading.tray == tray
        and every later in at + 1..readings.size { readings[later].tray != tray } {
      result == reading.weighing
    }
  }

  readings.last_where(reading => reading.tray == tray)?.weighing
}

pub fn last_seal(sealings: [Sealing], tray: TrayId) -> Text? {
  sealings.last_where(sealing => sealing.tray == tray)?.seal
}

// Another reading of this tray would tell us nothing new.
pub fn is_read_enough(readings: [Reading], tray: TrayId) -> Bool {
  claim result == not audit_spec.may_be_read_again(readings, tray)

  taken = of_tray(readings, tray)
  [first, second] = taken else return taken.size >= most_readings
  Balance { went_in: [first.weighing], came_out: [second.weighing] }.agrees()
}
