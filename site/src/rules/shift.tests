import ./helpers { floor_two, logged, next_reading, shift_after, weighed }
import ./weighing { Count, Weight }

// A1 should have 4 stones of 4 ct, and A2 should have 6 of 6 ct.
fn weighing_back() -> Shift {
  var shift =
    shift_after([:issue("P-1", weighed(10, 10)), :sort(0, [0], [logged(4, 4), logged(6, 6)])])
  shift.begin_weigh_back()
  shift
}

fn Shift.reading(self, tray: Int, stones: Count, weight: Weight) -> Reading {
  next_reading(self, TrayId { parcel: 0, tray }, weighed(stones, weight))
}

fn Shift.find(edit self, tray: Int, stones: Count, weight: Weight) {
  @record(@reading(tray, stones, weight))
}

test "a shift balances when every tray agrees, and its figures are hidden until then" {
  var shift = weighing_back()
  shift.find(2, 6, 6.01)
  expect shift.figures() is none
  shift.find(1, 4, 4)
  expect shift.stage == :closed(:balanced) and shift.figures() is not none
}

test "a recheck mends a miscount, and keeps it on record" {
  var shift = weighing_back()
  shift.find(1, 3, 4)
  expect shift.suspected.is_empty()
  shift.find(2, 6, 6)
  expect shift.round == 1 and shift.due.map(it => it.code()) == ["A1"] and shift.figures() is none
  shift.find(1, 4, 4)
  expect shift.stage == :closed(:balanced)
  expect shift.readings.map(it => it.weighing.stones) == [3, 6, 4]
}

test "a difference that a recheck confirms is referred" {
  var shift = weighing_back()
  shift.find(2, 6, 6)
  for _ in 0..2 { shift.find(1, 3, 3) }
  expect shift.stage == :handed_over and shift.cause() == :referred
}

test "two weights that differ get a third reading, though the counts are the same" {
  var shift = weighing_back()
  shift.find(2, 6, 6)
  shift.find(1, 4, 3.5)
  shift.find(1, 4, each(3.48, 3.52, 3.8))
  expect shift.round == 2 and shift.due.map(it => it.code()) == ["A1"]
  shift.find(1, 4, 4)
  expect shift.stage == :closed(:balanced)
}

test "two weights that differ only by rounding don't" {
  var shift = weighing_back()
  shift.find(2, 6, 6)
  shift.find(1, 4, 3.5)
  shift.find(1, 4, each(3.49, 3.51))
  expect shift.stage == :handed_over and shift.cause() == :referred
}

test "guessing ends after three readings" {
  var shift = weighing_back()
  shift.find(2, 6, 6)
  for guess in 1..=3 { shift.find(1, guess, 4) }
  expect shift.stage == :handed_over and shift.cause() == :referred
  expect shift.find(1, 4, 4) fails Refusal.out_of_date
}

test "a reading is refused twice over, from an earlier round, or without a new seal" {
  var shift = weighing_back()
  stale = Reading { ..shift.reading(1, 4, 4), seal: "X" }
  shift.find(1, 3, 4)
  expect shift.record(stale) fails Refusal.out_of_date
  expect shift.record(Reading { ..shift.reading(2, 6, 6), seal: "S0" }) fails Refusal.seal_used
  expect shift.record(Reading { ..shift.reading(2, 6, 6), seal: "" }) fails Refusal.no_seal
  shift.find(2, 6, 6)
  expect shift.record(stale) fails Refusal.out_of_date
}

test "the log reopens only before the first reading" {
  var shift = weighing_back()
  expect shift.log(:undo_sort(0), Moment.epoch()) fails Refusal.out_of_date
  shift.return_to_sorting()
  shift.begin_weigh_back()
  shift.find(1, 4, 4)
  expect shift.return_to_sorting() fails Refusal.out_of_date
}

test "only the last parcel can be withdrawn, and only before it's sorted" {
  var shift = weighing_back()
  shift.return_to_sorting()
  shift.log(:issue("P-2", weighed(1, 1)), Moment.epoch())
  shift.log(:issue("P-3", weighed(1, 1)), Moment.epoch())
  expect shift.log(:withdraw(1), Moment.epoch()) fails Refusal.out_of_date
  shift.log(:withdraw(2), Moment.epoch())
  shift.log(:withdraw(1), Moment.epoch())
  expect shift.log(:withdraw(0), Moment.epoch()) fails Refusal.out_of_date
}

test "an entry for a parcel or a tray that has gone is refused" {
  var shift = weighing_back()
  shift.return_to_sorting()
  entries: List<LogEntry> = [
    :sort(1, [0], [logged(1, 1)]),
    :figures(TrayId { parcel: 1, tray: 0 }, weighed(1, 1)),
    :figures(TrayId { parcel: 0, tray: 3 }, weighed(1, 1)),
    :blank(TrayId { parcel: 0, tray: 3 }),
    :undo_sort(1),
  ]
  for entry in entries {
    expect shift.log(entry, Moment.epoch()) fails Refusal.out_of_date
  }
}

test "a change is listed with its time, and is hidden during the weigh-back" {
  var shift = weighing_back()
  shift.return_to_sorting()
  (tray, at) = (TrayId { parcel: 0, tray: 1 }, Moment.epoch() + 5m)
  now = each(weighed(5, 4), weighed(4, 4.01), weighed(4, 4, scale: :thousandths))
  for _ in 0..2 { shift.log(:figures(tray, now), at) }
  expect shift.shown_changes()
    == some([Change { tray, reference: "P-1", was: weighed(4, 4), fate: :replaced(now), at }])
  shift.begin_weigh_back()
  expect shift.shown_changes() is none
}

test "an undo and a removal list each figure that goes with them, once" {
  var shift = weighing_back()
  shift.return_to_sorting()
  entries: List<LogEntry> = [:undo_sort(0), :undo_sort(0), :withdraw(0)]
  for entry in entries { shift.log(entry, Moment.epoch()) }
  expect shift.changes.map(it => "{it.tray.code()} {it.was.stones}") == ["A1 4", "A2 6", "A 10"]
  expect shift.changes.all(it => it.fate == :taken_out)
  expect json.decode<Shift>(json.encode(shift)) == shift
}

test "only a weigh-back can be stopped" {
  var shift = weighing_back()
  shift.return_to_sorting()
  expect shift.stop() fails Refusal.out_of_date
}

test "a shift reads back as it was saved" {
  var shift = weighing_back()
  shift.find(1, 3, 4)
  expect json.decode<Shift>(json.encode(shift)) == shift
}

const first_version: Str = embed "samples/first_version.json"

test "a recheck that the page's first version saved can be finished" {
  var shift = json.decode<Shift>(first_version)
  shift.find(1, 4, 4)
  expect shift.stage == :closed(:balanced)
  expect shift.readings.map(it => it.weighing.stones) == [6, 3, 4]
  expect shift.shown_changes()?.size == 0
}

test "a reading that it saved with a weight and no stones stays as it is" {
  shift = json.decode<Shift>(first_version.replace(`"stones":3`, `"stones":0`))
  expect shift.readings[1].weighing == weighed(0, 4)
}

test "a closed shift is saved with one word for its outcome, as it always was" {
  (word, outcome) = each<(Str, Outcome)>(
    ("balanced", :balanced),
    ("referred", :before_hand_overs(:referred)),
    ("stopped", :before_hand_overs(:stopped)),
  )
  stage = `"stage":{"closed":"` + word + `"}`
  saved = first_version.replace(`"stage":"weighing"`, stage)
  shift = json.decode<Shift>(saved)
  expect shift.stage == :closed(outcome) and json.encode(shift).contains(stage)
  expect json.try_decode<Shift>(saved.replace(word, "before_hand_overs")) is none
}

test "a save with a fourth reading, or a tray filled from a later one, isn't read" {
  again = `{"tray":{"parcel":0,"tray":2},"round":0,"seal":"X","at":"1970-01-01T00:00:00.000Z",`
    + `"weighing":{"stones":6,"weight":6.000,"scale":"hundredths"}},`
  thrice = first_version.replace(`"readings":[`, `"readings":[` + again.repeat(2))
  expect json.try_decode<Shift>(thrice) is not none

  (good, bad) =
    each((`"readings":[`, `"readings":[` + again.repeat(3)), (`"sources":[0]`, `"sources":[2]`))
  expect json.try_decode<Shift>(first_version.replace(good, bad)) is none
}

// The sample has a tray that's due, one that's suspected, two readings, two figures and two
// sources.
test "a save isn't read if any place in it names a tray or a parcel that it doesn't have" {
  marker = each(`"parcel":`, `"tray":`, `"sources":[`, `"log":[[`, `}],[`)
  missing = each("3", "9", "-1")
  stage = each(`"weighing",`, `{"closed":"stopped"},`)
  good = first_version.replace(`"stage":"weighing",`, `"stage":` + stage)
  expect json.try_decode<Shift>(good) is not none

  places = List
    .filled_by(good.size, at => Int(at))
    .filter(at => good.bytes[..at].ends_with(marker) and good[at].is_digit())
  expect not places.is_empty()
  for at in places {
    damaged = good[..at] + missing + good[at + 1..]
    expect json.try_decode<Shift>(damaged) is none
  }
}

// A2 was read a stone short, twice, and the supervisor has broken off without a reading.
fn unsigned() -> Shift {
  var shift = weighing_back()
  shift.find(1, 4, 4)
  for _ in 0..2 { shift.find(2, 5, 5) }
  shift.take_over(floor_two, [])
  shift.break_off(shift.round)
  shift
}

const a2 = TrayId { parcel: 0, tray: 2 }

test "a supervisor has no limit of readings, but none passes as blind or as the sorter's" {
  var shift = unsigned()
  for _ in 0..4 {
    shift.count_again([a2])
    reading = Reading { ..shift.reading(2, 6, 6), by: :supervisor(:not_blind) }
    expect shift.record(Reading { ..reading, by: :sorter }) fails Refusal.out_of_date
    expect shift.record(Reading { ..reading, by: :supervisor(:blind) }) fails Refusal.out_of_date
    shift.record(reading)
  }

  expect shift.readings.size == 7 and json.decode<Shift>(json.encode(shift)) == shift
}

test "a tray that's been blanked can't be given figures again, and nor can the sorter's log reopen" {
  var shift = unsigned()
  shift.correct(a2, none, "Never weighed", shift.started)
  expect shift.correct(a2, weighed(5, 5), "Was so", shift.started) fails Refusal.blank_tray
  expect shift.log(:figures(a2, weighed(5, 5)), shift.started) fails Refusal.out_of_date
  expect shift.return_to_sorting() fails Refusal.out_of_date
}

test "blanking a short tray doesn't hide its stone, which is still missing from the slip" {
  var shift = unsigned()
  shift.correct(a2, none, "Never weighed", shift.started)
  shift.sign("All is well", shift.started)
  expect shift.stage is :signed(Signature { settlement: :with_difference, .. })
  expect json.decode<Shift>(json.encode(shift)) == shift
}

test "a signed shift takes no more" {
  var shift = unsigned()
  shift.sign("Not found", shift.started)
  expect shift.count_again([a2]) fails Refusal.out_of_date
  expect shift.correct(a2, weighed(5, 5), "Miscounted", shift.started) fails Refusal.out_of_date
  expect shift.sign("Found", shift.started) fails Refusal.out_of_date
}

test "a save that has lost its supervisor or its hand-over isn't read" {
  saved = json.encode(unsigned())
  field = each(`"supervisor":`, `"hand_over":`)
  expect json.try_decode<Shift>(saved) is not none
  expect json.try_decode<Shift>(saved.replace(field, `"lost":`)) is none
}
