// A tab whose saves have failed holds work that other tabs haven't seen, and may not see theirs.
import test_tabs { BrowserTab, css, open_tab }
import ./cases { stone_short }
import ./steps {
  add_parcel, answer, correct, read_tray, recheck, sign, skip_to_record, sorted_shift, stop,
  storage_key, take_over, weighing_back,
}

with test_tabs

const must_compare = "supervisor must compare"

// Returns the address of each shift, or copy of one, that the first screen lists.
fn shift_addresses(tab: BrowserTab) -> List<Text> {
  tab.visit("/")
  List.filled_by(tab.count(css(".list li")), at => {
    link =
      tab.attribute(css(".list li:nth-child({at + 1}) div > a"), "href") else panic("it has a link")
    "/{link}"
  })
}

// Returns the seals on the record at an address, after cutting short whatever hides that.
fn seals_at(tab: BrowserTab, address: Str) -> List<Text> {
  tab.visit(address)
  if tab.is_visible("Stop for a supervisor") { stop(tab) }
  if tab.is_visible("Hand-over") { skip_to_record(tab) }
  tab.texts(css(".readings tbody td:nth-child(5)"))
}

fn seal_a2_while_full(tab: BrowserTab) {
  tab.set_storage_full(true)
  read_tray(tab, "A2", "37", "28.64", "S1")
  expect tab.has_text(css("main"), "This browser isn't saving your work.")
  tab.set_storage_full(false)
}

fn finish(tab: BrowserTab) {
  read_tray(tab, "A3", "20", "20.00", "S2")
  read_tray(tab, "A4", "26", "21.19", "S3")
}

// The first tab's copy balances, and the second's is still open, with a tray that's a stone short.
fn two_copies() -> (BrowserTab, BrowserTab) {
  first = weighing_back()
  second = open_tab(first.address())
  seal_a2_while_full(first)
  read_tray(second, "A2", "36", "28.00", "T1")
  read_tray(second, "A3", "20", "20.00", "T2")
  finish(first)
  (first, second)
}

test "readings that two tabs took for one shift are both kept, and neither is handed in" {
  (first, second) = two_copies()
  for tab in [first, second] {
    expect tab.has_text(css("main"), must_compare)
    tab.reload()
  }

  expect seals_at(first, first.address()) == ["S1", "S2", "S3"]
  expect seals_at(second, second.address()) == ["T1", "T2"]
  for tab in [first, second] {
    expect tab.has_text(css("main"), must_compare) and not tab.has_text(css("main"), "Hand in")
  }
}

test "each copy leads to the other, and neither looks balanced or can be discarded" {
  (tab, _) = two_copies()
  expect tab.texts(css(".verdict:not(.balanced) h2")) == ["Call a supervisor"]
  tab.click(css(".copies a"))
  expect tab.is_visible("2 of 3 sealed")
  tab.click(css(".copies a"))
  expect tab.is_visible("Shift record")
  tab.click("All shifts")
  expect tab.texts(css(".list .badge")) == ["Copy to compare", "Copy to compare"]
  expect not tab.is_visible("Discard")
}

test "each copy's printout says that there's another, and which one it is" {
  set_time_limit(120s)
  (first, second) = two_copies()
  _ = seals_at(second, second.address())
  for tab in [first, second] {
    tab.set_printing(true)
    expect tab.has_text(css("main"), must_compare)
  }

  expect [first, second].flat_map(tab => tab.texts(css(".copies span"))).sorted()
    == ["This is copy 1 of 2.", "This is copy 2 of 2."]
}

test "a copy that can't be read still keeps the other from being handed in" {
  (first, second) = two_copies()
  first.store_file(storage_key(second.address()), "damaged".bytes)
  expect first.has_text(css("main"), must_compare) and not first.has_text(css("main"), "Hand in")
  first.click("Open copy 2")
  expect first.has_text(css("main"), "is saved in this browser, but couldn't be read")
}

test "a lone tab whose saves fail and recover ends with one ordinary record" {
  tab = weighing_back()
  seal_a2_while_full(tab)
  finish(tab)
  tab.reload()
  expect tab.is_visible("Every stone is accounted for") and tab.has_text(css("main"), "Hand in")
  expect not tab.has_text(css("main"), "copy") and not tab.has_text(css("main"), must_compare)
  expect shift_addresses(tab).map(address => seals_at(tab, address)) == [["S1", "S2", "S3"]]
}

test "an earlier save doesn't stay in storage, and its address still leads to the shift" {
  tab = weighing_back()
  earlier = tab.address()
  expect tab.stored_file(storage_key(earlier)) is not none
  read_tray(tab, "A2", "37", "28.64", "S1")
  expect tab.stored_file(storage_key(earlier)) is none
  expect open_tab(earlier).is_visible("1 of 3 sealed")
}

test "a save that fails leaves the one before it" {
  tab = weighing_back()
  read_tray(tab, "A2", "37", "28.64", "S1")
  tab.set_storage_full(true)
  finish(tab)
  tab.reload()
  expect tab.is_visible("1 of 3 sealed")
}

test "two tabs that take turns, or that only repeat each other, make one record" {
  first = sorted_shift()
  second = open_tab(first.address())
  first.set_storage_full(true)
  first.click("Begin weigh-back")
  first.set_storage_full(false)
  second.click("Begin weigh-back")
  read_tray(second, "A2", "37", "28.64", "S1")
  read_tray(first, "A3", "20", "20.00", "S2")
  read_tray(second, "A4", "26", "21.19", "S3")
  for tab in [first, second] { expect tab.has_text(css("main"), "Hand in") }
  expect shift_addresses(first).map(address => seals_at(first, address)) == [["S1", "S2", "S3"]]
}

test "figures that two tabs logged apart are both kept too" {
  first = sorted_shift()
  second = open_tab(first.address())
  first.set_storage_full(true)
  add_parcel(first, "ORA-2", "5", "5")
  first.set_storage_full(false)
  add_parcel(second, "LET-3", "7", "7")
  first.click("Begin weigh-back")
  for tab in [first, second] { expect tab.has_text(css("main"), must_compare) }
  expect shift_addresses(first).size == 2
  expect first.texts(css(".list small")).sorted() == ["JWA-1, LET-3", "JWA-1, ORA-2"]
  first.click(css(".list li:first-child button"))
  first.click("Discard it")
  expect shift_addresses(first).is_empty()
}

test "a supervisor's readings from two tabs are both kept, and a signed copy isn't handed in" {
  first = stone_short()
  take_over(first)
  second = open_tab(first.address())
  first.set_storage_full(true)
  read_tray(first, "A2", "6", "6.00", "T1")
  first.set_storage_full(false)
  read_tray(second, "A2", "5", "5.20", "U1")
  sign(first, "")
  for tab in [first, second] {
    tab.reload()
    expect tab.has_text(css("main"), must_compare) and not tab.has_text(css("main"), "Hand in")
  }

  expect first.texts(css(".verdict:not(.balanced) h2")) == ["Cleared"]
  expect seals_at(first, first.address()) == ["S1", "S2", "S3", "S4", "T1"]
  expect seals_at(second, second.address()) == ["S1", "S2", "S3", "S4", "U1"]
}

test "a correction isn't lost to a signature that another tab made without it" {
  first = stone_short()
  skip_to_record(first)
  second = open_tab(first.address())
  first.set_storage_full(true)
  sign(first, "Not found")
  first.set_storage_full(false)
  correct(second, "A2", "5", "5.20", "Miscounted")
  for button in ["All shifts", "The stray stone"] { first.click(button) }
  for _ in 0..2 { first.back() }
  for tab in [first, second] {
    tab.reload()
    expect tab.has_text(css("main"), must_compare)
  }

  expect first.is_visible("Note: Not found") and second.has_text(css(".changes"), "Miscounted")
}

// A1 is to be rechecked, and the seals so far are S0 and S1.
const first_version: Str = embed "../rules/samples/first_version.json"

fn save_as_first_version(tab: BrowserTab, shift: Str) {
  tab.store_file("shifts/one", (`{"id":"one","shift":` + shift + `}`).bytes)
}

test "a shift that the page's first version saved ends as one ordinary record" {
  tab = open_tab("/")
  save_as_first_version(tab, first_version)
  tab.visit("/?shift=one")
  recheck(tab, [("A1", "4", "4")], first_seal: 2)
  expect tab.has_text(css("main"), "Hand in")
  expect shift_addresses(tab).map(address => seals_at(tab, address)) == [["S0", "S1", "S2"]]
}

test "a reading from a tab that still runs that version isn't erased either" {
  tab = open_tab("/")
  save_as_first_version(tab, first_version)
  tab.visit("/?shift=one")
  tab.click("Begin the recheck")
  tab.set_storage_full(true)
  read_tray(tab, "A1", "4", "4", "S2")
  tab.set_storage_full(false)

  reading = `{"tray":{"parcel":0,"tray":1},"round":1,"seal":"T1","at":"1970-01-01T00:00:00.000Z",`
    + `"weighing":{"stones":2,"weight":4.000,"scale":"hundredths"}}`
  save_as_first_version(tab, first_version.replace(`],"round":1`, ",{reading}" + `],"round":2`))
  for button in ["All shifts", "The stray stone"] { tab.click(button) }
  expect shift_addresses(tab)[1..].map(address => seals_at(tab, address))
    == [["S0", "S1", "T1"], ["S0", "S1", "S2"]]
}

type Act = seal | stop | reopen_log | discard | start_another | reload
data Move { is_first_tab: Bool, act: Act, is_full: Bool = false }
type Moves = List<Move> where it.size <= 8

fn click_if_offered(tab: BrowserTab, buttons: [Str]) {
  for button in buttons {
    if tab.count(css("button", text: button)) == 1 { tab.click(button) }
  }
}

// Returns whether the seal went on a tray. A tab that leaves the shift comes back without a reload.
fn act_out(tab: BrowserTab, act: Act, seal: Str) -> Bool {
  match act {
    :seal => {
      click_if_offered(tab, ["Begin weigh-back", "Begin the recheck"])
      if not tab.is_visible(css("#answer")) { return false }
      for typed in ["0", "20", "20", seal] { answer(tab, typed) }
    }
    :stop => click_if_offered(tab, ["Stop for a supervisor", "Stop"])
    :reopen_log => click_if_offered(tab, ["Back to the log"])
    :discard => {
      tab.click("All shifts")
      click_if_offered(tab, ["Discard", "Discard it"])
      tab.back()
    }
    :start_another => {
      for button in ["All shifts", "The stray stone"] { tab.click(button) }
      for _ in 0..2 { tab.back() }
    }
    :reload => tab.reload()
  }

  act == :seal
}

fn expect_saved_readings_to_last(moves: [Move]) {
  first = weighing_back()
  second = open_tab(first.address())
  var saved = List<Text>()
  for at, move in moves {
    tab = if move.is_first_tab { first } else { second }
    tab.set_storage_full(move.is_full)
    if act_out(tab, move.act, "S{at}") and not move.is_full { saved.push("S{at}") }
  }

  first.set_storage_full(false)
  reader = open_tab("/")
  var on_record = List<Text>()
  for address in shift_addresses(reader) {
    seals = seals_at(reader, address)
    if reader.has_text(css("hgroup"), "Naledi") and not saved.all(seal => seals.has(seal)) {
      expect reader.has_text(css("main"), must_compare)
    }

    on_record.append(seals)
  }

  expect saved.filter(seal => not on_record.has(seal)) == []
}

test "a saved reading outlasts whatever another tab failed to save, and whatever that does next" {
  set_time_limit(120s)
  expect_saved_readings_to_last([
    Move { is_first_tab: true, act: each(Act.seal, :stop, :reopen_log, :discard), is_full: true },
    Move { is_first_tab: false, act: :seal },
    Move { is_first_tab: true, act: each(Act.seal, :stop, :discard, :start_another) },
  ])
}

test "and it outlasts any moves that two tabs make" (moves: Moves) {
  set_time_limit(120s)
  expect_saved_readings_to_last(moves)
}
