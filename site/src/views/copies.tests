// A tab whose saves have failed holds work that other tabs haven't seen, and may not see theirs.
import test_tabs { BrowserTab, css, open_tab }
import ./steps { answer, read_tray, weighing_back }

with test_tabs

const must_compare = "supervisor must compare"

// Returns the address of each shift, or copy of one, that the first screen lists.
fn listed(tab: BrowserTab) -> List<Text> {
  tab.visit("/")
  List.filled_by(tab.count(css(".list li")), at => {
    link = tab.attribute(css(".list li:nth-child({at + 1}) a"), "href") else panic("it has a link")
    "/{link}"
  })
}

// Returns the seals on the record at an address, after stopping its weigh-back if that's open.
fn seals_at(tab: BrowserTab, address: Str) -> List<Text> {
  tab.visit(address)
  if tab.is_visible("Stop for a supervisor") {
    for button in ["Stop for a supervisor", "Stop"] { tab.click(button) }
  }

  tab.texts(css(".readings tbody td:nth-child(5)"))
}

fn seal_a2_while_full(tab: BrowserTab) {
  tab.set_storage_full(true)
  read_tray(tab, "A2", "37", "28.64", "S1")
  expect tab.has_text(css("main"), "This browser isn't saving your work.")
  tab.set_storage_full(false)
}

fn finish(tab: BrowserTab) {
  read_tray(tab, "A3", "20", "20.00", "S2")
  read_tray(tab, "A4", "26", "21.19", "S3")
}

test "readings that two tabs took for one shift are both kept, and neither is handed in" {
  first = weighing_back()
  second = open_tab(first.address())
  seal_a2_while_full(first)
  read_tray(second, "A2", "36", "28.00", "T1")
  read_tray(second, "A3", "20", "20.00", "T2")
  finish(first)
  for tab in [first, second] { tab.reload() }

  expect seals_at(first, first.address()) == ["S1", "S2", "S3"]
  expect seals_at(second, second.address()) == ["T1", "T2"]
  for tab in [first, second] {
    expect tab.has_text(css("main"), must_compare) and not tab.has_text(css("main"), "Hand in")
  }
}

test "a lone tab whose saves fail and recover ends with one ordinary record" {
  tab = weighing_back()
  seal_a2_while_full(tab)
  finish(tab)
  tab.reload()
  expect tab.is_visible("Every stone is accounted for") and tab.has_text(css("main"), "Hand in")
  expect not tab.has_text(css("main"), "copy") and not tab.has_text(css("main"), must_compare)
  expect listed(tab).map(address => seals_at(tab, address)) == [["S1", "S2", "S3"]]
}

type Act = seal | stop | reopen_log | discard | start_another | reload
data Move { is_first_tab: Bool, act: Act, is_full: Bool = false }
type Moves = List<Move> where it.size <= 8

fn click_if_offered(tab: BrowserTab, buttons: [Str]) {
  for button in buttons {
    if tab.count(css("button", text: button)) == 1 { tab.click(button) }
  }
}

// Returns whether the seal went on a tray. A tab that leaves the shift comes back without a reload.
fn act_out(tab: BrowserTab, act: Act, seal: Str) -> Bool {
  match act {
    :seal => {
      click_if_offered(tab, ["Begin weigh-back", "Begin the recheck"])
      if not tab.is_visible(css("#answer")) { return false }
      for typed in ["0", "20", "20", seal] { answer(tab, typed) }
    }
    :stop => click_if_offered(tab, ["Stop for a supervisor", "Stop"])
    :reopen_log => click_if_offered(tab, ["Back to the log"])
    :discard => {
      tab.click("All shifts")
      click_if_offered(tab, ["Discard", "Discard it"])
      tab.back()
    }
    :start_another => {
      for button in ["All shifts", "The stray stone"] { tab.click(button) }
      for _ in 0..2 { tab.back() }
    }
    :reload => tab.reload()
  }

  act == :seal
}

fn expect_saved_readings_to_last(moves: [Move]) {
  first = weighing_back()
  second = open_tab(first.address())
  var saved = List<Text>()
  for at, move in moves {
    tab = if move.is_first_tab { first } else { second }
    tab.set_storage_full(move.is_full)
    if act_out(tab, move.act, "S{at}") and not move.is_full { saved.push("S{at}") }
  }

  first.set_storage_full(false)
  reader = open_tab("/")
  var on_record = List<Text>()
  for address in listed(reader) {
    seals = seals_at(reader, address)
    if reader.has_text(css("hgroup"), "Naledi") and not saved.all(seal => seals.has(seal)) {
      expect reader.has_text(css("main"), must_compare)
    }

    on_record.append(seals)
  }

  expect saved.filter(seal => not on_record.has(seal)) == []
}

test "a saved reading outlasts whatever another tab failed to save, and whatever that does next" {
  set_time_limit(120s)
  expect_saved_readings_to_last([
    Move { is_first_tab: true, act: each(Act.seal, :stop, :reopen_log, :discard), is_full: true },
    Move { is_first_tab: false, act: :seal },
    Move { is_first_tab: true, act: each(Act.seal, :stop, :discard, :start_another) },
  ])
}

test "and it outlasts any moves that two tabs make" (moves: Moves) {
  set_time_limit(120s)
  expect_saved_readings_to_last(moves)
}
