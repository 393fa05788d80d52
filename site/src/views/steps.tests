// What a sorter or a supervisor does on the page, for the other tests to use.
import json
import test_tabs { BrowserTab, css, open_tab, role }
import ../rules/copies { Saved }
import ../rules/shift { Shift }

pub fn start_shift(
  scale: Str = "0.01 ct",
  sorter: Str = "Naledi",
  browser: Str = "tab",
) -> BrowserTab {
  tab = open_tab("/", browser: browser)
  tab.type("Sorter", sorter)
  tab.type("Your bench scale reads to", scale)
  tab.click("Start the shift")
  tab
}

pub fn add_parcel(tab: BrowserTab, reference: Str, stones: Str, carats: Str) {
  tab.click("Add a parcel")
  tab.type("Reference", reference)
  tab.type("Stones", stones)
  tab.type("Carats", carats)
  tab.click("Add parcel")
}

pub fn issued(stones: Str, carats: Str, scale: Str = "0.01 ct") -> BrowserTab {
  tab = start_shift(scale: scale)
  add_parcel(tab, "JWA-1", stones, carats)
  tab
}

pub fn edit_figures(tab: BrowserTab, code: Str, stones: Str, carats: Str) {
  tab.click("Edit figures for {code}")
  tab.type("Stones", stones)
  tab.type("Carats", carats)
  tab.click("Save")
}

// Returns the rows of the tables in `within`, with a bar between the cells that aren't empty.
pub fn rows(tab: BrowserTab, within: Str) -> List<Text> {
  cells = tab.texts(css("{within} tbody td"))
  if cells.is_empty() { return [] }
  columns = cells.size / tab.texts(css("{within} tbody tr")).size
  cells.chunks(columns).list().map(row => row.filter(cell => not cell.is_blank()).join(" | "))
}

// Returns the record's headline, and then its differences.
pub fn verdict(tab: BrowserTab) -> List<Text> { tab.texts(css(".verdict h2, .verdict li")) }

// Each of the filled trays has its code, its stones and its carats.
pub fn sort(tab: BrowserTab, parcel: Str, sources: [Str], filled: [(Str, Str, Str)]) {
  tab.click("Split or regroup {parcel}")
  for source in sources {
    if not tab.is_checked("Tip out {source}") { tab.click("Tip out {source}") }
  }

  if filled.size == 1 { tab.click("Remove {filled[0].0}") }
  for at, (code, stones, carats) in filled {
    if at >= 2 { tab.click("Another tray") }
    tab.type("Stones in {code}", stones)
    tab.type("Carats in {code}", carats)
  }

  tab.click("Log it")
}

// A2 should have 37 stones of 28.64 ct. A3 and A4 aren't logged, and share 46 of 41.19 ct.
pub fn sorted_shift() -> BrowserTab {
  tab = issued("83", "69.83")
  sort(tab, "A", ["A"], [("A1", "46", "41.19"), ("A2", "37", "28.64")])
  sort(tab, "A", ["A1"], [("A3", "", ""), ("A4", "", "")])
  tab
}

pub fn weighing_back() -> BrowserTab {
  tab = sorted_shift()
  tab.click("Begin weigh-back")
  tab
}

pub fn answer(tab: BrowserTab, typed: Str) {
  tab.type(css("#answer"), typed)
  tab.press("enter")
}

pub fn read_tray(tab: BrowserTab, code: Str, stones: Str, carats: Str, seal: Str) {
  expect tab.texts(css("form h2 .code")) == [code]
  for typed in ["0", carats, stones, seal] { answer(tab, typed) }
}

// Each tray has its code, its stones and its carats. With "S", the seals go S1, S2 and so on.
pub fn read_trays(
  tab: BrowserTab,
  trays: [(Str, Str, Str)],
  letter: Str = "S",
  first_seal: Int = 1,
) {
  for at, (code, stones, carats) in trays {
    read_tray(tab, code, stones, carats, "{letter}{first_seal + at}")
  }
}

pub fn recheck(tab: BrowserTab, trays: [(Str, Str, Str)], first_seal: Int) {
  tab.click("Begin the recheck")
  read_trays(tab, trays, first_seal: first_seal)
}

pub fn read_twice(tab: BrowserTab, trays: [(Str, Str, Str)]) {
  read_trays(tab, trays)
  recheck(tab, trays, first_seal: trays.size + 1)
}

// A save is stored under the name that its address gives.
pub fn storage_key(address: Str) -> Text { address.replace("/?shift=", "shifts/") }

pub fn as_save(shift: Shift) -> Text { json.encode(Saved { id: "one", shift, drill: none }) }

// Stores a save of the shift "one" as another tab would, and returns its address.
pub fn store_save(tab: BrowserTab, save: Str) -> Text {
  address = "/?shift={json.try_decode<Saved>(save)?.address() else "one"}"
  tab.store_file(storage_key(address), save.bytes)
  address
}

pub fn open_saved(save: Str, window: (Int, Int)? = none) -> BrowserTab {
  tab = open_tab("/")
  if window is some((width, height)) { tab.resize(width, height) }
  tab.visit(store_save(tab, save))
  tab
}

// Returns the download's lines, with each time cut to its hour and minute.
pub fn downloaded(tab: BrowserTab) -> List<Text> {
  tab.click("Download CSV")
  file = tab.downloads().last() else panic("there's a download")
  file.text().lines().map(line => {
    (before, some(time)) = line.cut_text("2027-03-01T") else return "{line}"
    "{before}{time.first_bytes(5)}{time.cut('Z').1 else panic("a time is in UTC")}"
  })
}

pub fn stop(tab: BrowserTab) {
  for button in ["Stop for a supervisor", "Stop"] { tab.click(button) }
}

pub fn take_over(tab: BrowserTab) {
  tab.type("Supervisor's name", "Floor Two")
  tab.click(css(".hand-over .primary"))
}

// The seals go T1, T2 and so on.
pub fn count_blind(tab: BrowserTab, trays: [(Str, Str, Str)]) {
  take_over(tab)
  read_trays(tab, trays, letter: "T")
}

// The sorter reads the trays twice, and the supervisor's blind count gives the same.
pub fn read_thrice(tab: BrowserTab, trays: [(Str, Str, Str)]) {
  read_twice(tab, trays)
  count_blind(tab, trays)
}

pub fn break_off(tab: BrowserTab) {
  for button in ["Break off the count", "Break off"] { tab.click(button) }
}

// Goes from a hand-over to the record, without adding a reading. If the first tray to count has a
// seal, that leaves it in doubt, so a test of the record's differences should `count_blind`.
pub fn skip_to_record(tab: BrowserTab) {
  take_over(tab)
  if tab.is_visible("Break off the count") { break_off(tab) }
}

pub fn pick_tray(tab: BrowserTab, code: Str) {
  tab.type(css("#trays"), code)
  tab.click(role(:option, code))
}

pub fn sign(tab: BrowserTab, note: Str) {
  tab.click("Sign")
  tab.type(css("textarea"), note)
  tab.click("Sign the record")
}

pub fn count_again(tab: BrowserTab, codes: [Str]) {
  tab.click("Count trays again")
  for code in codes { pick_tray(tab, code) }
  tab.click("Begin the count")
}

pub fn correct(tab: BrowserTab, tray: Str, stones: Str, carats: Str, reason: Str) {
  tab.click("Correct a figure")
  tab.type("Logged tray", tray)
  tab.type("Stones", stones)
  tab.type("Carats", carats)
  tab.type("Reason", reason)
  tab.click("Save")
}
