// A form names its trays by their codes, and an undo gives those codes to other trays. So whatever
// one tab has open, and whatever another does meanwhile, it mustn't act on trays that it never
// showed.
import test_tabs { BrowserTab, css }
import ../rules/helpers { logged, shift_after, blank, weighed }
import ../rules/readings { TrayId }
import ../rules/shift { LogEntry, Shift }
import ./steps { answer, as_save, open_saved, store_save }

with test_tabs

// B is split into B1 and B2.
const at_first: List<LogEntry> = [
  :issue("JWA-1", weighed(5, 5)),
  :issue("ORA-2", weighed(10, 10)),
  :sort(1, [0], [logged(4, 4), logged(6, 6)]),
]

// A tab in the background may see only the last of another's changes, so they come as one save.
fn save_elsewhere(tab: BrowserTab, shift: Shift) { _ = store_save(tab, as_save(shift)) }

fn cells(tab: BrowserTab) -> List<Text> { tab.texts(css("tbody td")) }

// Each has the buttons that open it, and the one that saves it.
const forms: List<(List<Text>, Text)> = [
  (["Edit figures for B1"], "Save"),
  (["Split or regroup B", "Tip out B1"], "Log it"),
  (["Undo last split of B"], "Take it out"),
]

const changes_to_b: List<List<LogEntry>> = [
  [:undo_sort(1), :sort(1, [0], [logged(7, 7), logged(3, 3)])],
  [:undo_sort(1), :sort(1, [0], [blank, blank, blank])],
  [:undo_sort(1), :withdraw(1), :issue("LET-3", weighed(9, 9)), :sort(1, [0], [logged(9, 9)])],
  [:sort(1, [2], [blank, blank])],
  [:figures(TrayId { parcel: 1, tray: 1 }, weighed(5, 4))],
]

test "no form changes a parcel that another tab has changed since it was opened" {
  set_time_limit(120s)
  (opening, saving) = forms[each(0..forms.size)]
  tab = open_saved(as_save(shift_after(at_first)))
  for button in opening { tab.click(button) }
  save_elsewhere(tab, shift_after(at_first + changes_to_b[each(0..changes_to_b.size)]))
  before = cells(tab)
  tab.click(saving)
  expect cells(tab) == before
  expect tab.has_text(css("body"), "The shift has moved on")
}

test "nor is a parcel removed in place of another that had its letter and reference" {
  tab = open_saved(as_save(shift_after(at_first[..2])))
  tab.click("Remove parcel")
  save_elsewhere(tab, shift_after(at_first[..1] + [:issue("ORA-2", weighed(11, 10))]))
  tab.click("Take it out")
  expect tab.texts(css("tbody .code")) == ["A", "B"]
}

test "a change to another parcel holds up no form" {
  (opening, saving) = forms[each(0..forms.size)]
  tab = open_saved(as_save(shift_after(at_first)))
  for button in opening { tab.click(button) }
  if saving == "Save" { tab.type("Stones", "3") }
  save_elsewhere(tab, shift_after(at_first + [:sort(0, [0], [blank])]))
  before = cells(tab)
  tab.click(saving)
  expect cells(tab) != before
}

test "a half-read tray isn't carried over to another that has taken its code" {
  var seen = shift_after([:issue("JWA-1", weighed(5, 5))])
  var since = shift_after([:issue("ORA-2", weighed(10, 10))])
  seen.begin_weigh_back()
  since.begin_weigh_back()
  tab = open_saved(as_save(seen))
  for typed in ["0", "5", "5"] { answer(tab, typed) }
  save_elsewhere(tab, since)
  expect tab.texts(css("form label")) == ["The empty scale shows"]
}
