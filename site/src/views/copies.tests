// A tab whose saves have failed holds work that other tabs haven't seen, and may not see theirs.
import test_tabs { BrowserTab, css, open_tab }
import ./steps { read_tray, weighing_back }

with test_tabs

const must_compare = "supervisor must compare"

// Returns the address of each shift, or copy of one, that the first screen lists.
fn listed(tab: BrowserTab) -> List<Text> {
  tab.visit("/")
  List.filled_by(tab.count(css(".list li")), at => {
    link = tab.attribute(css(".list li:nth-child({at + 1}) a"), "href") else panic("it has a link")
    "/{link}"
  })
}

// Returns the seals on the record at an address, after stopping its weigh-back if that's open.
fn seals_at(tab: BrowserTab, address: Str) -> List<Text> {
  tab.visit(address)
  if tab.is_visible("Stop for a supervisor") {
    for button in ["Stop for a supervisor", "Stop"] { tab.click(button) }
  }

  tab.texts(css(".readings tbody tr")).map(row => row.words().list()[4])
}

fn seal_a2_while_full(tab: BrowserTab) {
  tab.set_storage_full(true)
  read_tray(tab, "A2", "37", "28.64", "S1")
  expect tab.has_text(css("main"), "This browser isn't saving your work.")
  tab.set_storage_full(false)
}

fn finish(tab: BrowserTab) {
  read_tray(tab, "A3", "20", "20.00", "S2")
  read_tray(tab, "A4", "26", "21.19", "S3")
}

test "readings that two tabs took for one shift are both kept, and neither is handed in" {
  first = weighing_back()
  second = open_tab(first.address())
  seal_a2_while_full(first)
  read_tray(second, "A2", "36", "28.00", "T1")
  read_tray(second, "A3", "20", "20.00", "T2")
  finish(first)
  for tab in [first, second] { tab.reload() }

  expect seals_at(first, first.address()) == ["S1", "S2", "S3"]
  expect seals_at(second, second.address()) == ["T1", "T2"]
  for tab in [first, second] {
    expect tab.has_text(css("main"), must_compare) and not tab.has_text(css("main"), "Hand in")
  }
}

test "a lone tab whose saves fail and recover ends with one ordinary record" {
  tab = weighing_back()
  seal_a2_while_full(tab)
  finish(tab)
  tab.reload()
  expect tab.is_visible("Every stone is accounted for") and tab.has_text(css("main"), "Hand in")
  expect not tab.has_text(css("main"), "copy") and not tab.has_text(css("main"), must_compare)
  expect listed(tab).map(address => seals_at(tab, address)) == [["S1", "S2", "S3"]]
}
