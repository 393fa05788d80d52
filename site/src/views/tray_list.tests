import test_tabs { BrowserTab, css, open_tab }
import ./cases { issued, usual_shift }
import ./steps { add_parcel, answer, pick_tray, read_tray, sort, start_shift, stop, take_over }

with test_tabs

// Returns each row of some tables, with a bar between the cells that aren't empty.
fn lines(tab: BrowserTab, within: Str, columns: Size) -> List<Text> {
  tab.texts(css("{within} tbody td"))
    .chunks(columns)
    .list()
    .map(row => row.filter(cell => not cell.is_blank()).join(" | "))
}

fn trays(tab: BrowserTab) -> List<Text> { lines(tab, ".trays", 6) }

fn totals(tab: BrowserTab) -> List<Text> { lines(tab, ".totals", 5) }

fn status(tab: BrowserTab) -> Text { tab.texts(css(".standing .badge")).join(", ") }

// Each tray has its color, size, stones and carats.
fn split_by_grade(tab: BrowserTab, filled: [(Str, Str, Str, Str)]) {
  tab.click("Split or regroup A")
  for at, (color, size, stones, carats) in filled {
    if at >= 2 { tab.click("Another tray") }
    tab.type("Color of A{at + 1}", color)
    tab.type("Size of A{at + 1}", size)
    tab.type("Stones in A{at + 1}", stones)
    tab.type("Carats in A{at + 1}", carats)
  }

  tab.click("Log it")
}

test "a balanced shift's list has its readings, seals and totals, wherever it's opened from" {
  tab = issued("30", "20.00")
  split_by_grade(tab, [("White", "+11", "", ""), ("Cape", "+11", "", ""), ("White", "+11", "", "")])
  tab.click("Begin weigh-back")
  read_tray(tab, "A1", "10", "8.00", "S1")
  read_tray(tab, "A2", "12", "7.00", "S2")
  read_tray(tab, "A3", "8", "5.00", "S3")
  expect tab.has_text(css("main"), "Hand in")

  (way_back, origin) =
    each(("Back to the shift", "Shift record"), ("Back to all shifts", "Shifts in this browser"))
  if origin != "Shift record" { tab.click("All shifts") }
  tab.click("Tray list")
  tab.reload()
  expect tab.has_text(css("hgroup"), "Bench One · Mar 1, 2027") and status(tab) == "Balanced"
  expect tab.texts(css("h1, h2")) == ["Tray list", "Parcel A · JWA-1"]
  expect trays(tab) == [
    "A1 | White +11 | 10 | 8.00 | S1",
    "A2 | Cape +11 | 12 | 7.00 | S2",
    "A3 | White +11 | 8 | 5.00 | S3",
  ]
  expect totals(tab)
    == ["White +11 | 2 | 18 | 13.00", "Cape +11 | 1 | 12 | 7.00", "Whole parcel | 3 | 30 | 20.00"]
  expect not tab.screen().lower_ascii().contains("hand in")
  tab.click(way_back)
  expect tab.is_visible(origin)
}

test "while sorting it has the logged figures, and dashes for the rest" {
  tab = issued("30", "20.00")
  split_by_grade(tab, [
    ("White", "3 gr", "10", "8.00"), ("White", "3GR", "12", "7.00"), ("Cape", "3 gr", "", ""),
  ])
  tab.click("Tray list")
  expect status(tab) == "Sorting"
  expect trays(tab) == [
    "A1 | White 3 gr | 10 | 8.00 | logged | –",
    "A2 | White 3GR | 12 | 7.00 | logged | –",
    "A3 | Cape 3 gr | – | – | –",
  ]
  expect totals(tab)
    == ["White 3 gr | 2 | 22 | 15.00 | logged", "Cape 3 gr | 1 | – | –", "Whole parcel | 3 | – | –"]

  for button in ["Back to the shift", "Undo last split of A", "Take it out", "Tray list"] {
    tab.click(button)
  }

  expect trays(tab) == ["A | Mixed | 30 | 20.00 | logged | –"]
  expect totals(tab)
    == ["Mixed | 1 | 30 | 20.00 | logged", "Whole parcel | 1 | 30 | 20.00 | logged"]
}

test "a shift with no parcel has no list, even at the list's address" {
  tab = start_shift()
  home = open_tab("/")
  expect not tab.is_visible("Tray list") and not home.is_visible("Tray list")
  add_parcel(tab, "JWA-1", "30", "20.00")
  home.click("Tray list")
  expect home.texts(css("h1")) == ["Tray list"]
  for button in ["Remove parcel", "Take it out"] { tab.click(button) }
  expect home.texts(css("h1")) == ["Sorting log"] and not home.is_visible("Tray list")
}

test "a rechecked tray has one row, with its latest reading and seal" {
  tab = usual_shift()
  read_tray(tab, "A1", "4", "4.01", "S1")
  read_tray(tab, "A2", "5", "5.20", "S2")
  tab.click("Begin the recheck")
  read_tray(tab, "A2", "6", "6.00", "S3")
  tab.click("Tray list")
  expect status(tab) == "Balanced"
  expect trays(tab) == ["A1 | Mixed | 4 | 4.01 | S1", "A2 | Mixed | 6 | 6.00 | S3"]
  expect totals(tab) == ["Mixed | 2 | 10 | 10.01", "Whole parcel | 2 | 10 | 10.01"]
}

test "a tray that's half read is out of sight behind the list, and goes on afterward" {
  tab = usual_shift()
  for typed in ["0", "4.03", "4"] { answer(tab, typed) }
  tab.type(css("#answer"), "S")
  expect tab.screen().contains("4.03")
  tab.click("Tray list")
  expect tab.texts(css("h1")) == ["Tray list"] and not tab.screen().contains("4.03")
  if each(true, false) { tab.click("Back to the shift") } else { tab.back() }
  expect tab.value(css("#answer")) == "S" and tab.is_focused(css("#answer"))
  answer(tab, "S1")
  expect tab.is_visible("1 of 2 sealed")
}

test "a supervisor can look at the list without losing the hand-over's form" {
  tab = usual_shift()
  read_tray(tab, "A1", "4", "4.00", "S1")
  stop(tab)
  pick_tray(tab, "A1")
  tab.type("Supervisor's scale reads to", "0.001 ct")
  for button in ["Tray list", "Back to the shift"] { tab.click(button) }
  take_over(tab)
  expect tab.is_visible("0 of 2 sealed") and tab.has_text(css("hgroup"), "reads to 0.001 ct")
}
