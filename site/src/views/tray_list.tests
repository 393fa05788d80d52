import test_tabs { BrowserTab, css, open_tab, role }
import ./cases { stone_short, stray_stone, usual_shift }
import ./steps {
  add_parcel, answer, break_off, correct, count_again, count_blind, issued, pick_tray, read_thrice,
  read_tray, read_trays, recheck, rows, sign, skip_to_record, sort, start_shift, stop, storage_key,
  take_over,
}

with test_tabs

fn trays(tab: BrowserTab) -> List<Text> { rows(tab, ".trays") }

fn totals(tab: BrowserTab) -> List<Text> { rows(tab, ".totals") }

fn status(tab: BrowserTab) -> Text { tab.texts(css(".standing .badge")).join(", ") }

// Each tray has its color, size, stones and carats.
fn split_by_grade(tab: BrowserTab, filled: [(Str, Str, Str, Str)]) {
  tab.click("Split or regroup A")
  for at, (color, size, stones, carats) in filled {
    if at >= 2 { tab.click("Another tray") }
    tab.type("Color of A{at + 1}", color)
    tab.type("Size of A{at + 1}", size)
    tab.type("Stones in A{at + 1}", stones)
    tab.type("Carats in A{at + 1}", carats)
  }

  tab.click("Log it")
}

test "a balanced shift's list has its readings, seals and totals, wherever it's opened from" {
  tab = issued("30", "20.00")
  split_by_grade(tab, [("White", "+11", "", ""), ("Cape", "+11", "", ""), ("White", "+11", "", "")])
  tab.click("Begin weigh-back")
  read_trays(tab, [("A1", "10", "8.00"), ("A2", "12", "7.00"), ("A3", "8", "5.00")])
  expect tab.has_text(css("main"), "Hand in")

  (way_back, origin) =
    each(("Back to the shift", "Shift record"), ("Back to all shifts", "Shifts in this browser"))
  if origin != "Shift record" { tab.click("All shifts") }
  tab.click("Tray list")
  tab.reload()
  expect tab.has_text(css("hgroup"), "Naledi · Mar 1, 2027") and status(tab) == "Balanced"
  expect tab.texts(css("h1, h2")) == ["Tray list", "Parcel A · JWA-1"]
  expect trays(tab) == [
    "A1 | White +11 | 10 | 8.00 | S1",
    "A2 | Cape +11 | 12 | 7.00 | S2",
    "A3 | White +11 | 8 | 5.00 | S3",
  ]
  expect totals(tab)
    == ["White +11 | 2 | 18 | 13.00", "Cape +11 | 1 | 12 | 7.00", "Whole parcel | 3 | 30 | 20.00"]
  expect not tab.screen().lower_ascii().contains("hand in")
  tab.click(way_back)
  expect tab.is_visible(origin)
}

test "while sorting it has the logged figures, and dashes for the rest" {
  tab = issued("30", "20.00")
  split_by_grade(tab, [
    ("White", "3 gr", "10", "8.00"), ("White", "3GR", "12", "7.00"), ("Cape", "3 gr", "", ""),
  ])
  tab.click("Tray list")
  expect status(tab) == "Sorting"
  expect trays(tab) == [
    "A1 | White 3 gr | 10 | 8.00 | logged | –",
    "A2 | White 3GR | 12 | 7.00 | logged | –",
    "A3 | Cape 3 gr | – | – | –",
  ]
  expect totals(tab)
    == ["White 3 gr | 2 | 22 | 15.00 | logged", "Cape 3 gr | 1 | – | –", "Whole parcel | 3 | – | –"]

  for button in ["Back to the shift", "Undo last split of A", "Take it out", "Tray list"] {
    tab.click(button)
  }

  expect trays(tab) == ["A | Mixed | 30 | 20.00 | logged | –"]
  expect totals(tab)
    == ["Mixed | 1 | 30 | 20.00 | logged", "Whole parcel | 1 | 30 | 20.00 | logged"]
}

test "a shift with no parcel has no list, even at the list's address" {
  tab = start_shift()
  home = open_tab("/")
  expect not tab.is_visible("Tray list") and not home.is_visible("Tray list")
  add_parcel(tab, "JWA-1", "30", "20.00")
  home.click("Tray list")
  expect home.texts(css("h1")) == ["Tray list"]
  for button in ["Remove parcel", "Take it out"] { tab.click(button) }
  expect home.texts(css("h1")) == ["Sorting log"] and not home.is_visible("Tray list")
}

test "a rechecked tray has one row, with its latest reading and seal" {
  tab = usual_shift()
  read_trays(tab, [("A1", "4", "4.01"), ("A2", "5", "5.20")])
  recheck(tab, [("A2", "6", "6.00")], first_seal: 3)
  tab.click("Tray list")
  expect status(tab) == "Balanced"
  expect trays(tab) == ["A1 | Mixed | 4 | 4.01 | S1", "A2 | Mixed | 6 | 6.00 | S3"]
  expect totals(tab) == ["Mixed | 2 | 10 | 10.01", "Whole parcel | 2 | 10 | 10.01"]
}

test "a tray that's half read is out of sight behind the list, and goes on afterward" {
  tab = usual_shift()
  for typed in ["0", "4.03", "4"] { answer(tab, typed) }
  tab.type(css("#answer"), "S")
  expect tab.screen().contains("4.03")
  tab.click("Tray list")
  expect tab.texts(css("h1")) == ["Tray list"] and not tab.screen().contains("4.03")
  if each(true, false) { tab.click("Back to the shift") } else { tab.back() }
  expect tab.value(css("#answer")) == "S" and tab.is_focused(css("#answer"))
  answer(tab, "S1")
  expect tab.is_visible("1 of 2 sealed")
}

test "a supervisor can look at the list without losing the hand-over's form" {
  tab = usual_shift()
  read_tray(tab, "A1", "4", "4.00", "S1")
  stop(tab)
  pick_tray(tab, "A1")
  tab.type("Supervisor's scale reads to", "0.001 ct")
  for button in ["Tray list", "Back to the shift"] { tab.click(button) }
  take_over(tab)
  expect tab.is_visible("0 of 2 sealed") and tab.has_text(css("hgroup"), "reads to 0.001 ct")
}

test "a total from two scales isn't rounded" {
  tab = usual_shift()
  read_trays(tab, [("A1", "4", "4.03"), ("A2", "6", "6.00")])
  recheck(tab, [("A1", "4", "4.03")], first_seal: 3)
  tab.type("Supervisor's scale reads to", "0.001 ct")
  take_over(tab)
  read_tray(tab, "A1", "4", "4.005", "S4")
  sign(tab, "")
  tab.click("Tray list")
  expect status(tab) == "Cleared" and not tab.screen().lower_ascii().contains("hand in")
  expect trays(tab) == ["A1 | Mixed | 4 | 4.005 | S4", "A2 | Mixed | 6 | 6.00 | S2"]
  expect totals(tab) == ["Mixed | 2 | 10 | 10.005", "Whole parcel | 2 | 10 | 10.005"]
}

test "a fine scale's last zero is kept" {
  tab = issued("10", "10.004", scale: "0.001 ct")
  tab.click("Begin weigh-back")
  read_thrice(tab, [("A", "10", "10.040")])
  correct(tab, "A (the slip)", "10", "10.040", "Digits swapped")
  sign(tab, "")
  tab.click("Tray list")
  expect trays(tab) == ["A | Mixed | 10 | 10.040 | T1"]
  expect totals(tab) == ["Mixed | 1 | 10 | 10.040", "Whole parcel | 1 | 10 | 10.040"]
}

test "each parcel has its own totals, and none takes in both" {
  tab = stray_stone()
  count_blind(tab, [("A", "9", "9.78"), ("B", "6", "2.72")])
  sign(tab, "A stone of A's is in B")
  tab.click("Tray list")
  expect status(tab) == "Closed with a difference"
  expect tab.texts(css("h2, .code")) == ["Parcel A · JWA-1", "A", "Parcel B · ORA-2", "B"]
  expect trays(tab) == ["A | Mixed | 9 | 9.78 | T1", "B | Mixed | 6 | 2.72 | T2"]
  expect totals(tab) == [
    "Mixed | 1 | 9 | 9.78",
    "Whole parcel | 1 | 9 | 9.78",
    "Mixed | 1 | 6 | 2.72",
    "Whole parcel | 1 | 6 | 2.72",
  ]
  expect not tab.has_text(css("main"), "15") and not tab.has_text(css("main"), "12.50")
}

test "trays that were never read have their logged figures, or dashes" {
  tab = issued("83", "69.83")
  split_by_grade(tab, [("White", "", "46", "41.19"), ("Brown", "", "", "")])
  tab.click("Begin weigh-back")
  stop(tab)
  skip_to_record(tab)
  sign(tab, "The scale is faulty")
  tab.click("Tray list")
  expect trays(tab) == ["A1 | White | 46 | 41.19 | logged | –", "A2 | Brown | – | – | –"]
  expect totals(tab)
    == ["White | 1 | 46 | 41.19 | logged", "Brown | 1 | – | –", "Whole parcel | 2 | – | –"]
}

test "a total of a reading and a corrected logged figure is marked as logged" {
  tab = usual_shift()
  read_tray(tab, "A1", "0", "0", "S1")
  stop(tab)
  count_blind(tab, [("A1", "0", "0")])
  break_off(tab)
  correct(tab, "A2", "7", "6.50", "Misread")
  tab.click("Tray list")
  expect status(tab) == "Unsigned"
  expect trays(tab) == ["A1 | Mixed | 0 | 0.00 | T1", "A2 | Mixed | 7 | 6.50 | logged | –"]
  expect totals(tab) == ["Mixed | 2 | 7 | 6.50 | logged", "Whole parcel | 2 | 7 | 6.50 | logged"]
}

fn expect_to_fit_a_sheet(tab: BrowserTab) {
  tab.resize(700, 1000)
  tab.set_printing(true)
  expect not tab.overflows_horizontally(css("html"))
  card = tab.bounding_box(css("section.card"))
  for part in [".trays", ".totals"] {
    grid = tab.bounding_box(css("{part} table"))
    expect grid.x + grid.width < card.x + card.width and not tab.overflows_horizontally(css(part))
  }

  expect tab.texts(css("button, a, .map, input")) == []
}

test "the rows go by number, and print across a sheet with no buttons and no map" {
  set_time_limit(120s)
  tab = issued("30", "20.00")
  split_by_grade(tab, List.filled(11, ("Mixed", "", "", "")))
  sort(tab, "A", ["A2", "A5"], [("A12", "", "")])
  tab.click("Tray list")
  expect tab.texts(css("button, a, .map, input"))
    == ["Weigh-Back", "All shifts", "Back to the shift", "Print"]
  expect_to_fit_a_sheet(tab)
  expect tab.texts(css(".code")) == ["A1", "A3", "A4", "A6", "A7", "A8", "A9", "A10", "A11", "A12"]
  expect totals(tab) == ["Mixed | 10 | – | –", "Whole parcel | 10 | – | –"]
  tab.set_printing(false)
  tab.click("Back to the shift")
  expect tab.is_visible("Sorting log") and tab.count(css(".card > :has(table) ~ .map")) == 1
}

test "so does a list with a very long seal, while the weigh-back waits behind it" {
  set_time_limit(120s)
  tab = usual_shift()
  read_tray(tab, "A1", "4", "4.00", "0".repeat(200))
  tab.click("Tray list")
  expect_to_fit_a_sheet(tab)
}

test "each copy's list has its own seals and the warning, on screen and in print" {
  set_time_limit(120s)
  first = usual_shift()
  second = open_tab(first.address())
  first.set_storage_full(true)
  read_tray(first, "A1", "4", "4.00", "S1")
  first.set_storage_full(false)
  read_tray(second, "A1", "4", "4.00", "T1")
  read_tray(second, "A2", "6", "6.00", "T2")
  read_tray(first, "A2", "6", "6.00", "S2")

  home = open_tab("/")
  from_home = [1, 2].map(row => {
    home.click(css(".list li:nth-child({row}) > a"))
    seals = home.texts(css(".trays td:last-child")).join(" ")
    home.click("Back to all shifts")
    seals
  })

  expect from_home.sorted() == ["S1 S2", "T1 T2"]
  for tab in [first, second] { tab.click("Tray list") }
  for (tab, letter) in [(first, "S"), (second, "T")] {
    for is_printing in [false, true] {
      tab.set_printing(is_printing)
      expect trays(tab)
        == ["A1 | Mixed | 4 | 4.00 | {letter}1", "A2 | Mixed | 6 | 6.00 | {letter}2"]
      expect status(tab) == "Copy to compare"
      expect tab.has_text(role(:alert), "supervisor must compare")
    }
  }
}

fn expect_no_figures(tab: BrowserTab, seals: (Str, Str)) {
  expect trays(tab) == ["A1 | Mixed | – | – | {seals.0}", "A2 | Mixed | – | – | {seals.1}"]
  expect totals(tab) == ["Mixed | 2 | – | –", "Whole parcel | 2 | – | –"]
  expect tab.is_visible("Stones and carats stay hidden until the counting is over.")
}

test "a list that's left open in another tab keeps its seals, but no figure while trays are counted" {
  tab = usual_shift()
  for button in ["Back to the log", "Tray list"] { tab.click(button) }
  list = open_tab(tab.address())
  expect totals(list).last() == "Whole parcel | 2 | 10 | 10.00 | logged"

  for button in ["Back to the shift", "Begin weigh-back"] { tab.click(button) }
  expect status(list) == "Weighing back"
  expect_no_figures(list, ("–", "–"))
  read_tray(tab, "A1", "4", "4.00", "S1")
  expect_no_figures(list, ("S1", "–"))
  stop(tab)
  expect status(list) == "Waiting for a supervisor"
  expect_no_figures(list, ("S1", "–"))
  take_over(tab)
  expect status(list) == "Supervisor counting"
  expect_no_figures(list, ("S1", "–"))
  read_tray(tab, "A2", "5", "5.20", "S2")
  expect totals(list).last() == "Whole parcel | 2 | 9 | 9.20"
  count_again(tab, ["A2"])
  expect_no_figures(list, ("S1", "S2"))
}

// Any save would go under a new key, and remove this one.
test "opening and printing the list saves nothing, at any stage" {
  set_time_limit(120s)
  stage = each("Sorting log", "Weigh-back", "Hand-over", "Shift record")
  tab = match stage {
    "Sorting log" => issued("10", "10.00")
    "Weigh-back" => usual_shift()
    else => stone_short()
  }

  if stage == "Shift record" { skip_to_record(tab) }
  (address, screen) = (tab.address(), tab.screen())
  saved = tab.stored_file(storage_key(address))?.text() else panic("the shift is saved")
  for button in ["Tray list", "Print", "Back to the shift"] { tab.click(button) }
  expect tab.texts(css("h1")) == [stage] and tab.screen() == screen
  expect tab.stored_file(storage_key(address))?.text() == saved
}

test "an open list follows another tab that adds a parcel and takes it out again" {
  tab = issued("10", "10.00")
  list = open_tab(tab.address())
  list.click("Tray list")
  add_parcel(tab, "ORA-2", "5", "2.50")
  expect list.texts(css(".code")) == ["A", "B"]
  for button in ["Remove parcel", "Take it out"] { tab.click(button) }
  expect trays(list) == ["A | Mixed | 10 | 10.00 | logged | –"]
    and not list.is_visible(role(:alert))
}
