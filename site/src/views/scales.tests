// A weighing's allowance comes from its scale, so each form has to log the right one.
import test_tabs { BrowserTab, css, role }
import ./steps {
  count_blind, issued, read_trays, read_twice, sign, sort, start_shift, stop, take_over,
}

with test_tabs

const scale_field = "Weighed on a scale that reads to"

// Every weight here is a whole number, which any scale would take.
fn split_on(step: Str) -> BrowserTab {
  tab = issued("10", "10", scale: "{step} ct")
  sort(tab, "A", ["A"], [("A1", "4", "4"), ("A2", "", "")])
  tab
}

// Weighs the trays back, and returns each weighing's tray and scale step from the download.
fn steps_on_record(tab: BrowserTab) -> List<Text> {
  tab.click("Begin weigh-back")
  read_trays(tab, [("A1", "4", "4"), ("A2", "6", "6")])
  tab.click("Download CSV")
  tab.downloads()[0].text().lines()[1..].map(line => {
    cells = line.split(',').list()
    "{cells[2]} {cells[7]}"
  })
}

test "every form logs the bench's scale unless it's told otherwise" {
  (step, allowance) = each(("0.01", "0.015"), ("0.005", "0.0075"), ("0.001", "0.0015"))
  tab = split_on(step)
  tab.click("Edit figures for A2")
  tab.type("Stones", "6")
  tab.type("Carats", "6")
  tab.click("Save")
  expect steps_on_record(tab) == ["A", "A1", "A2", "A1", "A2"].map(tray => "{tray} {step}")
  expect tab.count(css("td", text: "±{allowance} ct from 3 weighings")) == 2
}

test "a slip's own scale is kept, and isn't passed on to its trays" {
  tab = start_shift(scale: "0.005 ct")
  tab.click("Add a parcel")
  for field in ["Reference", "Stones", "Carats"] { tab.type(field, "10") }
  tab.type(scale_field, "0.001 ct")
  tab.click("Add parcel")
  sort(tab, "A", ["A"], [("A1", "4", "4"), ("A2", "", "")])
  tab.click("Edit figures for A2")
  for field in ["Stones", "Carats"] { tab.type(field, "6") }
  tab.click("Save")
  expect steps_on_record(tab) == ["A 0.001", "A1 0.005", "A2 0.005", "A1 0.005", "A2 0.005"]
  expect tab.count(css("td", text: "±0.0055 ct from 3 weighings")) == 2
}

test "a figure that's opened and saved again keeps the scale that it was logged on" {
  (bench, other) = each(("0.01", "0.001"), ("0.001", "0.005"))
  tab = split_on(bench)
  for tray in ["A", "A1"] {
    tab.click("Edit figures for {tray}")
    tab.type(scale_field, "{other} ct")
    tab.click("Save")
    tab.click("Edit figures for {tray}")
    tab.click("Save")
  }

  // The log comes first, then the figures that were changed, and then the readings.
  expect steps_on_record(tab)
    == ["A {other}", "A1 {other}", "A {bench}", "A1 {bench}", "A1 {bench}", "A2 {bench}"]
}

test "a split refuses a weight that the bench's scale couldn't have shown" {
  tab = split_on("0.005")
  sort(tab, "A", ["A1"], [("A3", "1", "1.005"), ("A4", "3", "2.996")])
  expect tab.texts(role(:alert)) == ["A4: This scale reads in steps of 0.005 ct. Read it again."]
}

test "a three-place scale takes a comma in the log and at the weigh-back" {
  tab = issued("10", "12,345", scale: "0.001 ct")
  sort(tab, "A", ["A"], [("A1", "1", "0,123"), ("A2", "", "")])
  tab.click("Begin weigh-back")
  read_trays(tab, [("A1", "1", "0,123"), ("A2", "9", "12,222")])
  expect tab.is_visible("Every stone is accounted for")
  expect tab.texts(css(".tray .detail"))
    == ["10 stones · 12.345 ct", "1 stone · 0.123 ct", "9 stones · 12.222 ct"]
}

test "a loss that a fine scale measured can't be cleared on a coarser one" {
  set_time_limit(120s)
  tab = issued("40", "10.000", scale: "0.001 ct")
  codes = List.filled_by(10, at => "A{at + 1}")
  sort(tab, "A", ["A"], codes.map(code => (code[..], "", "")))
  light = codes.map(code => (code[..], "4", if code == "A10" { "0.950" } else { "1.000" }))
  tab.click("Begin weigh-back")
  read_twice(tab, light)

  tab.type("Supervisor's scale reads to", "0.01 ct")
  take_over(tab)
  expect tab.texts(role(:alert))
    == ["That scale is coarser than the sorter's. Use one that's at least as fine."]
  expect tab.is_visible("Your scale can't be coarser than the sorter's, which reads to 0.001 ct.")

  tab.type("Supervisor's scale reads to", "0.001 ct")
  count_blind(tab, light)
  sign(tab, "Not found")
  expect tab.texts(css(".verdict h2")) == ["Closed with a difference"]
  expect tab.has_text(css(".verdict li"), "A10 was 0.050 ct light at the weigh-back.")
}

test "after a stop too, a supervisor can pick just the sorter's scale or a finer one" {
  finest_first = ["0.001", "0.005", "0.01"]
  (bench, picked) = (each(0..3), each(0..3))
  tab = split_on(finest_first[bench])
  tab.click("Begin weigh-back")
  stop(tab)
  tab.type("Supervisor's scale reads to", "{finest_first[picked]} ct")
  take_over(tab)
  expect tab.texts(css("h1")) == [if picked <= bench { "Blind count" } else { "Hand-over" }]
}
