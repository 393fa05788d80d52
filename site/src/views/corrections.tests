import test_tabs { BrowserTab, css, open_tab, role, wait }
import ./cases { log_alone_wrong }
import ./steps {
  correct, downloaded, issued, read_thrice, rows, sign, skip_to_record, sort, start_shift, stop,
  take_over, verdict,
}

with test_tabs

// A1 should have been logged as 12.23 ct.
fn mistyped() -> BrowserTab {
  tab = issued("30", "20.00")
  sort(tab, "A", ["A"], [("A1", "18", "12.32"), ("A2", "", "")])
  tab.click("Begin weigh-back")
  read_thrice(tab, [("A1", "18", "12.23"), ("A2", "12", "7.77")])
  tab
}

test "a correction goes on the record with its reason, and leaves the sorter's verdict" {
  tab = mistyped()
  wait(5m)
  correct(tab, "A1", "18", "12.23", "Digits swapped")
  tab.reload()
  sign(tab, "")
  expect tab.texts(css(".verdict h2, .verdict li, .slip")) == ["Cleared"]
  expect rows(tab, ".changes") == [
    "A1 | JWA-1 | 18 stones · 12.32 ct | Changed to 18 stones · 12.23 ct | 9:05 AM | Floor Two | Digits swapped",
  ]
  expect downloaded(tab)[1..4] == [
    "Naledi,JWA-1,A,Mixed,,30,20.00,0.01,Issued,,,Naledi,",
    "Naledi,JWA-1,A1,Mixed,A,18,12.23,0.01,Logged,,,Floor Two,",
    "Naledi,JWA-1,A1,,,18,12.32,0.01,Changed to 18 stones · 12.23 ct,,09:05,Floor Two,Digits swapped",
  ]
  expect tab.texts(css(".sorters li")) == [
    "A → A1 + A2 was 0.09 ct heavy at the weigh-back.",
    "A1 was 0.09 ct light at the weigh-back.",
  ]
}

test "it needs a reason, and can't fill a blank tray or blank the slip" {
  tab = mistyped()
  correct(tab, "A1", "18", "12.23", " ")
  expect tab.texts(role(:alert)) == ["Give the reason, which goes on the record."]
  expect tab.texts(css("dialog option"))[..4] == ["Pick one", "A (the slip)", "A1", "0.01 ct"]
  tab.click("Cancel")
  correct(tab, "A (the slip)", "", "", "Lost")
  expect tab.texts(role(:alert)) == ["The slip's figures can't be left blank."]
  tab.click("Cancel")
  expect tab.has_text(css(".changes"), "No change was recorded.")
}

test "a log that's wrong by itself is cleared by blanking a tray, whose figures are still listed" {
  tab = log_alone_wrong()
  take_over(tab)
  expect tab.is_visible("As it stands, this shift can't be cleared.")
  correct(tab, "A1", "", "", "Never weighed")
  sign(tab, "")
  expect verdict(tab) == ["Cleared"]
  expect rows(tab, ".changes")
    == ["A1 | JWA-1 | 9 stones · 11.00 ct | Blanked | 9:00 AM | Floor Two | Never weighed"]
  expect tab.texts(css(".sorters li")) == ["A1 was logged with 1.00 ct more than there was in A."]
}

test "a slip that the supervisor corrects is named beside the verdict" {
  tab = issued("10", "10.00")
  tab.click("Begin weigh-back")
  read_thrice(tab, [("A", "9", "9.20")])
  correct(tab, "A (the slip)", "9", "9.20", "Wrong slip")
  sign(tab, "")
  expect tab.texts(css(".verdict h2, .verdict .slip"))
    == ["Cleared", "A's slip figures were changed (JWA-1)."]
}

test "a corrected slip keeps its fine scale, and so its narrow allowance" {
  tab = issued("10", "10.004", scale: "0.001 ct")
  tab.click("Begin weigh-back")
  read_thrice(tab, [("A", "10", "10.040")])
  correct(tab, "A (the slip)", "10", "10.040", "Digits swapped")
  sign(tab, "")
  expect tab.is_visible("Cleared")
  expect tab.texts(css(".parcel td:nth-child(6)")) == ["±0.001 ct from 2 weighings"]
}

// The slip, the bench and the supervisor each have a different scale, and any would take 9 ct.
test "a correction keeps its own figure's scale, unless another is picked" {
  (slip, bench, supervisor) =
    each(("0.001", "0.01", "0.005"), ("0.005", "0.01", "0.001"), ("0.01", "0.005", "0.001"))
  scale_field = "Weighed on a scale that reads to"
  tab = start_shift(scale: "{bench} ct")
  tab.click("Add a parcel")
  for field in ["Reference", "Stones", "Carats"] { tab.type(field, "10") }
  tab.type(scale_field, "{slip} ct")
  tab.click("Add parcel")
  sort(tab, "A", ["A"], [("A1", "4", "4"), ("A2", "6", "6")])
  tab.click("Begin weigh-back")
  stop(tab)
  tab.type("Supervisor's scale reads to", "{supervisor} ct")
  skip_to_record(tab)

  for tray in ["A (the slip)", "A1"] { correct(tab, tray, "9", "9", "Misread") }
  tab.click("Correct a figure")
  tab.type("Logged tray", "A2")
  tab.type(scale_field, "{supervisor} ct")
  tab.type("Reason", "Wrong scale")
  tab.click("Save")
  expect downloaded(tab)[1..4].map(line => {
    cells = line.split(',').list()
    "{cells[2]} {cells[5]} {cells[7]}"
  }) == ["A 9 {slip}", "A1 9 {bench}", "A2 6 {supervisor}"]
}

test "no correction or signature is saved over what another tab has corrected since" {
  first = mistyped()
  (second, third) = (open_tab(first.address()), open_tab(first.address()))
  second.click("Correct a figure")
  second.type("Logged tray", "A1")
  second.type("Reason", "As it was")
  third.click("Sign")
  third.type(css("textarea"), "A1 is light")
  correct(first, "A1", "18", "12.23", "Digits swapped")
  second.click("Save")
  third.click("Sign the record")
  for tab in [second, third] { expect tab.has_text(role(:alert), "The shift has moved on") }
  expect first.is_visible("Unsigned") and first.count(css(".changes tbody tr")) == 1

  third.click("Sign the record")
  for tab in [first, second] {
    expect tab.is_visible("Cleared") and tab.count(css("main form, .verdict button")) == 0
  }
}

test "every column of the changes and the readings fits across a printed sheet" {
  set_time_limit(120s)
  tab = mistyped()
  correct(tab, "A1", "18", "12.23", "The digits were swapped, as the sorter's own notebook shows")
  tab.resize(700, 1000)
  tab.set_printing(true)
  for part in [".changes", ".readings"] {
    (card, grid) = (tab.bounding_box(css(part)), tab.bounding_box(css("{part} table")))
    expect grid.x + grid.width < card.x + card.width
  }
}
