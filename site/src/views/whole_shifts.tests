// Whole shifts with answers that were worked out by hand, each of which crosses several rules.
import test_tabs { BrowserTab, css, role }
import ./cases { usual_shift }
import ./steps {
  add_parcel, answer, break_off, correct, downloaded, issued, read_thrice, read_tray, read_trays,
  recheck, rows, sign, sort, start_shift, stop, take_over, verdict,
}

with test_tabs

test "the shift in README.md runs as it's shown" {
  tab = issued("30", "20.00")
  sort(tab, "A", ["A"], [("A1", "18", "12.23"), ("A2", "12", "7.77")])
  sort(tab, "A", ["A1"], [("A3", "", ""), ("A4", "", "")])
  tab.click("Begin weigh-back")
  read_trays(tab, [("A2", "12", "7.78"), ("A3", "10", "7.00"), ("A4", "7", "4.81")])
  expect tab.texts(css(".list .code")) == ["A3", "A4"]
  recheck(tab, [("A3", "10", "7.00"), ("A4", "8", "5.23")], first_seal: 4)
  expect verdict(tab) == ["Every stone is accounted for"] and rows(tab, ".readings").size == 5
  expect rows(tab, ".parcel").filter(it => it.starts_with("Whole") or it.starts_with("A2")) == [
    "Whole parcel | Weigh-back | 30 stones · 20.00 ct | 30 stones · 20.01 ct | 0 stones · +0.01 ct | ±0.020 ct from 4 weighings | Agrees",
    "A2 | Weigh-back | 12 stones · 7.77 ct | 12 stones · 7.78 ct | 0 stones · +0.01 ct | ±0.010 ct from 2 weighings | Agrees",
  ]
}

// Tray 3 comes only from tray 1, which had 2 stones of 2.00 ct, and tray 5 has the rest.
fn add_mixed_parcel(tab: BrowserTab, letter: Str) {
  add_parcel(tab, "JWA-{letter}", "10", "10.00")
  sort(tab, letter, [letter], [("{letter}1", "2", "2.00"), ("{letter}2", "8", "8.00")])
  sort(tab, letter, ["{letter}1"], [("{letter}3", "", ""), ("{letter}4", "", "")])
  sort(tab, letter, ["{letter}2", "{letter}4"], [("{letter}5", "", "")])
}

test "an excess of weight in a second parcel is held against that parcel alone" {
  set_time_limit(120s)
  tab = start_shift()
  for letter in ["A", "B"] { add_mixed_parcel(tab, letter) }
  tab.click("Begin weigh-back")
  read_trays(tab, [("A3", "1", "1.00"), ("A5", "9", "9.00")], letter: "A")
  read_thrice(tab, [("B3", "2", "2.02"), ("B5", "8", "7.98")])
  expect verdict(tab) == ["Unsigned", "B3 has 0.02 ct more than there was in B1."]
  expect tab.texts(css(".parcel .badge"))
    == ["Agrees", "Agrees", "Agrees", "Agrees", "Agrees", "Disagrees"]
  expect tab.texts(css("[data-tone=wrong] tspan")) == ["B1", "B2", "B3", "B4", "B5"]
}

test "blanking a tray moves an excess, and leaves the sorter's verdict as it was" {
  set_time_limit(120s)
  tab = start_shift()
  add_mixed_parcel(tab, "A")
  tab.click("Begin weigh-back")
  read_thrice(tab, [("A3", "9", "9.00"), ("A5", "1", "1.00")])
  sorters: List<Text> = ["A3 has 7 stones and 7.00 ct more than there was in A1."]
  expect tab.texts(css(".sorters li")) == sorters

  correct(tab, "A1", "", "", "Never weighed")
  expect verdict(tab) == ["Unsigned", "A2 + A3 have 7 stones and 7.00 ct more than there was in A."]
  expect tab.texts(css(".unchecked")).map(it => "{it.cut('.').0}") == ["A2: logged but not checked"]
  expect tab.is_visible("As it stands, this shift can't be cleared.")
  expect tab.texts(css(".sorters li")) == sorters

  correct(tab, "A2", "", "", "Never weighed")
  sign(tab, "")
  expect verdict(tab) == ["Cleared"] and tab.texts(css(".sorters li")) == sorters
  expect rows(tab, ".changes") == [
    "A1 | JWA-A | 2 stones · 2.00 ct | Blanked | 9:00 AM | Floor Two | Never weighed",
    "A2 | JWA-A | 8 stones · 8.00 ct | Blanked | 9:00 AM | Floor Two | Never weighed",
  ]
}

test "corrections can make an excess, which isn't held against the sorter" {
  tab = start_shift()
  add_mixed_parcel(tab, "A")
  tab.click("Begin weigh-back")
  read_tray(tab, "A3", "2", "2.00", "S1")
  stop(tab)
  take_over(tab)
  read_tray(tab, "A5", "8", "8.00", "S2")
  expect tab.is_visible("Every tray has been read and the shift balances, so it can be cleared.")
  correct(tab, "A1", "1", "1.00", "Misread")
  correct(tab, "A2", "9", "9.00", "Misread")
  expect verdict(tab) == ["Unsigned", "A3 has 1 stone and 1.00 ct more than there was in A1."]
  expect tab.is_visible("As it stands, this shift can't be cleared.")
  expect tab.texts(css(".sorters p, .sorters li"))
    == ["Naledi stopped the weigh-back for a supervisor."]
}

test "a correction to a coarser scale widens the allowance, and is named beside the verdict" {
  tab = issued("10", "10.000", scale: "0.001 ct")
  tab.click("Begin weigh-back")
  read_thrice(tab, [("A", "10", "10.004")])
  expect tab.is_visible("As it stands, this shift can't be cleared.")

  tab.click("Correct a figure")
  tab.type("Logged tray", "A (the slip)")
  tab.type("Weighed on a scale that reads to", "0.01 ct")
  tab.type("Reason", "Wrong scale")
  tab.click("Save")
  sign(tab, "")
  expect tab.texts(css(".parcel td:nth-child(6)")) == ["±0.0055 ct from 2 weighings"]
  expect tab.texts(css(".verdict h2, .verdict .slip"))
    == ["Cleared", "A's slip figures were changed (JWA-1)."]
  expect rows(tab, ".changes") == [
    "A | JWA-1 | 10 stones · 10.000 ct on a 0.001 ct scale | Changed to 10 stones · 10.00 ct on a 0.01 ct scale | 9:00 AM | Floor Two | Wrong scale",
  ]
}

test "a seal in doubt comes between the unread trays and the differences, and isn't in the CSV" {
  tab = usual_shift()
  read_tray(tab, "A1", "3", "3.00", "S1")
  stop(tab)
  expect tab.texts(css(".due li")) == ["A1 Seal S1", "A2 Not weighed back"]
  take_over(tab)
  break_off(tab)
  sign(tab, "Called away")

  short = "A1 was 1 stone short and 1.00 ct light at the weigh-back."
  expect tab.is_visible("This shift couldn't be cleared. Leave the trays as they are.")
  expect verdict(tab)[1..] == ["A2 is unread.", "A1's seal, S1, is in doubt.", short]
  expect tab.texts(css(".sorters li")) == [short]
  expect downloaded(tab)[4..] == [
    "Naledi,JWA-1,A1,Mixed,A,3,3.00,0.01,First,S1,09:00,Naledi,",
    "Naledi,,,,,,,,Signed: Closed with a difference,,09:00,Floor Two,Called away",
  ]
}

test "thousands can't be typed with a comma, and only the record's totals have one" {
  tab = issued("4,800", "1200.00")
  expect tab.texts(role(:alert)) == ["Enter the number of stones as a whole number."]
  tab.type("Stones", "4800")
  for button in ["Add parcel", "Begin weigh-back"] { tab.click(button) }
  read_tray(tab, "A", "4800", "1200.00", "S1")
  expect verdict(tab) == ["Every stone is accounted for"]
  expect tab.texts(css(".stats dd"))[..2]
    == ["4,800 stones · 1200.00 ct", "4,800 stones · 1200.00 ct"]
  expect tab.texts(css(".readings td:nth-child(3)")) == ["4800"]
  expect downloaded(tab)[1..].map(line => "{line.split(',').list()[5]}") == ["4800", "4800"]
  tab.click("Tray list")
  expect tab.texts(css("td:nth-child(3)")) == ["4800", "4800", "4800"]
}

test "a reference can be used again with no warning, and so can a seal in a new shift" {
  tab = start_shift()
  add_parcel(tab, "JWA-9", "10", "10.00")
  add_parcel(tab, "JWA-9", "5", "2.50")
  expect tab.count(css(".alert")) == 0
  tab.click("Begin weigh-back")
  read_trays(tab, [("A", "10", "10.00"), ("B", "5", "2.50")])
  expect verdict(tab) == ["Every stone is accounted for"]
  expect tab.texts(css(".parcel h2")) == ["Parcel A · JWA-9", "Parcel B · JWA-9"]

  next = start_shift()
  add_parcel(next, "JWA-9", "10", "10.00")
  next.click("Begin weigh-back")
  read_tray(next, "A", "10", "10.00", "S1")
  expect verdict(next) == ["Every stone is accounted for"] and next.count(css(".alert")) == 0
}

test "Back asks the prompt before again, with an empty field" {
  tab = usual_shift()
  expect tab.is_disabled("Back")
  for typed in ["0", "9.50", "10"] { answer(tab, typed) }
  tab.click("Back")
  expect tab.value("Stones counted") == ""
  answer(tab, "9")
  expect tab.has_text(css("#instruction"), "You found 9 stones · 9.50 ct.")
}
