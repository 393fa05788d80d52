import test_tabs { BrowserTab, css, open_tab, wait }
import ./steps {
  add_parcel, break_off, count_blind, downloaded, issued, read_thrice, read_tray, read_trays,
  read_twice, recheck, rows, skip_to_record, sort, stop, weighing_back,
}

with test_tabs

// A3 is one stone of 0.42 ct short both times, though its first reading is a step heavier.
fn referred_shift() -> BrowserTab {
  tab = weighing_back()
  read_trays(tab, [("A2", "37", "28.65"), ("A3", "19", "19.66"), ("A4", "26", "21.12")])
  recheck(tab, [("A3", "19", "19.65"), ("A4", "26", "21.12")], first_seal: 4)
  tab
}

// This has only the sorter's readings.
fn referred_record() -> BrowserTab {
  tab = referred_shift()
  skip_to_record(tab)
  tab
}

test "the record says where the difference is, and shows its working" {
  tab = referred_shift()
  count_blind(tab, [("A3", "19", "19.65"), ("A4", "26", "21.12")])
  expect tab.texts(css(".verdict li"))
    == ["A1 → A3 + A4 was 1 stone short and 0.42 ct light at the weigh-back."]
  expect tab.texts(css(".stats dd"))
    == ["83 stones · 69.83 ct", "82 stones · 69.42 ct", "−1 stone · −0.41 ct"]
  expect rows(tab, ".parcel") == [
    "Whole parcel | Weigh-back | 83 stones · 69.83 ct | 82 stones · 69.42 ct | −1 stone · −0.41 ct | ±0.020 ct from 4 weighings | Disagrees",
    "A → A1 + A2 | Split | 83 stones · 69.83 ct | 83 stones · 69.83 ct | 0 stones · 0.00 ct | ±0.015 ct from 3 weighings | Agrees",
    "A1 → A3 + A4 | Weigh-back | 46 stones · 41.19 ct | 45 stones · 40.77 ct | −1 stone · −0.42 ct | ±0.015 ct from 3 weighings | Disagrees",
    "A2 | Weigh-back | 37 stones · 28.64 ct | 37 stones · 28.65 ct | 0 stones · +0.01 ct | ±0.010 ct from 2 weighings | Agrees",
  ]
  expect tab.texts(css("[data-tone=wrong] tspan")) == ["A1", "A3", "A4"]
  expect tab.texts(css("[data-tone=done] .detail")) == ["37 stones · 28.65 ct"]
}

test "a stone in the wrong parcel is referred, though the shift's total is right" {
  tab = issued("10", "10")
  add_parcel(tab, "ORA-2", "5", "5")
  tab.click("Begin weigh-back")
  read_thrice(tab, [("A", "9", "9.25"), ("B", "6", "5.75")])
  expect tab.texts(css(".verdict li")) == [
    "A was 1 stone short and 0.75 ct light at the weigh-back.",
    "B was 1 stone over and 0.75 ct heavy at the weigh-back.",
  ]
  expect tab.texts(css(".stats dd"))[3..]
    == ["5 stones · 5.00 ct", "6 stones · 5.75 ct", "+1 stone · +0.75 ct"]
  tab.click("Download CSV")
  expect tab.downloads()[0].text().contains("Naledi,ORA-2,B,Mixed,,6,5.75,0.01,Recheck 1,S4,")
}

test "a split that disagrees with itself is referred with no recheck, if the readings all agree" {
  tab = issued("10", "10")
  sort(tab, "A", ["A"], [("A1", "4", "4.01"), ("A2", "6", "6.01")])
  tab.click("Begin weigh-back")
  read_trays(tab, [("A1", "4", "4"), ("A2", "6", "6")])
  expect tab.is_visible("Call a supervisor")
  skip_to_record(tab)
  expect tab.texts(css(".verdict li")) == ["A → A1 + A2 was 0.02 ct heavy as it was logged."]
}

test "trays that a stopped shift didn't reach aren't reported as missing stones" {
  tab = weighing_back()
  read_tray(tab, "A2", "36", "28.64", "S1")
  stop(tab)
  count_blind(tab, [("A2", "36", "28.64")])
  break_off(tab)
  expect tab.texts(css(".verdict li"))
    == ["A3 is unread.", "A4 is unread.", "A2 was 1 stone short at the weigh-back."]
  expect tab.is_visible("Some of this parcel's trays weren't weighed back.")
  expect tab.texts(css("[data-tone=flagged] tspan")) == ["A3", "A4"]
}

test "a recheck is listed after the first reading, which stays" {
  tab = referred_record()
  tab.reload()
  expect rows(tab, ".readings") == [
    "A2 | First | 37 | 28.65 | S1 | 9:00 AM | Naledi | Final",
    "A3 | First | 19 | 19.66 | S2 | 9:00 AM | Naledi | Rechecked",
    "A4 | First | 26 | 21.12 | S3 | 9:00 AM | Naledi | Rechecked",
    "A3 | Recheck 1 | 19 | 19.65 | S4 | 9:00 AM | Naledi | Final",
    "A4 | Recheck 1 | 26 | 21.12 | S5 | 9:00 AM | Naledi | Final",
  ]
}

test "the download has the log and every reading" {
  tab = referred_record()
  lines = downloaded(tab)
  [file] = tab.downloads() else panic("there's one download")
  expect file.name == "weigh-back-2027-03-01.csv"
  expect lines[0].ends_with(
    "Sorter,Parcel,Tray,Color and size,From,Stones,Carats,Scale step,Entry,Seal,Time,By,Note"
  )
  expect lines[1..] == [
    "Naledi,JWA-1,A,Mixed,,83,69.83,0.01,Issued,,,Naledi,",
    "Naledi,JWA-1,A1,Mixed,A,46,41.19,0.01,Logged,,,Naledi,",
    "Naledi,JWA-1,A2,Mixed,A,37,28.64,0.01,Logged,,,Naledi,",
    "Naledi,JWA-1,A2,Mixed,A,37,28.65,0.01,First,S1,09:00,Naledi,",
    "Naledi,JWA-1,A3,Mixed,A1,19,19.66,0.01,First,S2,09:00,Naledi,",
    "Naledi,JWA-1,A4,Mixed,A1,26,21.12,0.01,First,S3,09:00,Naledi,",
    "Naledi,JWA-1,A3,Mixed,A1,19,19.65,0.01,Recheck 1,S4,09:00,Naledi,",
    "Naledi,JWA-1,A4,Mixed,A1,26,21.12,0.01,Recheck 1,S5,09:00,Naledi,",
  ]
}

test "a stone that moves between two regrouped trays shows in both of their branches" {
  tab = issued("40", "40")
  sort(
    tab,
    "A",
    ["A"],
    [("A1", "10", "10"), ("A2", "10", "10"), ("A3", "10", "10"), ("A4", "10", "10")],
  )
  sort(tab, "A", ["A1", "A2"], [("A5", "", "")])
  sort(tab, "A", ["A3", "A4"], [("A6", "", "")])
  tab.click("Begin weigh-back")
  read_twice(tab, [("A5", "19", "19"), ("A6", "21", "21")])
  expect tab.is_visible("Call a supervisor")
  skip_to_record(tab)
  expect rows(tab, ".parcel")[2..] == [
    "A1 + A2 → A5 | Weigh-back | 20 stones · 20.00 ct | 19 stones · 19.00 ct | −1 stone · −1.00 ct | ±0.015 ct from 3 weighings | Disagrees",
    "A3 + A4 → A6 | Weigh-back | 20 stones · 20.00 ct | 21 stones · 21.00 ct | +1 stone · +1.00 ct | ±0.015 ct from 3 weighings | Disagrees",
  ]
}

test "one unread tray is enough to leave its branch out" {
  tab = weighing_back()
  read_trays(tab, [("A2", "37", "28.64"), ("A3", "20", "20.07")])
  stop(tab)
  expect tab.is_visible("Stopped for a supervisor")
  skip_to_record(tab)
  expect tab.texts(css(".verdict li")) == ["A4 is unread."]
}

// A parcel of 10 stones and 10 ct is weighed back at each of these weights, five minutes apart.
fn weighed_back_as(weights: [Str]) -> BrowserTab {
  tab = issued("10", "10")
  tab.click("Begin weigh-back")
  for round, carats in weights {
    wait(5m)
    if round > 0 { tab.click("Begin the recheck") }
    read_tray(tab, "A", "10", carats, "S{round}")
  }

  tab
}

test "all three readings are on record with their times, and only the third is final" {
  tab = weighed_back_as(["9.50", "9.80", "10"])
  expect rows(tab, ".readings") == [
    "A | First | 10 | 9.50 | S0 | 9:05 AM | Naledi | Rechecked",
    "A | Recheck 1 | 10 | 9.80 | S1 | 9:10 AM | Naledi | Rechecked",
    "A | Recheck 2 | 10 | 10.00 | S2 | 9:15 AM | Naledi | Final",
  ]
  tab.click("Download CSV")
  expect tab.downloads()[0].text().contains("9.80,0.01,Recheck 1,S1,2027-03-01T09:10:")
}

test "only a balanced shift looks balanced, on its record and on the first screen" {
  ending = each("Balanced", "Referred", "Stopped")
  tab = weighed_back_as(["9"])
  if ending == "Stopped" {
    stop(tab)
  } else {
    tab.click("Begin the recheck")
    read_tray(tab, "A", "10", if ending == "Balanced" { "10" } else { "9" }, "S1")
  }

  is_balanced = ending == "Balanced"
  expect tab.has_text(css("main"), "Hand in") == is_balanced
  if not is_balanced { skip_to_record(tab) }
  expect tab.has_text(css(".verdict"), "Hand in your sealed trays.") == is_balanced
  expect tab.is_visible(css(".verdict.balanced")) == is_balanced
  tab.click("All shifts")
  expect tab.texts(css(".list .badge")) == [if is_balanced { "Balanced" } else { "Unsigned" }]
}

test "the download letters each parcel's log, and keeps the zeros at the start of a seal" {
  tab = issued("10", "10")
  add_parcel(tab, "ORA-2", "5", "5")
  tab.click("Begin weigh-back")
  read_tray(tab, "A", "10", "10", "00417")
  read_tray(tab, "B", "5", "5", "S2")
  expect downloaded(tab)[2..4] == [
    "Naledi,ORA-2,B,Mixed,,5,5.00,0.01,Issued,,,Naledi,",
    `"Naledi","JWA-1","A","Mixed","","10","10.00","0.01","First","'00417","09:00","Naledi",""`,
  ]
}

test "a tray that was never filled doesn't excuse a loss" {
  tab = issued("10", "10")
  sort(tab, "A", ["A"], [("A1", "", ""), ("A2", "", ""), ("A3", "", "")])
  tab.click("Begin weigh-back")
  read_trays(tab, [("A1", "5", "4.99"), ("A2", "5", "4.99"), ("A3", "0", "0")])
  expect tab.is_visible("The figures don't agree yet")
  stop(tab)
  skip_to_record(tab)
  expect rows(tab, ".parcel") == [
    "Whole parcel | Weigh-back | 10 stones · 10.00 ct | 10 stones · 9.98 ct | 0 stones · −0.02 ct | ±0.015 ct from 3 weighings | Disagrees",
  ]
}

test "a split that gave more than went into it doesn't balance, even if it's tipped back together" {
  tab = issued("10", "10")
  sort(tab, "A", ["A"], [("A1", "40", "4"), ("A2", "", "")])
  warnings = tab.texts(css(".alert"))
  sort(tab, "A", ["A1", "A2"], [("A3", "", "")])
  tab.click("Begin weigh-back")
  read_tray(tab, "A3", "10", "10", "S1")
  expect tab.is_visible("Call a supervisor")
  skip_to_record(tab)
  expect tab.texts(css(".verdict li")) == ["A1 was logged with 30 stones more than there was in A."]
  expect tab.texts(css("[data-tone=wrong] tspan")) == ["A", "A1"]
  expect warnings == [
    "A1 was logged with 30 stones more than there was in A. Look for a typing mistake now, or the shift will go to a supervisor.",
  ]
}

test "a name, a reference and a seal go on the record whole, however long" {
  set_time_limit(120s)
  text = "X7".repeat(each(1, 11, 16, 40))
  tab = open_tab("/")
  tab.type("Sorter", text)
  tab.click("Start the shift")
  add_parcel(tab, text, "10", "10")
  tab.click("Begin weigh-back")
  read_tray(tab, "A", "10", "10", text)
  expect downloaded(tab)[2] == "{text},{text},A,Mixed,,10,10.00,0.01,First,{text},09:00,{text},"
}

const unchecked_note =
  "logged but not checked. These figures are in no comparison, so don't rely on them."

test "a logged tray that was mixed with a blank one is named as unchecked, and the shift balances" {
  tab = issued("10", "10")
  sort(tab, "A", ["A"], [("A1", "9", "1.00"), ("A2", "", "")])
  sort(tab, "A", ["A1", "A2"], [("A3", "", "")])
  tab.click("Begin weigh-back")
  read_tray(tab, "A3", "10", "10", "S1")
  expect tab.is_visible("Every stone is accounted for")
  expect tab.texts(css(".unchecked")) == ["A1: {unchecked_note}"]
}

test "one that's weighed back by itself isn't" {
  tab = issued("10", "10")
  sort(tab, "A", ["A"], [("A1", "4", "4"), ("A2", "", "")])
  tab.click("Begin weigh-back")
  read_trays(tab, [("A1", "4", "4"), ("A2", "6", "6")])
  expect tab.is_visible("Every stone is accounted for") and tab.count(css(".unchecked")) == 0
}

test "figures that a stopped shift never got to compare are named too, each in its own parcel" {
  tab = issued("10", "10")
  add_parcel(tab, "ORA-2", "5", "5")
  sort(tab, "B", ["B"], [("B1", "4", "4"), ("B2", "", "")])
  tab.click("Begin weigh-back")
  read_tray(tab, "A", "10", "10", "S1")
  stop(tab)
  skip_to_record(tab)
  expect tab.texts(css(".unchecked")) == ["B, B1: {unchecked_note}"]
}

test "a parcel's comparisons come before its map" {
  tab = referred_record()
  expect tab.count(css(".parcel > :has(table) ~ .map")) == 1
}

test "on paper, and only there, a table of the trays takes the map's place" {
  set_time_limit(120s)
  tab = referred_record()
  expect tab.is_visible(css(".map")) and not tab.is_visible("Trays as logged")
  tab.set_printing(true)
  expect not tab.is_visible(css(".map")) and tab.count(css(".printed-log button")) == 0
  expect rows(tab, ".printed-log") == [
    "A | Mixed | Issued | 83 | 69.83 | Emptied",
    "A1 | Mixed | A | 46 | 41.19 | Emptied",
    "A2 | Mixed | A | 37 | 28.64 | On the bench",
    "A3 | Mixed | A1 | – | – | On the bench",
    "A4 | Mixed | A1 | – | – | On the bench",
  ]
}
