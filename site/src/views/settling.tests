import test_tabs { BrowserTab, css, open_tab, role, wait }
import ./cases { stone_short, stopped_early, stray_stone, usual_shift }
import ./steps {
  answer, break_off, count_again, count_blind, downloaded, pick_tray, read_tray, read_trays,
  recheck, rows, sign, take_over, verdict,
}

with test_tabs

const cannot_clear = "As it stands, this shift can't be cleared."

fn says_to_hand_in(tab: BrowserTab) -> Bool { tab.has_text(css("main"), "Hand in") }

fn stone_found() -> BrowserTab {
  tab = stone_short()
  count_blind(tab, [("A2", "6", "6.00")])
  tab
}

fn stray_stone_confirmed() -> BrowserTab {
  tab = stray_stone()
  count_blind(tab, [("A", "9", "9.78"), ("B", "6", "2.72")])
  tab
}

test "a shift whose stone was found is cleared with no note, and only then says to hand in" {
  tab = stone_found()
  expect verdict(tab) == ["Unsigned"] and not says_to_hand_in(tab)
  expect not downloaded(tab).any(line => line.contains("Signed"))
  wait(5m)
  sign(tab, "")
  tab.reload()
  expect verdict(tab) == ["Cleared"] and says_to_hand_in(tab)
  expect tab.texts(css(".signed, .note")) == ["Signed by Floor Two, Mar 1, 2027, 9:05 AM."]
  expect tab.count(css(".readings tbody tr")) == 5
  expect tab.texts(css(".sorters p, .sorters li")) == [
    "Naledi was referred to a supervisor.",
    "A2 was 1 stone short and 0.80 ct light at the weigh-back.",
  ]
  expect downloaded(tab)[7..] == [
    "Naledi,JWA-1,A2,Mixed,A,5,5.20,0.01,Recheck 2,S4,09:00,Naledi,",
    "Naledi,JWA-1,A2,Mixed,A,6,6.00,0.01,Blind count,T1,09:00,Floor Two,",
    "Naledi,,,,,,,,Signed: Cleared,,09:05,Floor Two,",
  ]
  tab.click("All shifts")
  expect tab.texts(css(".list .badge")) == ["Cleared"]
  expect not tab.is_visible("Continue") and not tab.is_visible("Discard")
}

test "one that still disagrees needs a note, and is closed with each parcel's difference" {
  tab = stray_stone_confirmed()
  expect tab.is_visible(cannot_clear)
  sign(tab, " ")
  expect tab.texts(role(:alert)) == ["This shift can't be cleared, so it needs a note."]
  tab.click("Cancel")
  sign(tab, "Sent to security")
  expect verdict(tab) == [
    "Closed with a difference",
    "A was 1 stone short and 0.22 ct light at the weigh-back.",
    "B was 1 stone over and 0.22 ct heavy at the weigh-back.",
  ]
  expect tab.is_visible("Note: Sent to security") and not says_to_hand_in(tab)
  expect not tab.is_visible(css(".verdict.balanced"))
  expect downloaded(tab).last()
    == "Naledi,,,,,,,,Signed: Closed with a difference,,09:00,Floor Two,Sent to security"
  tab.click("All shifts")
  expect tab.texts(css(".list .badge")) == ["Closed with a difference"]
}

test "a stray stone that's put back is cleared only when both of its trays are counted again" {
  set_time_limit(120s)
  tab = stray_stone_confirmed()
  count_again(tab, ["A"])
  tab.reload()
  expect not ["10.00", "9.78", "2.50", "2.72", "short"].any(it => tab.has_text(css("main"), it))
  read_tray(tab, "A", "10", "10.00", "T3")
  expect tab.is_visible(cannot_clear)
  count_again(tab, ["B"])
  read_tray(tab, "B", "5", "2.50", "T4")
  sign(tab, "")
  expect verdict(tab) == ["Cleared"] and tab.count(css(".sorters li")) == 2
  expect rows(tab, ".readings")[4..] == [
    "A | Blind count | 9 | 9.78 | T1 | 9:00 AM | Floor Two | Rechecked",
    "B | Blind count | 6 | 2.72 | T2 | 9:00 AM | Floor Two | Rechecked",
    "A | Recount (not blind) | 10 | 10.00 | T3 | 9:00 AM | Floor Two | Final",
    "B | Recount (not blind) | 5 | 2.50 | T4 | 9:00 AM | Floor Two | Final",
  ]
}

test "a supervisor's reading takes its allowance from the supervisor's scale" {
  set_time_limit(120s)
  tab = usual_shift()
  read_trays(tab, [("A1", "4", "4.03"), ("A2", "6", "6.00")])
  recheck(tab, [("A1", "4", "4.03")], first_seal: 3)
  tab.type("Supervisor's scale reads to", "0.001 ct")
  count_blind(tab, [("A1", "4", "4.006")])
  expect tab.is_visible(cannot_clear)
  expect rows(tab, ".parcel")[2]
    == "A1 | Weigh-back | 4 stones · 4.00 ct | 4 stones · 4.006 ct | 0 stones · +0.006 ct | ±0.0055 ct from 2 weighings | Disagrees"
  count_again(tab, ["A1"])
  read_tray(tab, "A1", "4", "4.005", "T2")
  sign(tab, "")
  expect verdict(tab) == ["Cleared"]
  expect rows(tab, ".parcel")[0]
    == "Whole parcel | Weigh-back | 10 stones · 10.00 ct | 10 stones · 10.005 ct | 0 stones · +0.005 ct | ±0.0105 ct from 3 weighings | Agrees"
}

test "a recount needs a tray, and can be broken off too" {
  set_time_limit(120s)
  tab = stopped_early()
  take_over(tab)
  break_off(tab)
  count_again(tab, [])
  expect tab.texts(role(:alert)) == ["Pick the trays to count."]
  tab.click("Cancel")
  count_again(tab, ["A3", "A2"])
  expect tab.texts(css(".tray .detail"))[2..] == ["In hand", "To count", "Unread"]
  read_tray(tab, "A2", "37", "28.64", "T1")
  answer(tab, "0")
  break_off(tab)
  expect tab.texts(css(".readings tbody td:nth-child(2)"))
    == ["First", "First", "Recount (not blind)"]
}

test "an unread tray is a difference, but isn't a loss" {
  tab = stopped_early()
  count_blind(tab, [("A2", "37", "28.64")])
  break_off(tab)
  sign(tab, "A4 is locked away")
  expect verdict(tab) == ["Closed with a difference", "A4 is unread."]
}

test "a stopped shift is cleared once it's all been read, and an added tray is blind too" {
  set_time_limit(120s)
  tab = stopped_early()
  pick_tray(tab, "A3")
  count_blind(tab, [("A2", "37", "28.64"), ("A3", "20", "20.00"), ("A4", "26", "21.19")])
  sign(tab, "")
  expect verdict(tab) == ["Cleared"]
  expect tab.texts(css(".readings tbody td:nth-child(2)"))
    == ["First", "First", "Blind count", "Blind count", "Blind count"]
}

test "a tab that was open before the signing can do no more" {
  first = stone_found()
  second = open_tab(first.address())
  second.click("Sign")
  sign(first, "")
  expect verdict(second) == ["Cleared"] and second.count(css("main form, .verdict button")) == 0
}

test "the printed record is marked unsigned, and then has the signature" {
  set_time_limit(120s)
  tab = stray_stone_confirmed()
  tab.set_printing(true)
  expect tab.is_visible("Unsigned") and not tab.is_visible("Sign")
  tab.set_printing(false)
  sign(tab, "Sent to security")
  tab.set_printing(true)
  for part in [".verdict h2", ".signed", ".note", ".sorters"] { expect tab.is_visible(css(part)) }
}
