import test_tabs { BrowserTab, css, open_tab, role, wait }
import ./cases { stone_short, stopped_early, stray_stone }
import ./steps { break_off, downloaded, pick_tray, read_tray, rows, sign, take_over }

with test_tabs

const cannot_clear = "As it stands, this shift can't be cleared."

fn verdict(tab: BrowserTab) -> List<Text> { tab.texts(css(".verdict h2, .verdict li")) }

fn says_to_hand_in(tab: BrowserTab) -> Bool { tab.has_text(css("main"), "Hand in") }

fn stone_found() -> BrowserTab {
  tab = stone_short()
  take_over(tab)
  read_tray(tab, "A2", "6", "6.00", "T1")
  tab
}

fn stray_stone_confirmed() -> BrowserTab {
  tab = stray_stone()
  take_over(tab)
  read_tray(tab, "A", "9", "9.78", "T1")
  read_tray(tab, "B", "6", "2.72", "T2")
  tab
}

test "a shift whose stone was found is cleared with no note, and only then says to hand in" {
  tab = stone_found()
  expect verdict(tab) == ["Unsigned"] and not says_to_hand_in(tab)
  expect not downloaded(tab).any(line => line.contains("Signed"))
  wait(5m)
  sign(tab, "")
  tab.reload()
  expect verdict(tab) == ["Cleared"] and says_to_hand_in(tab)
  expect tab.texts(css(".signed, .note")) == ["Signed by Floor Two, Mar 1, 2027, 9:05 AM."]
  expect tab.count(css(".readings tbody tr")) == 5
  expect tab.texts(css(".sorters p, .sorters li")) == [
    "Bench One was referred to a supervisor.",
    "A2 was 1 stone short and 0.80 ct light at the weigh-back.",
  ]
  expect downloaded(tab)[7..] == [
    "Bench One,JWA-1,A2,Mixed,A,5,5.20,0.01,Recheck 2,S4,09:00,Bench One,",
    "Bench One,JWA-1,A2,Mixed,A,6,6.00,0.01,Blind count,T1,09:00,Floor Two,",
    "Bench One,,,,,,,,Signed: Cleared,,09:05,Floor Two,",
  ]
  tab.click("All shifts")
  expect tab.texts(css(".list .badge")) == ["Cleared"]
  expect not tab.is_visible("Continue") and not tab.is_visible("Discard")
}

test "one that still disagrees needs a note, and is closed with each parcel's difference" {
  tab = stray_stone_confirmed()
  expect tab.is_visible(cannot_clear)
  sign(tab, " ")
  expect tab.texts(role(:alert)) == ["This shift can't be cleared, so it needs a note."]
  tab.click("Cancel")
  sign(tab, "Sent to security")
  expect verdict(tab) == [
    "Closed with a difference",
    "A was 1 stone short and 0.22 ct light at the weigh-back.",
    "B was 1 stone over and 0.22 ct heavy at the weigh-back.",
  ]
  expect tab.is_visible("Note: Sent to security") and not says_to_hand_in(tab)
  expect not tab.is_visible(css(".verdict.balanced"))
  expect downloaded(tab).last()
    == "Bench One,,,,,,,,Signed: Closed with a difference,,09:00,Floor Two,Sent to security"
  tab.click("All shifts")
  expect tab.texts(css(".list .badge")) == ["Closed with a difference"]
}

test "an unread tray is a difference, but isn't a loss" {
  tab = stopped_early()
  take_over(tab)
  read_tray(tab, "A2", "37", "28.64", "T1")
  break_off(tab)
  sign(tab, "A4 is locked away")
  expect verdict(tab) == ["Closed with a difference", "A4 is unread."]
}

test "a stopped shift is cleared once it's all been read, and an added tray is blind too" {
  set_time_limit(120s)
  tab = stopped_early()
  pick_tray(tab, "A3")
  take_over(tab)
  read_tray(tab, "A2", "37", "28.64", "T1")
  read_tray(tab, "A3", "20", "20.00", "T2")
  read_tray(tab, "A4", "26", "21.19", "T3")
  sign(tab, "")
  expect verdict(tab) == ["Cleared"]
  expect tab.texts(css(".readings tbody td:nth-child(2)"))
    == ["First", "First", "Blind count", "Blind count", "Blind count"]
}

test "a tab that was open before the signing can do no more" {
  first = stone_found()
  second = open_tab(first.address())
  second.click("Sign")
  sign(first, "")
  expect verdict(second) == ["Cleared"] and second.count(css("main form, .verdict button")) == 0
}

test "the printed record is marked unsigned, and then has the signature" {
  set_time_limit(120s)
  tab = stray_stone_confirmed()
  tab.set_printing(true)
  expect tab.is_visible("Unsigned") and not tab.is_visible("Sign")
  tab.set_printing(false)
  sign(tab, "Sent to security")
  tab.set_printing(true)
  for part in [".verdict h2", ".signed", ".note", ".sorters"] { expect tab.is_visible(css(part)) }
}
