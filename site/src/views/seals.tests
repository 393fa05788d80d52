// A count that's cut short may leave a tray open, and the page can't tell whether it has.
import test_tabs { BrowserTab, css, role }
import ./cases { usual_shift }
import ./steps {
  answer, break_off, count_again, issued, read_tray, read_trays, recheck, sign, sort, stop,
  take_over, verdict,
}

with test_tabs

// Returns the stones, carats and seal of each tray on the tray list.
fn on_tray_list(tab: BrowserTab) -> List<Text> {
  tab.click("Tray list")
  cells = tab.texts(css(".trays td"))
  tab.click("Back to the shift")
  cells.chunks(6).list().map(row => "{row[0]} {row[2]} / {row[3]} {row[5]}")
}

// The sorter is at the notice of a recheck of A1 and A2, which have the seals S1 and S2.
fn at_recheck() -> BrowserTab {
  tab = issued("10", "10.00")
  sort(tab, "A", ["A"], [("A1", "", ""), ("A2", "", "")])
  tab.click("Begin weigh-back")
  read_trays(tab, [("A1", "3", "3.00"), ("A2", "6", "6.00")])
  tab
}

// The latest readings balance.
fn stopped_with_a2_in_hand() -> BrowserTab {
  tab = at_recheck()
  recheck(tab, [("A1", "4", "4.00")], first_seal: 3)
  stop(tab)
  tab
}

test "a stop puts the seal of the tray in hand in doubt, until it's been counted blind" {
  tab = stopped_with_a2_in_hand()
  for _ in 0..2 {
    expect tab.texts(css(".due li")) == ["A2 Seal S2 is in doubt"]
    expect not tab.has_text(css(".hand-over"), "No tray is in doubt")
    tab.reload()
  }

  expect on_tray_list(tab) == ["A1 – / – S3", "A2 – / – –"]
  take_over(tab)
  expect tab.texts(css("#instruction")) == [
    "Seal S2 is in doubt, and may be broken already. Take it off. Then brush the pan clean and press zero.",
  ]
  read_tray(tab, "A2", "6", "6.00", "S4")
  sign(tab, "")
  expect verdict(tab) == ["Cleared"] and on_tray_list(tab) == ["A1 4 / 4.00 S3", "A2 6 / 6.00 S4"]
}

test "if it isn't counted, the shift is closed with a difference, and its reading stands" {
  tab = stopped_with_a2_in_hand()
  take_over(tab)
  break_off(tab)
  sign(tab, "")
  expect tab.texts(role(:alert)) == ["This shift can't be cleared, so it needs a note."]
  tab.click("Cancel")
  sign(tab, "Found open")
  expect verdict(tab) == ["Closed with a difference", "A2's seal, S2, is in doubt."]
  expect tab.is_visible("This shift couldn't be cleared. Leave the trays as they are.")
  expect on_tray_list(tab) == ["A1 4 / 4.00 S3", "A2 6 / 6.00 –"]
}

test "a stop at a recheck's notice doubts the first tray's seal, and no other" {
  tab = at_recheck()
  stop(tab)
  expect tab.texts(css(".due li")) == ["A1 Seal S1 is in doubt", "A2 Seal S2"]
}

test "a recount that's broken off can't be cleared until the tray in hand is counted again" {
  set_time_limit(120s)
  tab = usual_shift()
  read_trays(tab, [("A1", "4", "4.00"), ("A2", "5", "5.00")])
  recheck(tab, [("A2", "5", "5.00")], first_seal: 3)
  take_over(tab)
  read_tray(tab, "A2", "6", "6.00", "S4")
  count_again(tab, ["A1", "A2"])
  for typed in ["0", "3.00", "3"][..each(0, 3)] { answer(tab, typed) }
  break_off(tab)
  expect verdict(tab) == ["Unsigned", "A1's seal, S1, is in doubt."]
  expect tab.is_visible("As it stands, this shift can't be cleared.")
  expect on_tray_list(tab) == ["A1 4 / 4.00 –", "A2 6 / 6.00 S4"]

  count_again(tab, ["A1"])
  expect not tab.has_text(css("#instruction"), "whole")
  read_tray(tab, "A1", "4", "4.00", "S5")
  sign(tab, "")
  expect verdict(tab) == ["Cleared"] and on_tray_list(tab) == ["A1 4 / 4.00 S5", "A2 6 / 6.00 S4"]
}

test "while other trays are counted, the map doesn't call that one sealed" {
  set_time_limit(120s)
  tab = stopped_with_a2_in_hand()
  take_over(tab)
  break_off(tab)
  count_again(tab, ["A1"])
  expect tab.texts(css(".tray .detail")) == ["Emptied", "In hand", "Seal in doubt"]
  expect tab.has_text(css("#instruction"), "Check that seal S3 is whole")
  break_off(tab)
  expect verdict(tab) == ["Unsigned", "A2's seal, S2, is in doubt.", "A1's seal, S3, is in doubt."]
}

test "a very long seal that's in doubt still fits across a sheet" {
  set_time_limit(120s)
  tab = usual_shift()
  read_tray(tab, "A1", "3", "3.00", "0".repeat(200))
  stop(tab)
  take_over(tab)
  break_off(tab)
  tab.resize(700, 1000)
  tab.set_printing(true)
  expect tab.has_text(css(".verdict"), "0, is in doubt.")
  expect not tab.overflows_horizontally(css("html"))
}
