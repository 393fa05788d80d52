import test_tabs { css, open_tab, role }
import ./steps { answer, issued, read_tray, recheck, start_shift, weighing_back }

with test_tabs

test "there's nothing to weigh back without a parcel" {
  expect start_shift().is_disabled("Begin weigh-back")
}

test "each tray on the bench is zeroed, weighed, counted and sealed" {
  tab = weighing_back()
  expect tab.texts(css("form h2")) == ["A2 Mixed"] and tab.is_focused("The empty scale shows")
  answer(tab, "0.00")
  expect tab.is_focused("The stones weigh")
  answer(tab, "28.65")
  expect tab.is_focused("Stones counted")
  answer(tab, "37")
  expect tab.has_text(css("#instruction"), "You found 37 stones · 28.65 ct.")
  answer(tab, "S1")
  expect tab.is_visible("1 of 3 sealed") and tab.is_focused("The empty scale shows")
  expect tab.texts(css(".tray .detail")) == ["Emptied", "Emptied", "Sealed", "In hand", "To weigh"]
  read_tray(tab, "A3", "20", "20.00", "S2")
  read_tray(tab, "A4", "26", "21.19", "S3")
  expect tab.is_visible("Every stone is accounted for")
}

test "weighing waits for the scale to show zero" {
  tab = weighing_back()
  for shown in ["", "0.01", "-0.01"] {
    answer(tab, shown)
    expect tab.has_text(role(:alert), "The empty scale has to show 0.")
  }
}

test "a mistyped weight can be mended before sealing" {
  tab = weighing_back()
  for typed in ["0", "286.4", "37"] { answer(tab, typed) }
  for _ in 0..2 { tab.click("Back") }
  for typed in ["28.64", "37"] { answer(tab, typed) }
  expect tab.has_text(css("#instruction"), "You found 37 stones · 28.64 ct.")
}

test "a seal can't be used twice, however it's spelled" {
  tab = weighing_back()
  read_tray(tab, "A2", "37", "28.64", "BW 001")
  read_tray(tab, "A3", "20", "20.00", "bw001")
  expect tab.has_text(role(:alert), "That seal has been used already")
  answer(tab, "bw002")
  expect tab.is_visible("2 of 3 sealed")
}

test "the log can be reopened only until a tray is sealed" {
  tab = weighing_back()
  tab.click("Back to the log")
  tab.click("Begin weigh-back")
  read_tray(tab, "A2", "37", "28.64", "S1")
  expect not tab.is_visible("Back to the log")
}

test "after a reload, sealed trays stay sealed and the one in hand starts from zero" {
  tab = weighing_back()
  read_tray(tab, "A2", "37", "28.64", "S1")
  for typed in ["0", "20.00"] { answer(tab, typed) }
  tab.reload()
  expect tab.texts(css("form h2")) == ["A3 Mixed"] and tab.is_visible("The empty scale shows")
}

test "a half-read tray that another tab seals isn't carried over to the next tray" {
  first = weighing_back()
  second = open_tab(first.address())
  for typed in ["0", "28.64", "37"] { answer(second, typed) }
  read_tray(first, "A2", "37", "28.64", "S1")
  expect second.texts(css("form h2")) == ["A3 Mixed"] and second.is_visible("The empty scale shows")
}

test "a finer scale takes a third decimal, and allows less" {
  tab = issued("3", "1.234", scale: "0.001 ct")
  tab.click("Begin weigh-back")
  read_tray(tab, "A", "3", "1.232", "S1")
  recheck(tab, [("A", "3", "1.233")], first_seal: 2)
  expect tab.is_visible("Every stone is accounted for")
}

test "an empty tray is read as no stones" {
  tab = weighing_back()
  for _ in 0..3 { answer(tab, "0") }
  expect tab.has_text(css("#instruction"), "You found 0 stones · 0.00 ct.")
}

test "a weight with no stones is refused, and the prompt stays" {
  tab = weighing_back()
  for typed in ["0", "1.19", "0"] { answer(tab, typed) }
  expect tab.has_text(role(:alert), "Something was weighed, so there has to be a stone.")
  expect tab.is_focused("Stones counted") and tab.is_visible("0 of 3 sealed")
  answer(tab, "2")
  expect tab.has_text(css("#instruction"), "You found 2 stones · 1.19 ct.")
}

test "a stone whose weight rounds to nothing is taken" {
  tab = weighing_back()
  for typed in ["0", "0.00", "1"] { answer(tab, typed) }
  expect tab.has_text(css("#instruction"), "You found 1 stone · 0.00 ct.")
}

test "two long seals that differ only at the end are both taken" {
  tab = weighing_back()
  read_tray(tab, "A2", "37", "28.64", "GAB-2027-BENCH-00004171")
  read_tray(tab, "A3", "20", "20.00", "GAB-2027-BENCH-00004172")
  expect tab.is_visible("2 of 3 sealed")
}

test "a space that was pasted or scanned doesn't make a seal, or a new one" {
  space = each("\u{a0}", "\u{2009}")
  tab = weighing_back()
  read_tray(tab, "A2", "37", "28.64", "BW 001")
  read_tray(tab, "A3", "20", "20.00", "BW{space}001")
  expect tab.has_text(role(:alert), "That seal has been used already")
  answer(tab, space)
  expect tab.has_text(role(:alert), "Enter the number that's printed on the seal.")
}
