import test_tabs { BrowserTab, css, open_tab }
import ./steps { answer, sign, stop, take_over, verdict }

with test_tabs

fn after_first_round(drill: Str) -> BrowserTab {
  tab = open_tab("/")
  tab.click(drill)
  for _ in 0..6 { tab.click("Do this tray for me") }
  tab
}

fn recheck_for_me(tab: BrowserTab, trays: List<Text>) {
  expect tab.texts(css(".list .code")) == trays
  tab.click("Begin the recheck")
  for _ in trays { tab.click("Do this tray for me") }
}

test "the practice bench shows a weight to read, stones to count and a seal" {
  tab = open_tab("/")
  tab.click("The stone in the scoop")
  answer(tab, "0")
  expect tab.texts(css(".display")) == ["6.42 ct"]
  answer(tab, "6.42")
  expect tab.count(css(".stone")) == 13
  answer(tab, "13")
  expect tab.texts(css(".scene .number")) == ["7301"]
  answer(tab, "7302")
  for _ in 0..2 { tab.click("Do this tray for me") }
  expect tab.is_visible("3 of 6 sealed")
}

test "the stone in the scoop turns up on the recheck" {
  tab = after_first_round("The stone in the scoop")
  recheck_for_me(tab, ["A3", "A4"])
  expect tab.is_visible("Every stone is accounted for")
}

test "the stray stone shows in both parcels" {
  tab = after_first_round("The stray stone")
  recheck_for_me(tab, ["A7", "B1"])
  take_over(tab)
  for _ in 0..2 { tab.click("Do this tray for me") }
  expect tab.texts(css(".verdict li")) == [
    "A2 → A6 + A7 was 1 stone short and 0.22 ct light at the weigh-back.",
    "B1 was 1 stone over and 0.22 ct heavy at the weigh-back.",
  ]
}

test "the swapped stone shows only in a weight" {
  tab = after_first_round("The swapped stone")
  recheck_for_me(tab, ["B2"])
  take_over(tab)
  tab.click("Do this tray for me")
  expect tab.texts(css(".verdict li")) == ["B2 was 0.21 ct light at the weigh-back."]
}

test "a drill leads into the supervisor's count, and on to a signature" {
  tab = after_first_round("The swapped stone")
  recheck_for_me(tab, ["B2"])
  take_over(tab)
  tab.click("Do this tray for me")
  sign(tab, "Swapped")
  expect verdict(tab) == ["Closed with a difference", "B2 was 0.21 ct light at the weigh-back."]
  for button in ["All shifts", "Discard", "Discard it"] { tab.click(button) }
  expect tab.count(css(".list li")) == 0
}

test "a practice bench with nothing missing is cleared on any scale" {
  (scale, b1) = each(("0.01 ct", "5.31"), ("0.005 ct", "5.310"), ("0.001 ct", "5.312"))
  tab = open_tab("/")
  tab.click("The stone in the scoop")
  stop(tab)
  tab.type("Supervisor's scale reads to", scale)
  take_over(tab)
  for _ in 0..6 { tab.click("Do this tray for me") }
  sign(tab, "")
  expect tab.is_visible("Cleared") and tab.texts(css(".readings tbody td:nth-child(4)"))[4] == b1
}
