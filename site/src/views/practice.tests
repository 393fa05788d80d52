import test_tabs { BrowserTab, css, open_tab }
import ./steps { answer, skip_to_record }

with test_tabs

fn after_first_round(drill: Str) -> BrowserTab {
  tab = open_tab("/")
  tab.click(drill)
  for _ in 0..6 { tab.click("Do this tray for me") }
  tab
}

fn recheck(tab: BrowserTab, trays: List<Text>) {
  expect tab.texts(css(".list .code")) == trays
  tab.click("Begin the recheck")
  for _ in trays { tab.click("Do this tray for me") }
}

test "the practice bench shows a weight to read, stones to count and a seal" {
  tab = open_tab("/")
  tab.click("The stone in the scoop")
  answer(tab, "0")
  expect tab.texts(css(".display")) == ["6.42 ct"]
  answer(tab, "6.42")
  expect tab.count(css(".stone")) == 13
  answer(tab, "13")
  expect tab.texts(css(".scene .number")) == ["7301"]
  answer(tab, "7302")
  for _ in 0..2 { tab.click("Do this tray for me") }
  expect tab.is_visible("3 of 6 sealed")
}

test "the stone in the scoop turns up on the recheck" {
  tab = after_first_round("The stone in the scoop")
  recheck(tab, ["A3", "A4"])
  expect tab.is_visible("Every stone is accounted for")
}

test "the stray stone shows in both parcels" {
  tab = after_first_round("The stray stone")
  recheck(tab, ["A7", "B1"])
  skip_to_record(tab)
  expect tab.texts(css(".verdict li")) == [
    "A2 → A6 + A7 was 1 stone short and 0.22 ct light at the weigh-back.",
    "B1 was 1 stone over and 0.22 ct heavy at the weigh-back.",
  ]
}

test "the swapped stone shows only in a weight" {
  tab = after_first_round("The swapped stone")
  recheck(tab, ["B2"])
  skip_to_record(tab)
  expect tab.texts(css(".verdict li")) == ["B2 was 0.21 ct light at the weigh-back."]
}
