// Trays that hold more than their stones' last weighings, though every total matches.
import test_tabs { BrowserTab, css }
import ./steps {
  break_off, correct, count_blind, issued, open_saved, read_tray, read_trays, read_twice, recheck,
  rows, sign, sort, stop, take_over, verdict,
}

with test_tabs

fn blank_trays(codes: [Str]) -> List<(Str, Str, Str)> { codes.map(code => (code, "", "")) }

const balanced: List<Text> = ["Every stone is accounted for"]

// A3 came only from A1, which had 2 stones of 2.00 ct, and A5 has the rest.
fn two_and_eight() -> BrowserTab {
  tab = issued("10", "10.00")
  sort(tab, "A", ["A"], [("A1", "2", "2.00"), ("A2", "8", "8.00")])
  sort(tab, "A", ["A1"], blank_trays(["A3", "A4"]))
  sort(tab, "A", ["A2", "A4"], blank_trays(["A5"]))
  tab.click("Begin weigh-back")
  tab
}

const swapped: List<(Str, Str, Str)> = [("A3", "9", "9.00"), ("A5", "1", "1.00")]

test "two trays whose labels were swapped are rechecked blind, and balance once they're put right" {
  tab = two_and_eight()
  read_trays(tab, swapped)
  expect tab.texts(css(".list .code")) == ["A3", "A5"]
  expect not [".00", " stones", "more than"].any(figure => tab.has_text(css("main"), figure))
  recheck(tab, [("A3", "1", "1.00"), ("A5", "9", "9.00")], first_seal: 3)
  expect verdict(tab) == balanced
}

test "if they read as before, both are counted blind, and the record names the excess" {
  tab = two_and_eight()
  read_twice(tab, swapped)
  expect tab.is_visible("Call a supervisor") and tab.texts(css(".due .code")) == ["A3", "A5"]
  count_blind(tab, swapped)
  expect tab.is_visible("As it stands, this shift can't be cleared.")
  sign(tab, "Sent to security")

  excess = "A3 has 7 stones and 7.00 ct more than there was in A1."
  expect verdict(tab) == ["Closed with a difference", excess]
  expect tab.texts(css(".sorters li")) == [excess]
  expect rows(tab, ".parcel") == [
    "Whole parcel | Weigh-back | 10 stones · 10.00 ct | 10 stones · 10.00 ct | 0 stones · 0.00 ct | ±0.015 ct from 3 weighings | Agrees",
    "A → A1 + A2 | Split | 10 stones · 10.00 ct | 10 stones · 10.00 ct | 0 stones · 0.00 ct | ±0.015 ct from 3 weighings | Agrees",
    "A1 + A2 → A3 + A5 | Weigh-back | 10 stones · 10.00 ct | 10 stones · 10.00 ct | 0 stones · 0.00 ct | ±0.020 ct from 4 weighings | Disagrees",
  ]
  expect tab.texts(css("[data-tone=wrong] tspan")) == ["A1", "A2", "A3", "A4", "A5"]
}

test "a tray may have all that its source had, to within rounding" {
  tab = two_and_eight()
  read_trays(tab, [("A3", "2", "2.01"), ("A5", "8", "7.99")])
  expect verdict(tab) == balanced
}

test "but not a step or a stone more" {
  (a3, a5) = each((("2", "2.02"), ("8", "7.98")), (("3", "2.00"), ("7", "8.00")))
  tab = two_and_eight()
  read_trays(tab, [("A3", a3.0, a3.1), ("A5", a5.0, a5.1)])
  expect tab.is_visible("Begin the recheck") and tab.texts(css(".list .code")) == ["A3", "A5"]
}

test "the excess is named beside a difference in the totals, unless that shows it already" {
  excess = "A3 has 7 stones and 7.00 ct more than there was in A1."
  (a5, fault, more) = each<(Str, Str, List<Text>)>(
    ("0", "1 stone short and 1.00 ct light", [excess]),
    ("2", "1 stone over and 1.00 ct heavy", [excess]),
    ("8", "7 stones over and 7.00 ct heavy", []),
  )
  found = [swapped[0], ("A5", a5, a5)]
  tab = two_and_eight()
  read_trays(tab, found)
  stop(tab)
  count_blind(tab, found)
  expect verdict(tab)[1] == "A1 + A2 → A3 + A5 was {fault} at the weigh-back."
  expect verdict(tab)[2..] == more
}

test "a branch doesn't disagree until it's fully read" {
  tab = two_and_eight()
  read_trays(tab, swapped[..1])
  stop(tab)
  expect tab.texts(css(".due .code")) == ["A5"]
  take_over(tab)
  break_off(tab)
  expect verdict(tab) == ["Unsigned", "A5 is unread."]
}

const saved_as_balanced: Str = embed "../rules/samples/older_swapped_labels_balanced.json"
const saved_as_cleared: Str = embed "../rules/samples/older_swapped_labels_cleared.json"

test "a shift that had already passed with swapped labels keeps its verdict, above a note" {
  (saved, headline) = each((saved_as_balanced, balanced[0][..]), (saved_as_cleared, "Cleared"))
  tab = open_saved(saved)
  expect verdict(tab) == [headline] and tab.has_text(css(".verdict.balanced"), "Hand in")
  expect tab.texts(css(".parcel .badge")) == ["Agrees", "Agrees", "Agrees"]
  expect tab.texts(css(".older")) == [
    "The verdict stands, but is from before the page checked for this: A3 has 7 stones and 7.00 ct more than there was in A1.",
  ]
}

// Returns the log's warnings too, as they were before the trays were tipped back together.
fn eight_and(stones: Str) -> (BrowserTab, List<Text>) {
  tab = issued("10", "10.00")
  sort(tab, "A", ["A"], blank_trays(["A1", "A2"]))
  sort(tab, "A", ["A1"], [("A3", "8", "8.00"), ("A4", "", "")])
  sort(tab, "A", ["A2"], [("A5", stones, "{stones}.00"), ("A6", "", "")])
  warnings = tab.texts(css(".alert"))
  sort(tab, "A", ["A3", "A4", "A5", "A6"], blank_trays(["A7"]))
  tab.click("Begin weigh-back")
  read_tray(tab, "A7", "10", "10.00", "S1")
  (tab, warnings)
}

test "two splits that log more than the parcel had are warned of, and referred with no recheck" {
  (tab, warnings) = eight_and("8")
  excess = "A3 + A5 was logged with 6 stones and 6.00 ct more than there was in A."
  expect warnings
    == ["{excess} Look for a typing mistake now, or the shift will go to a supervisor."]
  expect tab.is_visible("Call a supervisor") and tab.count(css(".due li")) == 0
  take_over(tab)
  expect verdict(tab) == ["Unsigned", excess]
  correct(tab, "A5", "2", "2.00", "Mistyped")
  sign(tab, "")
  expect verdict(tab) == ["Cleared"] and tab.texts(css(".sorters li")) == [excess]
}

test "two that log just what it had aren't" {
  (tab, warnings) = eight_and("2")
  expect warnings == [] and verdict(tab) == balanced
}

// A9 comes from A1 and A2, A10 from A2 and A3, and A11 from A3 and A4. Those had ten stones each.
fn shared_sources() -> BrowserTab {
  tab = issued("40", "40.00")
  sort(tab, "A", ["A"], ["A1", "A2", "A3", "A4"].map(code => (code, "10", "10.00")))
  sort(tab, "A", ["A2"], blank_trays(["A5", "A6"]))
  sort(tab, "A", ["A3"], blank_trays(["A7", "A8"]))
  sort(tab, "A", ["A1", "A5"], blank_trays(["A9"]))
  sort(tab, "A", ["A6", "A7"], blank_trays(["A10"]))
  sort(tab, "A", ["A4", "A8"], blank_trays(["A11"]))
  tab.click("Begin weigh-back")
  tab
}

test "trays that each fit their own sources can't together have more than they share" {
  tab = shared_sources()
  found = [("A9", "16", "16.00"), ("A10", "16", "16.00"), ("A11", "8", "8.00")]
  read_trays(tab, found)
  expect tab.texts(css(".list .code")) == ["A9", "A10", "A11"]
  recheck(tab, found, first_seal: 4)
  count_blind(tab, found)
  expect verdict(tab)
    == ["Unsigned", "A9 + A10 have 2 stones and 2.00 ct more than there was in A1 + A2 + A3."]
}

test "they can have all of it" {
  tab = shared_sources()
  read_trays(tab, [("A9", "15", "15.00"), ("A10", "15", "15.00"), ("A11", "10", "10.00")])
  expect verdict(tab) == balanced
}
