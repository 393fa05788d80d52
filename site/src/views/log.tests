import test_tabs { css, open_tab, role }
import ./steps { add_parcel, issued, rows, sort, sorted_shift, start_shift }

with test_tabs

test "a parcel is added, mended and removed" {
  tab = issued("10", "12.5")
  expect rows(tab, "main") == ["A | Mixed | Issued | 10 | 12.50 | On the bench"]

  tab.click("Edit figures for A")
  tab.type("Carats", "12.504")
  tab.type("Weighed on a scale that reads to", "0.001 ct")
  tab.click("Save")
  expect rows(tab, "main") == ["A | Mixed | Issued | 10 | 12.504 | On the bench"]

  tab.click("Remove parcel")
  tab.click("Take it out")
  expect rows(tab, "main").is_empty()
}

test "a slip that's mistyped is explained, and what was typed stays" {
  tab = start_shift()
  add_parcel(tab, "", "0", "12.504")
  expect tab.texts(role(:alert)) == ["Enter the reference from the parcel's slip."]
  tab.type("Reference", "JWA-1")
  tab.click("Add parcel")
  expect tab.texts(role(:alert)) == ["There has to be at least one stone."]
  tab.type("Stones", "10")
  tab.click("Add parcel")
  expect tab.texts(role(:alert)) == ["This scale reads in steps of 0.01 ct. Read it again."]
  tab.click("Cancel")
  expect rows(tab, "main").is_empty()
}

test "splits and a regrouping are listed, and the last can be undone" {
  tab = sorted_shift()
  before = rows(tab, "main")
  sort(tab, "A", ["A4", "A2"], [("A5", "50", "40")])
  expect rows(tab, "main") == [
    "A | Mixed | Issued | 83 | 69.83 | Emptied",
    "A1 | Mixed | A | 46 | 41.19 | Emptied",
    "A2 | Mixed | A | 37 | 28.64 | Emptied",
    "A3 | Mixed | A1 | – | – | On the bench",
    "A4 | Mixed | A1 | – | – | Emptied",
    "A5 | Mixed | A2 + A4 | 50 | 40.00 | On the bench",
  ]
  tab.click("Undo last split of A")
  tab.click("Take it out")
  expect rows(tab, "main") == before
}

test "removing a tray from the form keeps what was typed for the others" {
  tab = issued("10", "10")
  tab.click("Split or regroup A")
  tab.type("Color of A2", "Cape")
  tab.type("Size of A2", "+11")
  tab.click("Remove A1")
  tab.click("Log it")
  expect rows(tab, "main")[1..] == ["A1 | Cape +11 | A | – | – | On the bench"]
}

test "removing a tray that was added to the form removes only that one" {
  tab = issued("10", "10")
  for button in ["Split or regroup A", "Another tray", "Another tray", "Remove A3", "Log it"] {
    tab.click(button)
  }

  expect tab.texts(css(".tray tspan")) == ["A", "A1", "A2", "A3"]
}

test "a split needs a source, and both of a tray's figures or neither" {
  tab = sorted_shift()
  sort(tab, "A", [], [("A5", "", ""), ("A6", "4", "")])
  expect tab.texts(role(:alert)) == ["Tick the trays that you tipped out."]
  tab.click("Tip out A2")
  tab.click("Log it")
  expect tab.texts(role(:alert)) == ["A6: Enter the weight in carats, such as 12.34."]
}

test "a split that doesn't add up is logged as it is, with a warning" {
  tab = sorted_shift()
  expect tab.count(css(".alert")) == 0
  sort(tab, "A", ["A2"], [("A5", "30", "20"), ("A6", "6", "8.64")])
  expect tab.has_text(css(".alert"), "The figures for A2 → A5 + A6 don't add up.")
}

test "two tabs can't both empty one tray" {
  first = sorted_shift()
  second = open_tab(first.address())
  second.click("Split or regroup A")
  second.click("Tip out A2")
  sort(first, "A", ["A2"], [("A5", "", "")])
  second.click("Log it")
  expect second.has_text(role(:alert), "The shift has moved on")
  expect rows(first, "main").size == 6
  second.click("Tip out A3")
  second.click("Log it")
  expect rows(first, "main").size == 8
}

test "the map has each tray with its logged figures" {
  tab = sorted_shift()
  expect tab.texts(css(".tray tspan")) == ["A", "A1", "A2", "A3", "A4"]
  expect tab.texts(css(".tray .detail")) == [
    "83 stones · 69.83 ct",
    "46 stones · 41.19 ct",
    "37 stones · 28.64 ct",
    "Not logged",
    "Not logged",
  ]
  expect tab.texts(css("[data-tone=emptied] tspan")) == ["A", "A1"]
}

test "a second parcel's splits, figures and undos leave the first alone" {
  tab = sorted_shift()
  first = rows(tab, "main")
  add_parcel(tab, "ORA-2", "10", "10")
  sort(tab, "B", ["B"], [("B1", "1", "1"), ("B2", "", ""), ("B3", "3", "3"), ("B4", "4", "4")])
  sort(tab, "B", ["B3", "B4"], [("B5", "", "")])
  tab.click("Edit figures for B2")
  for field in ["Stones", "Carats"] { tab.type(field, "2") }
  tab.click("Save")
  tab.click("Undo last split of B")
  tab.click("Take it out")
  second: List<Text> = [
    "B | Mixed | Issued | 10 | 10.00 | Emptied",
    "B1 | Mixed | B | 1 | 1.00 | On the bench",
    "B2 | Mixed | B | 2 | 2.00 | On the bench",
    "B3 | Mixed | B | 3 | 3.00 | On the bench",
    "B4 | Mixed | B | 4 | 4.00 | On the bench",
  ]
  expect rows(tab, "main") == first + second
}

test "an undo that's canceled takes nothing out" {
  tab = sorted_shift()
  tab.click("Undo last split of A")
  tab.click("Cancel")
  expect rows(tab, "main").size == 5
}

test "a regrouping gets a warning too, even if only its weight is out" {
  tab = issued("10", "10")
  sort(tab, "A", ["A"], [("A1", "4", "4"), ("A2", "6", "6")])
  sort(tab, "A", ["A1", "A2"], [("A3", "10", "9.98")])
  expect tab.has_text(css(".alert"), "The figures for A1 + A2 → A3 don't add up.")
}

test "figures that come too late for the log are refused in their form" {
  first = sorted_shift()
  second = open_tab(first.address())
  second.click("Edit figures for A4")
  for field in ["Stones", "Carats"] { second.type(field, "2") }
  first.click("Undo last split of A")
  first.click("Take it out")
  second.click("Save")
  expect second.has_text(role(:alert), "The shift has moved on")
}

test "two tabs that undo the same split take out only that one" {
  first = sorted_shift()
  second = open_tab(first.address())
  for tab in [first, second] { tab.click("Undo last split of A") }
  for tab in [first, second] { tab.click("Take it out") }
  expect rows(first, "main").size == 3
  expect second.has_text(css("body"), "The shift has moved on")
}

test "figures for a tray that was undone don't go to the next tray with its code" {
  first = sorted_shift()
  second = open_tab(first.address())
  second.click("Edit figures for A4")
  for field in ["Stones", "Carats"] { second.type(field, "2") }
  first.click("Undo last split of A")
  first.click("Take it out")
  sort(first, "A", ["A2"], [("A3", "30", "20"), ("A4", "7", "8.64")])
  second.click("Save")
  expect rows(first, "main").last() == "A4 | Mixed | A2 | 7 | 8.64 | On the bench"
  expect second.has_text(role(:alert), "The shift has moved on")
}
