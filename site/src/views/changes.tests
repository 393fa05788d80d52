import test_tabs { css, role, wait }
import ./steps {
  add_parcel, downloaded, edit_figures, issued, read_tray, rows, skip_to_record, sort, stop,
}

with test_tabs

test "a slip that's changed to fit the bench balances, with the change on the record" {
  tab = issued("10", "10.00")
  for button in ["Begin weigh-back", "Back to the log"] { tab.click(button) }
  wait(5m)
  edit_figures(tab, "A", "9", "9.20")
  wait(5m)
  tab.click("Begin weigh-back")
  figures = ["10 stones", "10.00", "9 stones", "9.20"]
  expect not figures.any(figure => tab.has_text(css("main"), figure))
  read_tray(tab, "A", "9", "9.20", "S1")
  tab.reload()

  expect tab.is_visible("Every stone is accounted for")
  expect tab.texts(css(".verdict .slip")) == ["A's slip figures were changed (JWA-1)."]
  expect figures.all(figure => tab.has_text(css("main"), figure))
  expect rows(tab, ".changes")
    == ["A | JWA-1 | 10 stones · 10.00 ct | Changed to 9 stones · 9.20 ct | 9:05 AM | Naledi"]
  expect downloaded(tab)[1..] == [
    "Naledi,JWA-1,A,Mixed,,9,9.20,0.01,Issued,,,Naledi,",
    "Naledi,JWA-1,A,,,10,10.00,0.01,Changed to 9 stones · 9.20 ct,,09:05,Naledi,",
    "Naledi,JWA-1,A,Mixed,,9,9.20,0.01,First,S1,09:10,Naledi,",
  ]
}

test "figures that are blanked or taken out are listed, and ones that are filled in or kept aren't" {
  tab = issued("10", "10.00")
  sort(tab, "A", ["A"], [("A1", "4", "4.00"), ("A2", "", "")])
  for button in ["Edit figures for A1", "Save", "Edit figures for A2", "Save"] { tab.click(button) }
  edit_figures(tab, "A2", "6", "6.00")
  edit_figures(tab, "A1", "", "")
  expect tab.texts(css(".tray .detail"))
    == ["10 stones · 10.00 ct", "Not logged", "6 stones · 6.00 ct"]
  edit_figures(tab, "A", "", "")
  expect tab.texts(role(:alert)) == ["The slip's figures can't be left blank."]
  wait(1m)
  for button in ["Cancel", "Undo last split of A", "Take it out"] { tab.click(button) }
  add_parcel(tab, "ORA-2", "5", "2.50")
  wait(1m)
  for button in ["Remove parcel", "Take it out", "Begin weigh-back"] { tab.click(button) }
  read_tray(tab, "A", "10", "10.00", "S1")

  expect tab.is_visible("Every stone is accounted for")
  expect rows(tab, ".changes") == [
    "A1 | JWA-1 | 4 stones · 4.00 ct | Blanked | 9:00 AM | Naledi",
    "A2 | JWA-1 | 6 stones · 6.00 ct | Taken out | 9:01 AM | Naledi",
    "B | ORA-2 | 5 stones · 2.50 ct | Taken out | 9:02 AM | Naledi",
  ]
  expect tab.texts(css(".slip")) == ["B's slip figures were taken out with their parcel (ORA-2)."]
  expect downloaded(tab)[2..5] == [
    "Naledi,JWA-1,A1,,,4,4.00,0.01,Blanked,,09:00,Naledi,",
    "Naledi,JWA-1,A2,,,6,6.00,0.01,Taken out,,09:01,Naledi,",
    "Naledi,ORA-2,B,,,5,2.50,0.01,Taken out,,09:02,Naledi,",
  ]
}

test "emptying just one field blanks nothing" {
  (stones, carats) = each(("4", ""), ("", "4"))
  tab = issued("10", "10")
  sort(tab, "A", ["A"], [("A1", "4", "4"), ("A2", "", "")])
  edit_figures(tab, "A1", stones, carats)
  expect tab.has_text(role(:alert), "Enter the")
  expect tab.texts(css(".tray .detail"))[1] == "4 stones · 4.00 ct"
}

test "a change of scale is spelled out, and a removed parcel keeps its own reference" {
  tab = issued("10", "10", scale: "0.005 ct")
  tab.click("Edit figures for A")
  tab.type("Weighed on a scale that reads to", "0.001 ct")
  for button in ["Save", "Remove parcel", "Take it out"] { tab.click(button) }
  add_parcel(tab, "ORA-2", "5", "5")
  for button in ["Begin weigh-back", "Stop for a supervisor", "Stop"] { tab.click(button) }
  skip_to_record(tab)
  expect rows(tab, ".changes") == [
    "A | JWA-1 | 10 stones · 10.000 ct on a 0.005 ct scale | Changed to 10 stones · 10.000 ct on a 0.001 ct scale | 9:00 AM | Naledi",
    "A | JWA-1 | 10 stones · 10.000 ct | Taken out | 9:00 AM | Naledi",
  ]
  expect downloaded(tab)[3] == "Naledi,JWA-1,A,,,10,10.000,0.001,Taken out,,09:00,Naledi,"
}

test "every figure that was logged is on the record, however early the weigh-back stops" {
  tab = issued("30", "30")
  sort(tab, "A", ["A"], [("A1", "11", "11"), ("A2", "7", "7"), ("A3", "13", "13")])
  edit_figures(tab, "A3", "12", "12")
  add_parcel(tab, "ORA-2", "5", "5")
  tab.click("Begin weigh-back")
  for code in ["A1", "A2", "A3"][..each(0..=3)] { read_tray(tab, code, "1", "1", code) }
  stop(tab)
  skip_to_record(tab)
  for count in [30, 11, 7, 13, 12, 5] {
    expect tab.has_text(css("main"), "{count} stones · {count}.00 ct")
  }

  expect tab.texts(css(".unread")).last()
    == "B wasn't weighed back, and was logged as 5 stones · 5.00 ct."
}

test "a log that was never changed says so" {
  tab = issued("10", "10")
  tab.click("Begin weigh-back")
  read_tray(tab, "A", "10", "10", "S1")
  expect tab.has_text(css(".changes"), "No change was recorded.") and tab.count(css(".slip")) == 0
}

test "a slip that was changed and changed back is named, once" {
  tab = issued("10", "10")
  edit_figures(tab, "A", "9", "9")
  edit_figures(tab, "A", "10", "10")
  tab.click("Begin weigh-back")
  read_tray(tab, "A", "10", "10", "S1")
  expect tab.texts(css(".verdict .slip")) == ["A's slip figures were changed (JWA-1)."]
}
