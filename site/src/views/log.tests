import test_tabs { role }
import ./steps { add_parcel, rows, start_shift }

with test_tabs

test "a parcel is added, mended and removed" {
  tab = start_shift()
  add_parcel(tab, "JWA-1", "10", "12.5")
  expect rows(tab, "main", 6) == ["A | Mixed | Issued | 10 | 12.50 | On the bench"]

  tab.click("Edit figures for A")
  tab.type("Carats", "12.504")
  tab.type("Weighed on a scale that reads to", "0.001 ct")
  tab.click("Save")
  expect rows(tab, "main", 6) == ["A | Mixed | Issued | 10 | 12.504 | On the bench"]

  tab.click("Remove parcel")
  tab.click("Take it out")
  expect rows(tab, "main", 6).is_empty()
}

test "a slip that's mistyped is explained, and what was typed stays" {
  tab = start_shift()
  add_parcel(tab, "", "0", "12.504")
  expect tab.texts(role(:alert)) == ["Enter the reference from the parcel's slip."]
  tab.type("Reference", "JWA-1")
  tab.click("Add parcel")
  expect tab.texts(role(:alert)) == ["There has to be at least one stone."]
  tab.type("Stones", "10")
  tab.click("Add parcel")
  expect tab.texts(role(:alert)) == ["This scale reads in steps of 0.01 ct. Read it again."]
  tab.click("Cancel")
  expect rows(tab, "main", 6).is_empty()
}
