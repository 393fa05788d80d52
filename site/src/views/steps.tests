// What a sorter does on the page, for the other tests to use.
import test_tabs { BrowserTab, css, open_tab }

pub fn start_shift() -> BrowserTab {
  tab = open_tab("/")
  tab.type("Sorter", "Naledi")
  tab.click("Start the shift")
  tab
}

pub fn add_parcel(tab: BrowserTab, reference: Str, stones: Str, carats: Str) {
  tab.click("Add a parcel")
  tab.type("Reference", reference)
  tab.type("Stones", stones)
  tab.type("Carats", carats)
  tab.click("Add parcel")
}

// Returns the rows of the tables in `within`, with a bar between the cells.
pub fn rows(tab: BrowserTab, within: Str, columns: Size) -> List<Text> {
  cells = tab.texts(css("{within} tbody td")).filter(cell => not cell.is_blank())
  cells.chunks(columns).list().map(row => row.join(" | "))
}
