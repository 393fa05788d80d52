// What the page's tables share.
import extra/data_table

// A record is read and printed whole, so its tables have only one page.
pub const all_rows = data_table.Query { page_size: 1_000_000 }
