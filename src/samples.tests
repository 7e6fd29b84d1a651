// Helpers for the tests of several modules.
import ./grid { Grid }
import ./keyed { Table }
import ./sheet

// Reads a table whose key column is "sku". A slash ends each row, to keep a case on one line.
pub fn table_of(text: Str) -> Table { keyed.by_name(sheet.parse(text.replace("/", "\n")), "sku") }

pub fn grid_of(original: Str, ours: Str, theirs: Str) -> Grid {
  Grid(table_of(original), table_of(ours), table_of(theirs))
}
