// Helpers for the tests of several modules.
import ./grid { Grid, Side }
import ./keyed { Table }
import ./sheet { Sheet }

// A slash ends each row, to keep a case on one line.
pub fn sheet_of(text: Str, is_resaved: Bool = false) -> Sheet {
  sheet.parse(text.replace("/", "\n"), is_resaved: is_resaved)
}

// Reads a table whose key column is "sku".
pub fn table_of(text: Str, is_resaved: Bool = false) -> Table {
  keyed.by_name(sheet_of(text, is_resaved), "sku")
}

pub fn grid_of(original: Str, ours: Str, theirs: Str, resaved: [Side] = []) -> Grid {
  Grid(
    table_of(original),
    table_of(ours, resaved.has(:ours)),
    table_of(theirs, resaved.has(:theirs)),
  )
}
