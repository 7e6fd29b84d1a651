// Helpers for the tests of several modules.
import ./conflicts { Conflict }
import ./grid { Grid, Side }
import ./keyed { Table }
import ./merge { Answer }
import ./sheet { Sheet }

// A slash ends each row, to keep a case on one line.
pub fn sheet_of(text: Str, is_resaved: Bool = false) -> Sheet {
  sheet.parse(text.replace("/", "\n"), is_resaved: is_resaved)
}

// Reads a table whose key column is "sku".
pub fn table_of(text: Str) -> Table { keyed.by_name(sheet_of(text), "sku") }

pub fn copy_of(original: Table, text: Str, is_resaved: Bool) -> Table {
  keyed.by_name(sheet_of(text, is_resaved), "sku", original.row_of)
}

pub fn grid_of(original: Str, ours: Str, theirs: Str, resaved: [Side] = []) -> Grid {
  first = table_of(original)
  var our_copy = copy_of(first, ours, resaved.has(:ours))
  var their_copy = copy_of(first, theirs, resaved.has(:theirs))
  our_copy = keyed.match_new_keys(our_copy, first, their_copy)
  their_copy = keyed.match_new_keys(their_copy, first, our_copy)
  Grid(first, our_copy, their_copy)
}

// The merged table under these answers, written as the sample tables are.
pub fn merged_text(grid: Grid, answers: [(Conflict, Answer)] = []) -> Text {
  merge.merged(grid, Map.of_pairs(answers)).map(row => row.join(",")).join("/")
}
