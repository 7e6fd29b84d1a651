// Says what one person did to their copy, so that a wrongly recognized rename doesn't go unseen.
import ./grid { Grid, Side }
import ./reformat

pub fn changes(grid: Grid, side: Side) -> List<Text> {
  row_changes(grid, side) + column_changes(grid, side)
}

fn column_changes(grid: Grid, side: Side) -> List<Text> {
  grid.columns.filter_map(column => {
    if grid.edited_name(side, column) is some(name) {
      "renamed the column \"{column.label}\" to \"{name}\""
    } else if column.is_added_by(side) {
      "added the column \"{column.label}\""
    } else if column.is_deleted_by(side) {
      "deleted the column \"{column.label}\""
    } else {
      none
    }
  })
}

fn row_changes(grid: Grid, side: Side) -> List<Text> {
  // These are counted together, since fetching a sorted copy's rows is most of the work.
  var changed = 0, reformatted = 0
  for row in grid.rows {
    if row.original is none { continue }
    if grid.is_row_edited(side, row) { changed += 1 }
    reformatted += grid.columns.count(column => grid.looks_reformatted(side, row, column))
  }

  added = grid.rows.count(row => row.is_added_by(side))
  deleted = grid.rows.count(row => row.is_deleted_by(side))
  ["changed {changed.with_noun("row", "rows")}, added {added} and deleted {deleted}"]
    + reformatting(grid, side, reformatted)
}

fn reformatting(grid: Grid, side: Side, count: Int) -> List<Text> {
  if grid.copy_of(side).sheet.is_resaved {
    ["had {count.with_noun("cell", "cells")} reformatted"]
  } else if count > 0 or has_reformatted_new_key(grid, side) {
    ["looks reformatted. If a spreadsheet did that, run this again with --resaved {side.name}"]
  } else {
    []
  }
}

fn has_reformatted_new_key(grid: Grid, side: Side) -> Bool {
  added =
    Set.of(grid.rows.filter_map(row => if row.is_added_by(side) { row.label[..] } else { none }))
  mark = grid.copy_of(side).sheet.mark()
  not added.is_empty()
    and grid.original.row_of.any(
      (key, _) => reformat.reformattings(key, mark).any(text => added.has(text))
    )
}
