// The spec's rules in terms of the tables' own keys and headings. Unlike the claims in
// conflicts.stet and merge.stet, these don't take the grid's word for which columns are the same.
import ./conflicts
import ./grid { Column, Grid, Place, Side }
import ./keyed { Table }
import ./renames
import ./terms { changed, deleted_by_either, row_changed, stands_for }

// True if the copy has just the original's keys and headings, with the same text under each pair.
// If it was resaved, any of its keys and cells may have been reformatted.
spec fn is_reordering(original: Table, edited: Table) -> Bool {
  (every key: Text { original.row_of.has(key) == edited.row_of.has(key) })
    and (every before in 0..original.sheet.names.size {
      any after in 0..edited.sheet.names.size {
        renames.is_untouched(original, before, edited, after)
      }
    })
    and every name in edited.sheet.names { original.sheet.names.has(name) }
}

// Someone who only reorders or resaves their copy hasn't added, deleted, renamed or changed a
// thing.
pub proof fn reordering_is_no_edit(grid: Grid, side: Side) {
  require is_reordering(grid.original, grid.copy_of(side))

  claim every row in grid.rows { not row.is_added_by(side) and not row.is_deleted_by(side) }
  claim every column in grid.columns {
    not column.is_added_by(side) and not column.is_deleted_by(side)
  }

  claim every column in grid.columns {
    if column.on(side) is some(place) {
      place is :stored(at) and grid.copy_of(side).sheet.names[at] == column.label
    }
  }

  claim every row in grid.rows {
    every column in grid.columns { not changed(grid, side, row, column) }
  }

  prove every column in grid.columns { is_carried_over(grid, side, column) } by {
    column_is_carried_over(grid, side, column)
  }
}

spec fn is_carried_over(grid: Grid, side: Side, column: Column) -> Bool {
  if column.original is some(before) {
    column.on(side) is some(:stored(after))
      and renames.is_untouched(grid.original, before, grid.copy_of(side), after)
  } else {
    column.on(side) is none
  }
}

proof fn column_is_carried_over(grid: Grid, side: Side, column: Column) {
  require is_reordering(grid.original, grid.copy_of(side)), grid.columns.has(column)
  claim is_carried_over(grid, side, column)

  spec edited = grid.copy_of(side)
  if column.original is some(before) {
    prove any after in 0..edited.sheet.names.size {
      renames.is_untouched(grid.original, before, edited, after)
    }
  } else if column.on(side) is some(:stored(after)) {
    if grid.original.sheet.names.find(edited.sheet.names[after]) is some(before) {
      prove renames.is_untouched(grid.original, before, edited, after)
    }
  }
}

// However the columns were matched, text that's new to a row never goes with that row unasked.
pub proof fn new_text_outlasts_a_deletion(grid: Grid, side: Side, r: Size, text: Text) {
  require r < grid.rows.size, text != ""
  require grid.rows[r].ours is none or grid.rows[r].theirs is none
  require grid.rows[r].original is some(at) and every cell in grid.original.sheet.rows[at] {
    not stands_for(grid.copy_of(side).sheet, text, cell)
  }

  require grid.rows[r].on(side) is some(at) and grid.copy_of(side).sheet.rows[at].has(text)

  claim if conflicts.all(grid) returns found { found.has(:row(r)) }

  spec row = grid.rows[r]
  if row.on(side) is some(at) and grid.copy_of(side).sheet.rows[at].find(text) is some(c) {
    prove any column in grid.columns { column.on(side) == Place.stored(c) }
    prove every column in grid.columns {
      if column.on(side) == Place.stored(c) { changed(grid, side, row, column) }
    }
  }

  prove deleted_by_either(row) and row_changed(grid, row)
}

// Nor does a row go unasked once one of its texts is gone, however the columns were matched. The
// exception is a named column that was deleted, with no new one that it could have become.
pub proof fn lost_text_outlasts_a_deletion(grid: Grid, side: Side, r: Size, column: Column) {
  require r < grid.rows.size, grid.columns.has(column)

  spec row = grid.rows[r]

  require deleted_by_either(row), terms.before(grid, row, column) != ""
  require row.on(side) is some(at)
    and at < grid.copy_of(side).sheet.rows.size
    and every cell in grid.copy_of(side).sheet.rows[at] {
      not stands_for(grid.copy_of(side).sheet, cell, terms.before(grid, row, column))
    }

  claim if conflicts.all(grid) returns found and not found.has(:row(r)) {
    not terms.has_line(side, column) and column.label != "" and not terms.added_a_column(grid, side)
  }
}

spec fn other_than(side: Side) -> Side {
  if side == :ours { :theirs } else { :ours }
}

// A cell that one side left alone, or only had reformatted, is no conflict. The merged table has
// the original's text there, or else a change of the other side's.
pub proof fn reformatting_never_arrives(grid: Grid, side: Side, r: Size, c: Size, merged: Text) {
  require r < grid.rows.size, c < grid.columns.size

  spec row = grid.rows[r]
  spec column = grid.columns[c]

  require terms.after(grid, side, row, column) is some(text)
    and stands_for(grid.copy_of(side).sheet, text, terms.before(grid, row, column))
  require terms.is_merged(merged, grid, row, column, none)

  claim if conflicts.all(grid) returns found { not found.has(:cell(r, c)) }
  claim merged == terms.before(grid, row, column)
    or terms.after(grid, other_than(side), row, column) == merged
      and not stands_for(
        grid.copy_of(other_than(side)).sheet,
        merged,
        terms.before(grid, row, column),
      )
}

// Any other text that only one side wrote arrives exactly, and conflicts with deleting its row.
pub proof fn real_edit_arrives(grid: Grid, side: Side, r: Size, column: Column, text: Text) {
  require r < grid.rows.size, grid.columns.has(column)

  spec row = grid.rows[r]

  require terms.after(grid, side, row, column) == text
  require not stands_for(grid.copy_of(side).sheet, text, terms.before(grid, row, column))
  require not changed(grid, other_than(side), row, column)

  claim every merged: Text {
    terms.is_merged(merged, grid, row, column, none) == (merged == text)
  }

  claim if conflicts.all(grid) returns found { found.has(:row(r)) == deleted_by_either(row) }
}
