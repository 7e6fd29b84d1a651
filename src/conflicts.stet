// Works out which of the two sides' changes combine, and which collide. No answer counts here.
import ./grid { Column, Grid, Line, Row, Side }
import ./lists
import ./terms {
  agreed, changed_differently, deleted_by_either, is_disputed_column, is_disputed_row,
  is_merged_name, renamed,
}

// The numbers are positions in the grid's rows and columns.
pub type Conflict =
  | column(Size)                   // One side deleted the column, and the other changed it.
  | name(Size)                     // The column has two new names, or one that's taken.
  | row(Size)                      // One side deleted the row, and the other changed it.
  | cell(row: Size, column: Size)  // The two sides changed the cell in different ways.

pub type Fate = kept | deleted | disputed

fn fate<At>(line: Line<At>, is_changed_by: fn(Side) -> Bool) -> Fate {
  if line.is_deleted_by(:ours) {
    if is_changed_by(:theirs) { :disputed } else { :deleted }
  } else if line.is_deleted_by(:theirs) {
    if is_changed_by(:ours) { :disputed } else { :deleted }
  } else {
    :kept
  }
}

pub fn row_fate(grid: Grid, row: Row) -> Fate {
  claim (result == :kept) == not deleted_by_either(row)
  claim (result == :disputed) == is_disputed_row(grid, row)

  fate(row, side => grid.is_row_edited(side, row) or not grid.maybe_emptied(side, row).is_empty())
}

pub fn column_fate(grid: Grid, column: Column) -> Fate {
  claim (result == :kept) == not deleted_by_either(column)
  claim (result == :disputed) == is_disputed_column(grid, column)

  fate(column, side => {
    grid.edited_name(side, column) is not none
      or grid.rows.any(row => grid.edited_text(side, row, column) is not none)
  })
}

// Returns the text that has both sides' edits, or none if they collide.
fn combine(original: Str, ours: Str?, theirs: Str?) -> Str? {
  if ours is some(mine) and theirs is some(other) and mine != other { return none }
  ours else theirs else original
}

pub fn combined_cell(grid: Grid, row: Row, column: Column) -> Str? {
  claim (result is none) == changed_differently(grid, row, column)
  claim if result is some(text) { agreed(grid, row, column) == text }

  ours = grid.edited_text(:ours, row, column)
  theirs = grid.edited_text(:theirs, row, column)
  if ours is some(mine) and theirs is some(other) {
    if grid.theirs.sheet.has_reformatted(other, mine) { return mine }
    if grid.ours.sheet.has_reformatted(mine, other) { return other }
  }

  combine(grid.original_text(row, column), ours, theirs)
}

// Returns each column's name, or none if that's disputed. A disputed column goes by its label for
// now, which may take that name from another column in turn.
pub fn combined_names(grid: Grid) -> List<Str?> {
  claim result.size == grid.columns.size
  claim every c, column in grid.columns {
    if result[c] is some(name) { is_merged_name(name, grid, column) } else { renamed(grid, column) }
  }

  var names = grid.columns.map(
    column => combine(
      column.label,
      grid.edited_name(:ours, column),
      grid.edited_name(:theirs, column),
    )
  )

  loop {
    invariant names.size == grid.columns.size and every c, column in grid.columns {
      if names[c] is some(name) {
        is_merged_name(name, grid, column)
      } else {
        renamed(grid, column)
      }
    }

    var uses = Map<Text, Int>()
    for c, column in grid.columns { uses.increment(names[c] else column.label) }
    taken = lists.indexes_where(
      names.size,
      c => names[c] is some(name) and name != grid.columns[c].label and uses[name] > 1,
    )

    if taken.is_empty() { return names }
    for c in taken { names[c] = none }
  }
}

pub fn all(grid: Grid) -> List<Conflict> {
  // A row is a conflict exactly when one side deleted it, and the other changed it or may have.
  claim every r, row in grid.rows { result.has(:row(r)) == is_disputed_row(grid, row) }

  // A cell is a conflict exactly when the two sides changed it in different ways.
  claim every r, row in grid.rows {
    every c, column in grid.columns {
      result.has(:cell(r, c)) == changed_differently(grid, row, column)
    }
  }

  // A column is a conflict exactly when one side deleted it, and the other changed or renamed it.
  claim every c, column in grid.columns {
    result.has(:column(c)) == is_disputed_column(grid, column)
  }

  claim every c in 0..grid.columns.size {
    result.has(:name(c)) == (combined_names(grid)[c] is none)
  }

  column_conflicts(grid) + row_conflicts(grid)
}

fn column_conflicts(grid: Grid) -> List<Conflict> {
  claim every conflict in result { conflict is :column(_) | :name(_) }
  claim every c, column in grid.columns {
    result.has(:column(c)) == is_disputed_column(grid, column)
  }

  claim every c in 0..grid.columns.size {
    result.has(:name(c)) == (combined_names(grid)[c] is none)
  }

  names = combined_names(grid)
  var found = List<Conflict>()
  for c, column in grid.columns {
    invariant every conflict in found {
      conflict is :column(at) and at < c and is_disputed_column(grid, grid.columns[at])
        or conflict is :name(named) and named < c and names[named] is none
    }

    invariant every at in 0..c {
      (if is_disputed_column(grid, grid.columns[at]) { found.has(:column(at)) })
        and if names[at] is none { found.has(:name(at)) }
    }

    if column_fate(grid, column) == :disputed { found.push(:column(c)) }
    if names[c] is none { found.push(:name(c)) }
  }

  found
}

fn row_conflicts(grid: Grid) -> List<Conflict> {
  claim every conflict in result { is_true_of_row(grid, conflict) }
  claim every r, row in grid.rows {
    if is_disputed_row(grid, row) { result.has(:row(r)) }
  }

  claim every r, row in grid.rows {
    every c, column in grid.columns {
      if changed_differently(grid, row, column) { result.has(:cell(r, c)) }
    }
  }

  var found = List<Conflict>()
  for r, row in grid.rows {
    invariant every conflict in found { is_true_of_row(grid, conflict) }
    invariant every done in 0..r { lists_row(found, grid, done) }

    if row_fate(grid, row) == :disputed { found.push(:row(r)) }
    for c, column in grid.columns {
      invariant every conflict in found { is_true_of_row(grid, conflict) }
      invariant every done in 0..r { lists_row(found, grid, done) }
      invariant if is_disputed_row(grid, row) { found.has(:row(r)) }
      invariant every done in 0..c {
        if changed_differently(grid, row, grid.columns[done]) { found.has(:cell(r, done)) }
      }

      if combined_cell(grid, row, column) is none { found.push(:cell(r, c)) }
    }
  }

  found
}

// True if the list has every conflict of this row.
spec fn lists_row(found: [Conflict], grid: Grid, r: Size) -> Bool {
  r < grid.rows.size
    and (if is_disputed_row(grid, grid.rows[r]) { found.has(:row(r)) })
    and every c, column in grid.columns {
      if changed_differently(grid, grid.rows[r], column) { found.has(:cell(r, c)) }
    }
}

spec fn is_true_of_row(grid: Grid, conflict: Conflict) -> Bool {
  match conflict {
    :row(r) => r < grid.rows.size and is_disputed_row(grid, grid.rows[r])
    :cell(r, c) => r < grid.rows.size
      and c < grid.columns.size
      and changed_differently(grid, grid.rows[r], grid.columns[c])
    :column(_) | :name(_) => false
  }
}
