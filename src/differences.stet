// Finds how the merged table differs from the original, and whose change each difference is.
import ./conflicts
import ./grid { Grid, Row, Side }
import ./merge { Answers }
import ./terms { cell_differs, column_stays, differs, is_author }

pub type Author = ours | theirs | both | answer
pub type Change = added | deleted | changed(column: Size)

// The row and the column are positions in the grid.
pub data Difference { row: Size, change: Change, by: Author }

// Returns how the merged table differs from the original, in the order of the grid.
pub fn all(grid: Grid, answers: Answers) -> List<Difference> {
  // Every difference is there, and nothing else is. Since they're in order, none is there twice.
  claim every r in 0..grid.rows.size { lists_differences(result, grid, answers, r) }
  claim every each in result { is_true_difference(grid, answers, each) }
  claim is_in_order(result)

  columns = merge.kept_columns(grid, answers)
  var found = List<Difference>()
  for r in 0..grid.rows.size {
    invariant every done in 0..r { lists_differences(found, grid, answers, done) }

    found.append(row_differences(grid, answers, columns, r))
  }

  found
}

fn row_differences(grid: Grid, answers: Answers, columns: [Size], r: Size) -> List<Difference> {
  proved require r < grid.rows.size, every c in columns { c < grid.columns.size }
  proved require every c in 0..grid.columns.size {
    columns.has(c) == column_stays(grid, answers, c)
  }

  proved require every i in 1..columns.size { columns[i - 1] < columns[i] }
  claim lists_differences(result, grid, answers, r) and is_in_order(result)
  claim every each in result { each.row == r and is_true_difference(grid, answers, each) }

  row = grid.rows[r]
  if row.original is none {
    return [Difference { row: r, change: :added, by: who(side => row.is_added_by(side)) }]
  }

  if not merge.is_row_kept(grid, answers, r) {
    return [Difference { row: r, change: :deleted, by: who_deleted(grid, row) }]
  }

  var found = List<Difference>()
  for j, c in columns {
    invariant every each in found { each.row == r and is_true_difference(grid, answers, each) }
    invariant every done in columns[..j] {
      if cell_differs(grid, answers, r, done) { lists_change(found, r, :changed(done)) }
    }

    invariant if found.last() is some(last) {
      j > 0 and last.change is :changed(left) and left <= columns[j - 1]
    }

    if cell_author(grid, answers, r, c) is some(by) {
      found.push(Difference { row: r, change: :changed(c), by })
    }
  }

  found
}

// A disputed row stays until an answer deletes it.
fn who_deleted(grid: Grid, row: Row) -> Author {
  if conflicts.row_fate(grid, row) == :disputed { return :answer }
  who(side => row.is_deleted_by(side))
}

// Returns who changed this cell, or none if it's merged with the original's text.
fn cell_author(grid: Grid, answers: Answers, r: Size, c: Size) -> Author? {
  require r < grid.rows.size, c < grid.columns.size
  claim (result is not none) == cell_differs(grid, answers, r, c)
  claim if result is some(by) { is_author(by, grid, answers, r, :changed(c)) }

  row = grid.rows[r]
  column = grid.columns[c]
  if merge.merged_cell(grid, answers, r, c) == grid.original_text(row, column) { return none }
  if conflicts.combined_cell(grid, row, column) is none { return :answer }
  who(side => grid.edited_text(side, row, column) is not none)
}

fn who(did_it: fn(Side) -> Bool) -> Author {
  match (did_it(:ours), did_it(:theirs)) {
    (true, true) => :both
    (true, false) => :ours
    (false, true) => :theirs
    (false, false) => panic("every difference comes from a copy")
  }
}

// True if the list has every difference of this row.
spec fn lists_differences(found: [Difference], grid: Grid, answers: Answers, r: Size) -> Bool {
  every change: Change {
    if differs(grid, answers, r, change) { lists_change(found, r, change) }
  }
}

spec fn lists_change(found: [Difference], r: Size, change: Change) -> Bool {
  any each in found { each.row == r and each.change == change }
}

spec fn is_true_difference(grid: Grid, answers: Answers, each: Difference) -> Bool {
  differs(grid, answers, each.row, each.change)
    and is_author(each.by, grid, answers, each.row, each.change)
}

spec fn is_in_order(found: [Difference]) -> Bool {
  every i in 1..found.size { comes_before(found[i - 1], found[i]) }
}

spec fn comes_before(earlier: Difference, later: Difference) -> Bool {
  earlier.row < later.row
    or earlier.row == later.row
      and earlier.change is :changed(left)
      and later.change is :changed(right)
      and left < right
}

// Nothing goes out unseen, and nothing is listed that didn't happen. This compares the original
// with the very rows that `merged` returns.
pub proof fn differences_are_the_merged_tables(grid: Grid, answers: Answers) {
  claim if all(grid, answers) returns found and merge.kept_rows(grid, answers) returns rows {
    every r, row in grid.rows {
      lists_change(found, r, :added) == (row.original is none and rows.has(r))
        and lists_change(found, r, :deleted) == (row.original is not none and not rows.has(r))
    }
  }

  claim if all(grid, answers) returns found
      and merge.kept_rows(grid, answers) returns rows
      and merge.kept_columns(grid, answers) returns columns
      and merge.merged(grid, answers) returns merged_rows {
    every i, r in rows {
      every j, c in columns {
        lists_change(found, r, :changed(c))
          == (grid.rows[r].original is not none
            and merged_rows[i + 1][j] != terms.before(grid, grid.rows[r], grid.columns[c]))
      }
    }
  }
}
