// Builds the merged table, from the changes that combine and the answers to those that collide.
import ./conflicts { Conflict, Fate, column_fate, combined_cell, combined_names, row_fate }
import ./grid { Grid }
import ./lists
import ./terms {
  changed_by_either, column_changed, deleted_by_either, is_disputed_column, is_disputed_row,
  is_merged, is_merged_name, row_stays,
}

// A row or a column is answered by `keep` or `delete`, and a cell or a name by its text. That's one
// of the tables' texts, or else a `custom` one from the conflict file.
pub type Answer = keep | delete | text(Text) | custom(Text)
pub type Answers = Map<Conflict, Answer>

pub type RepeatedName { pub name: Text }

// Returns the merged table, with its header first. Until it's answered, a disputed row or column
// stays, and a disputed cell or name keeps the original's text.
pub fn merged(grid: Grid, answers: Answers) -> List<List<Text>> fails RepeatedName {
  claim if succeeds { result.size == 1 + kept_rows(grid, answers).size }
  claim if succeeds {
    every row in result { row.size == kept_columns(grid, answers).size }
  }

  claim if succeeds { result[0].all_distinct(name => name) }
  claim if succeeds {
    every i, r in kept_rows(grid, answers) {
      every j, c in kept_columns(grid, answers) {
        is_merged(result[i + 1][j], grid, grid.rows[r], grid.columns[c], answers.get(:cell(r, c)))
      }
    }
  }

  // A heading has both sides' renames, unless it's in dispute. Only then does an answer count.
  claim if succeeds {
    every j, c in kept_columns(grid, answers) {
      if combined_names(grid)[c] is not none {
        is_merged_name(result[0][j], grid, grid.columns[c])
      } else if answers.get(:name(c)) is some(:text(chosen) | :custom(chosen)) {
        result[0][j] == chosen
      } else {
        result[0][j] == grid.columns[c].label
      }
    }
  }

  claim if succeeds {
    every j, c in kept_columns(grid, answers) { result[0][j] == merged_headings(grid, answers)[c] }
  }

  rows = kept_rows(grid, answers)
  columns = kept_columns(grid, answers)
  headings = merged_headings(grid, answers)
  header = columns.map(c => copy headings[c])
  if lists.first_repeated(header) is some(name) { fail RepeatedName { name } }
  [header] + rows.map(r => columns.map(c => merged_cell(grid, answers, r, c)))
}

pub fn kept_rows(grid: Grid, answers: Answers) -> List<Size> {
  claim every r in result { r < grid.rows.size }
  claim every i in 1..result.size { result[i - 1] < result[i] }
  claim every r, row in grid.rows {
    result.has(r)
      == (not deleted_by_either(row)
        or is_disputed_row(grid, row) and answers.get(:row(r)) is not some(:delete))
  }

  // Nobody's edit goes with a deleted row, unless the user says so.
  claim every r, row in grid.rows {
    every column in grid.columns {
      if changed_by_either(grid, row, column) {
        result.has(r) or answers.get(:row(r)) is some(:delete)
      }
    }
  }

  lists.indexes_where(grid.rows.size, r => is_row_kept(grid, answers, r))
}

pub fn is_row_kept(grid: Grid, answers: Answers, r: Size) -> Bool {
  require r < grid.rows.size
  claim result == row_stays(grid, answers, r)

  survives(row_fate(grid, grid.rows[r]), answers, :row(r))
}

pub fn kept_columns(grid: Grid, answers: Answers) -> List<Size> {
  claim every c in result { c < grid.columns.size }
  claim every i in 1..result.size { result[i - 1] < result[i] }
  claim every c, column in grid.columns {
    result.has(c)
      == (not deleted_by_either(column)
        or is_disputed_column(grid, column) and answers.get(:column(c)) is not some(:delete))
  }

  // Nobody's edit goes with a deleted column, unless the user says so.
  claim every c, column in grid.columns {
    if column_changed(grid, column) { result.has(c) or answers.get(:column(c)) is some(:delete) }
  }

  lists.indexes_where(
    grid.columns.size,
    c => survives(column_fate(grid, grid.columns[c]), answers, :column(c)),
  )
}

fn survives(outcome: Fate, answers: Answers, conflict: Conflict) -> Bool {
  match outcome {
    :kept => true
    :deleted => false
    :disputed => answers.get(conflict) is not some(:delete)
  }
}

// Returns the heading that each of the grid's columns has in the merged table, if it stays.
pub fn merged_headings(grid: Grid, answers: Answers) -> List<Text> {
  names = combined_names(grid)
  List.filled_by(names.size, c => settle(names[c], answers, :name(c), grid.columns[c].label))
}

pub fn merged_cell(grid: Grid, answers: Answers, r: Size, c: Size) -> Text {
  require r < grid.rows.size, c < grid.columns.size
  claim is_merged(result, grid, grid.rows[r], grid.columns[c], answers.get(:cell(r, c)))

  row = grid.rows[r]
  column = grid.columns[c]
  settle(combined_cell(grid, row, column), answers, :cell(r, c), grid.original_text(row, column))
}

fn settle(combined: Str?, answers: Answers, conflict: Conflict, original: Str) -> Text {
  if combined is some(text) { return text }
  if answers.get(conflict) is some(:text(text) | :custom(text)) { text } else { original }
}
