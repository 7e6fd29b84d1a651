// The spec's words, for the merge's claims. These read the three sheets directly, and share no
// code with what they judge, apart from which texts are reformattings.
import ./differences { Author, Change }
import ./grid { Column, Grid, Line, Place, Row, Side }
import ./keyed { Table }
import ./merge { Answer, Answers }
import ./reformat
import ./sheet { Sheet }

// The text in one column of a copy's header or row.
spec fn text_at(texts: [Text], place: Place) -> Text? {
  match place {
    :stored(at) => texts.get(at)
    :blank => ""
  }
}

// The original's text, which is empty for a new cell.
pub spec fn before(grid: Grid, row: Row, column: Column) -> Text {
  if row.original is some(r) and column.original is some(c) and r < grid.original.sheet.rows.size {
    grid.original.sheet.rows[r].get(c) else ""
  } else {
    ""
  }
}

spec fn cell_at(edited: Table, row: Size?, column: Place?) -> Text? {
  if row is some(r) and column is some(place) and r < edited.sheet.rows.size {
    text_at(edited.sheet.rows[r], place)
  } else {
    none
  }
}

// The text in this side's copy, if it has the cell.
pub spec fn after(grid: Grid, side: Side, row: Row, column: Column) -> Text? {
  match side {
    :ours => cell_at(grid.ours, row.ours, column.ours)
    :theirs => cell_at(grid.theirs, row.theirs, column.theirs)
  }
}

// True if `text` is `original`, or else the sheet was resaved and it's a reformatting of it.
pub spec fn stands_for(saved: Sheet, text: Text, original: Text) -> Bool {
  text == original or saved.is_resaved and reformat.is_reformatting(text, original, mark_of(saved))
}

pub spec fn is_rounded(saved: Sheet, text: Text) -> Bool {
  saved.is_resaved and reformat.is_rounded(text, mark_of(saved))
}

pub spec fn has_rounded_form(text: Text) -> Bool {
  reformat.is_rounded(text, :point) or reformat.is_rounded(text, :comma)
}

spec fn mark_of(saved: Sheet) -> reformat.Mark {
  if saved.style.separator == ';' { :comma } else { :point }
}

// True if the copy has the original's header and rows, though it may have taken a row for its
// header. That can't be told from a rename if a product's cell holds the key column's name.
pub spec fn is_plainly_sorted(edited: Sheet, original: Table) -> Bool {
  (edited.names == original.sheet.names
      or edited.rows.has(original.sheet.names) and original.sheet.rows.has(edited.names))
    and every row in original.sheet.rows { not row.has(original.sheet.names[original.key_column]) }
}

// True if this side has the cell, with a text that stands for the given one.
spec fn shows(grid: Grid, side: Side, row: Row, column: Column, given: Text?) -> Bool {
  after(grid, side, row, column) is some(text) and given is some(original) and match side {
    :ours => stands_for(grid.ours.sheet, text, original)
    :theirs => stands_for(grid.theirs.sheet, text, original)
  }
}

pub spec fn changed(grid: Grid, side: Side, row: Row, column: Column) -> Bool {
  after(grid, side, row, column) is not none
    and not shows(grid, side, row, column, before(grid, row, column))
}

pub spec fn changed_by_either(grid: Grid, row: Row, column: Column) -> Bool {
  changed(grid, :ours, row, column) or changed(grid, :theirs, row, column)
}

pub spec fn changed_differently(grid: Grid, row: Row, column: Column) -> Bool {
  changed(grid, :ours, row, column)
    and changed(grid, :theirs, row, column)
    and not shows(grid, :ours, row, column, after(grid, :theirs, row, column))
    and not shows(grid, :theirs, row, column, after(grid, :ours, row, column))
}

// The text of a cell that isn't in dispute. Of two changes that agree, it's the unreformatted one.
pub spec fn agreed(grid: Grid, row: Row, column: Column) -> Text? {
  ours = after(grid, :ours, row, column)
  if not changed_by_either(grid, row, column) {
    before(grid, row, column)
  } else if not changed(grid, :theirs, row, column)
      or changed(grid, :ours, row, column) and shows(grid, :theirs, row, column, ours) {
    ours
  } else {
    after(grid, :theirs, row, column)
  }
}

pub spec fn deleted_by_either<At>(line: Line<At>) -> Bool {
  line.original is not none and (line.ours is none or line.theirs is none)
}

// A side that deleted a row has none of its cells, so any change is the other side's.
pub spec fn row_changed(grid: Grid, row: Row) -> Bool {
  any column in grid.columns { changed_by_either(grid, row, column) }
}

pub spec fn has_line<At>(side: Side, line: Line<At>) -> Bool {
  match side {
    :ours => line.ours is not none
    :theirs => line.theirs is not none
  }
}

pub spec fn added_a_column(grid: Grid, side: Side) -> Bool {
  any column in grid.columns { column.original is none and has_line(side, column) }
}

// True if the row had text in a column that this side's copy lacks, and that column has no name, or
// the copy has a new one that it could have become.
pub spec fn may_have_emptied(grid: Grid, side: Side, row: Row) -> Bool {
  has_line(side, row) and any gone in grid.columns {
    not has_line(side, gone)
      and before(grid, row, gone) != ""
      and (gone.label == "" or added_a_column(grid, side))
  }
}

pub spec fn is_disputed_row(grid: Grid, row: Row) -> Bool {
  deleted_by_either(row)
    and (row_changed(grid, row)
      or may_have_emptied(grid, :ours, row)
      or may_have_emptied(grid, :theirs, row))
}

pub spec fn column_changed(grid: Grid, column: Column) -> Bool {
  any row in grid.rows { changed_by_either(grid, row, column) }
}

// True if `text` is what the merged table should have in this cell.
pub spec fn is_merged(text: Text, grid: Grid, row: Row, column: Column, answer: Answer?) -> Bool {
  if changed_differently(grid, row, column) {
    if answer is some(:text(chosen) | :custom(chosen)) {
      text == chosen
    } else {
      text == before(grid, row, column)
    }
  } else {
    agreed(grid, row, column) == text
  }
}

// The heading that this side gave a column, if it's not the one that the column had.
pub spec fn new_name(grid: Grid, side: Side, column: Column) -> Text? {
  heading = match side {
    :ours => text_at(grid.ours.sheet.names, try column.ours)
    :theirs => text_at(grid.theirs.sheet.names, try column.theirs)
  }

  if heading == column.label { none } else { heading }
}

pub spec fn renamed(grid: Grid, column: Column) -> Bool {
  new_name(grid, :ours, column) is not none or new_name(grid, :theirs, column) is not none
}

// True if `name` has every rename of this column, or is its old name if there's none.
pub spec fn is_merged_name(name: Text, grid: Grid, column: Column) -> Bool {
  (if new_name(grid, :ours, column) is some(wanted) { name == wanted })
    and (if new_name(grid, :theirs, column) is some(wanted) { name == wanted })
    and (renamed(grid, column) or name == column.label)
}

pub spec fn is_disputed_column(grid: Grid, column: Column) -> Bool {
  deleted_by_either(column) and (column_changed(grid, column) or renamed(grid, column))
}

// True if a resaved copy changed this cell to `text`, which is in the rounded form.
pub spec fn was_rounded_to(text: Text, grid: Grid, row: Row, column: Column) -> Bool {
  (changed(grid, :ours, row, column)
      and after(grid, :ours, row, column) == text
      and is_rounded(grid.ours.sheet, text))
    or (changed(grid, :theirs, row, column)
      and after(grid, :theirs, row, column) == text
      and is_rounded(grid.theirs.sheet, text))
}

pub spec fn is_rounded_answer(answer: Answer?) -> Bool {
  answer is some(:custom(text)) and has_rounded_form(text)
}

pub spec fn row_stays(grid: Grid, answers: Answers, r: Size) -> Bool {
  r < grid.rows.size
    and (not deleted_by_either(grid.rows[r])
      or is_disputed_row(grid, grid.rows[r]) and answers.get(:row(r)) is not some(:delete))
}

pub spec fn column_stays(grid: Grid, answers: Answers, c: Size) -> Bool {
  c < grid.columns.size
    and (not deleted_by_either(grid.columns[c])
      or is_disputed_column(grid, grid.columns[c]) and answers.get(:column(c)) is not some(:delete))
}

// True if the original's text isn't what the merged table should have in this cell.
pub spec fn cell_differs(grid: Grid, answers: Answers, r: Size, c: Size) -> Bool {
  if r >= grid.rows.size or c >= grid.columns.size { return false }
  (row, column) = (grid.rows[r], grid.columns[c])
  not is_merged(before(grid, row, column), grid, row, column, answers.get(:cell(r, c)))
}

// True if the merged table differs from the original by this change to a row.
pub spec fn differs(grid: Grid, answers: Answers, r: Size, change: Change) -> Bool {
  if r >= grid.rows.size { return false }
  was_there = grid.rows[r].original is not none
  match change {
    :added => not was_there and row_stays(grid, answers, r)
    :deleted => was_there and not row_stays(grid, answers, r)
    :changed(c) => was_there
      and row_stays(grid, answers, r)
      and column_stays(grid, answers, c)
      and cell_differs(grid, answers, r, c)
  }
}

// True if this change to a row is to be put down to `by`.
pub spec fn is_author(by: Author, grid: Grid, answers: Answers, r: Size, change: Change) -> Bool {
  if r >= grid.rows.size { return false }
  row = grid.rows[r]
  match change {
    :added => names_sides(by, row.ours is not none, row.theirs is not none)
    :deleted => if is_disputed_row(grid, row) {
      by == :answer and answers.get(:row(r)) is some(:delete)
    } else {
      names_sides(by, row.ours is none, row.theirs is none)
    }
    :changed(c) => grid.columns.get(c) is some(column)
      and if changed_differently(grid, row, column) {
        by == :answer and answers.get(:cell(r, c)) is some(:text(_) | :custom(_))
      } else {
        names_sides(by, changed(grid, :ours, row, column), changed(grid, :theirs, row, column))
      }
  }
}

spec fn names_sides(by: Author, ours: Bool, theirs: Bool) -> Bool {
  match by {
    :ours => ours and not theirs
    :theirs => theirs and not ours
    :both => ours and theirs
    :answer => false
  }
}
