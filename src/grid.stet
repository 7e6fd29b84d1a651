// Lines up the three tables, so that each row, column and cell can be compared with itself.
import ./keyed { Table }
import ./renames
import ./lists
import ./reformat
import ./sheet { Sheet }
import ./terms

pub type Side = ours | theirs

// One row or one column, with its position in each table that has it. A row's label is its key,
// and a column's is its name in the original, or the name that it was added with.
pub data Line { label: Text, original: Size?, ours: Size?, theirs: Size? }

pub fn Line.on(self, side: Side) -> Size? {
  match side {
    :ours => @ours
    :theirs => @theirs
  }
}

pub fn Line.is_deleted_by(self, side: Side) -> Bool { @original is not none and @on(side) is none }

pub fn Line.is_added_by(self, side: Side) -> Bool { @original is none and @on(side) is not none }

// Every row and every column that any of the tables has.
pub type Grid {
  pub readonly original: Table,
  pub readonly ours: Table,
  pub readonly theirs: Table,
  pub readonly rows: List<Line>,
  pub readonly columns: List<Line>,
}
  // Rows are matched by key alone, and every key has exactly one line.
  claim is_lined_up(@rows, @original.row_of, @ours.row_of, @theirs.row_of)
  // A copy's order can't show in the rows' order, or in the columns'.
  claim is_in_order(@rows) and is_in_order(@columns)
  // However the renames were judged, no column of any table is left out.
  claim every at in 0..@original.sheet.names.size {
    any column in @columns { column.original == at }
  }
  claim every at in 0..@ours.sheet.names.size {
    any column in @columns { column.ours == at }
  }
  claim every at in 0..@theirs.sheet.names.size {
    any column in @columns { column.theirs == at }
  }
  // A line's columns exist, and it's named after the original's.
  claim every column in @columns {
    (if column.original is some(at) { @original.sheet.names.get(at) == column.label })
      and (if column.ours is some(at) { exists_in(@ours.sheet, at, column) })
      and (if column.theirs is some(at) { exists_in(@theirs.sheet, at, column) })
  }
  // A copy that has a blank column hasn't deleted the original's column with no name.
  claim every column in @columns {
    if column.original is not none and column.label == "" {
      (if @ours.sheet.has_blank_column { column.ours is not none })
        and (if @theirs.sheet.has_blank_column { column.theirs is not none })
    }
  }
  // A column that kept its name and contents is matched with itself, wherever it has moved.
  claim every column in @columns {
    is_self_matched(@original, column.original, @ours, column.ours)
      and is_self_matched(@original, column.original, @theirs, column.theirs)
  }

spec fn exists_in(edited: Sheet, at: Size, column: Line) -> Bool {
  at < edited.names.size
    or at == edited.names.size
      and edited.has_blank_column
      and column.original is not none
      and column.label == ""
}

spec fn is_self_matched(
  original: Table,
  in_original: Size?,
  edited: Table,
  in_copy: Size?,
) -> Bool {
  every before in 0..original.sheet.names.size {
    every after in 0..edited.sheet.names.size {
      if renames.is_untouched(original, before, edited, after) {
        (in_original == before) == (in_copy == after)
      }
    }
  }
}

// The original's lines are where it has them, and the new ones follow in the order of their labels.
spec fn is_in_order(lines: [Line]) -> Bool {
  (every at, line in lines { line.original is none or line.original == at })
    and every at in 1..lines.size {
      if lines[at - 1].original is none {
        lines[at].original is none and lines[at - 1].label < lines[at].label
      }
    }
}

spec fn is_lined_up(
  lines: [Line],
  original: Map<Text, Size>,
  ours: Map<Text, Size>,
  theirs: Map<Text, Size>,
) -> Bool {
  (every line in lines {
    line.original == original.get(line.label)
      and line.ours == ours.get(line.label)
      and line.theirs == theirs.get(line.label)
  })
    and (every label: Text {
      (original.has(label) or ours.has(label) or theirs.has(label))
        == any line in lines { line.label == label }
    })
    and lines.all_distinct(line => line.label)
}

// The original's columns in `not_renamed` are only matched by name.
pub fn Grid.new(
  take original: Table,
  take ours: Table,
  take theirs: Table,
  not_renamed: [Text] = [],
) -> Grid {
  proved require renames.is_key_column(original, ours.sheet, ours.key_column)
  proved require renames.is_key_column(original, theirs.sheet, theirs.key_column)
  claim identical(result.original, original)
    and identical(result.ours, ours)
    and identical(result.theirs, theirs)

  rows = line_up(original.row_of, ours.row_of, theirs.row_of)
  columns = line_up(
    lists.positions(original.sheet.names),
    lists.positions(column_labels(original, ours, not_renamed)),
    lists.positions(column_labels(original, theirs, not_renamed)),
  )

  Grid { original, ours, theirs, rows, columns }
}

// A copy's blank column is the original's column with no name, unless another one is. Otherwise
// it's a stray, and has no label.
fn column_labels(original: Table, edited: Table, not_renamed: [Text]) -> List<Text> {
  proved require renames.is_key_column(original, edited.sheet, edited.key_column)

  var labels = renames.original_names(original, edited, not_renamed)
  if edited.sheet.has_blank_column and original.sheet.names.has("") { labels.push_unique("") }
  labels
}

// The original's lines come first, in its order. The new ones are sorted, so that the order of a
// copy can't show in the result.
fn line_up(
  original: Map<Text, Size>,
  ours: Map<Text, Size>,
  theirs: Map<Text, Size>,
) -> List<Line> {
  proved require lists.is_numbered(original)
  claim is_lined_up(result, original, ours, theirs)
  claim is_in_order(result)

  labels = original.keys() + new_labels(original, ours, theirs)
  labels.map(label => Line {
    label,
    original: original.get(label),
    ours: ours.get(label),
    theirs: theirs.get(label),
  })
}

fn new_labels(
  original: Map<Text, Size>,
  ours: Map<Text, Size>,
  theirs: Map<Text, Size>,
) -> List<Text> {
  claim result.all_distinct(label => label)
  claim every at in 1..result.size { result[at - 1] < result[at] }
  claim every label: Text {
    result.has(label) == (not original.has(label) and (ours.has(label) or theirs.has(label)))
  }

  var added = Set.of(ours.keys() + theirs.keys())
  added.retain(label => not original.has(label))
  added.keys().sorted()
}

pub fn Grid.copy_of(self, side: Side) -> read Table {
  match side {
    :ours => @ours
    :theirs => @theirs
  }
}

// A cell of a new row or column counts as having been empty.
pub fn Grid.original_text(self, row: Line, column: Line) -> Str {
  if row.original is some(r) and column.original is some(c) {
    @original.sheet.rows[r][c]
  } else {
    ""
  }
}

fn Grid.saved_text(self, side: Side, row: Line, column: Line) -> Str? {
  @copy_of(side).sheet.cell(try row.on(side), try column.on(side))
}

// The text that this side wrote in a cell. It's none if they left the cell alone, even if their
// spreadsheet didn't, or if they don't have it.
pub fn Grid.edited_text(self, side: Side, row: Line, column: Line) -> Str? {
  text = try @saved_text(side, row, column)
  if @copy_of(side).sheet.counts_as(text, @original_text(row, column)) { none } else { text }
}

// True if this side's text is a reformatting of the original's, even if the copy isn't resaved.
pub fn Grid.looks_reformatted(self, side: Side, row: Line, column: Line) -> Bool {
  text = @saved_text(side, row, column) else return false
  original = @original_text(row, column)
  text != original and reformat.is_reformatting(text, original, @copy_of(side).sheet.mark())
}

pub fn Grid.is_row_edited(self, side: Side, row: Line) -> Bool {
  claim result == any column in @columns { terms.changed(self, side, row, column) }

  @columns.any(column => @edited_text(side, row, column) is not none)
}

// The columns in which this side may have emptied the row's cell, though they seem to be deleted. A
// new column may be an old one whose rename was missed, and a spreadsheet may drop one with no name
// once it's empty.
pub fn Grid.maybe_emptied(self, side: Side, row: Line) -> List<Line> {
  claim result.is_empty() or terms.may_have_emptied(self, side, row)
  claim if result.is_empty() and terms.may_have_emptied(self, side, row) {
    terms.row_changed(self, row)
  }

  if row.on(side) is none { return [] }
  has_empty_new_cell =
    @columns.any(column => column.is_added_by(side) and @edited_text(side, row, column) is none)
  @columns.filter(
    column => column.is_deleted_by(side)
      and @original_text(row, column) != ""
      and (has_empty_new_cell or column.label == "")
  )
}

// The name that this side gave a column. It's none if they left the name alone, or don't have it.
pub fn Grid.edited_name(self, side: Side, column: Line) -> Str? {
  name = @copy_of(side).sheet.heading(try column.on(side))
  if name == column.label { none } else { name }
}
