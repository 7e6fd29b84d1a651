// Lines up the three tables, so that each row, column and cell can be compared with itself.
import ./keyed { Table }
import ./renames
import ./lists
import ./reformat
import ./sheet { Sheet }
import ./terms

pub type Side = ours | theirs

// One row or one column, with where it is in each table that has it. A row's label is its key, and
// a column's is its name in the original, or the name that it was added with.
pub data Line<At> { label: Text, original: Size?, ours: At?, theirs: At? }

pub type Row = Line<Size>
pub type Column = Line<Place>

// Where a copy has a column.
pub type Place =
  | stored(Size)  // This is its position in the sheet's names, and in each of its rows.
  | blank         // It has no name and no text, so the sheet has left it out.

// Returns this column's text in one of the sheet's rows, or in its names.
fn Place.text_in(self, texts: [Text]) -> Str {
  match self {
    :stored(at) => texts[at]
    :blank => ""
  }
}

pub fn Line.on(self, side: Side) -> read At? {
  match side {
    :ours => @ours
    :theirs => @theirs
  }
}

pub fn Line.is_deleted_by(self, side: Side) -> Bool { @original is not none and @on(side) is none }

pub fn Line.is_added_by(self, side: Side) -> Bool { @original is none and @on(side) is not none }

// Every row and every column that any of the tables has.
pub type Grid {
  pub readonly original: Table,
  pub readonly ours: Table,
  pub readonly theirs: Table,
  pub readonly rows: List<Row>,
  pub readonly columns: List<Column>,
}
  // Rows are matched by key alone, and every key has exactly one line.
  claim is_lined_up(@rows, @original.row_of, @ours.row_of, @theirs.row_of)
  // A copy's order can't show in the rows' order, or in the columns'.
  claim is_in_order(@rows) and is_in_order(@columns)
  // However the renames were judged, no column of any table is left out.
  claim every at in 0..@original.sheet.names.size {
    any column in @columns { column.original == at }
  }
  claim every at in 0..@ours.sheet.names.size {
    any column in @columns { column.ours == Place.stored(at) }
  }
  claim every at in 0..@theirs.sheet.names.size {
    any column in @columns { column.theirs == Place.stored(at) }
  }
  // A line's columns exist, and it's named after the original's.
  claim every column in @columns {
    (if column.original is some(at) { @original.sheet.names.get(at) == column.label })
      and (if column.ours is some(place) { exists_in(@ours.sheet, place, column) })
      and (if column.theirs is some(place) { exists_in(@theirs.sheet, place, column) })
  }
  // A copy that has a blank column hasn't deleted the original's column with no name.
  claim every column in @columns {
    if column.original is not none and column.label == "" {
      (if @ours.sheet.has_blank_column { column.ours is not none })
        and (if @theirs.sheet.has_blank_column { column.theirs is not none })
    }
  }
  // A column that kept its name and contents is matched with itself, wherever it has moved.
  claim every column in @columns {
    is_self_matched(@original, column.original, @ours, column.ours)
      and is_self_matched(@original, column.original, @theirs, column.theirs)
  }

spec fn exists_in(edited: Sheet, place: Place, column: Column) -> Bool {
  match place {
    :stored(at) => at < edited.names.size
    :blank => edited.has_blank_column and column.original is not none and column.label == ""
  }
}

spec fn is_self_matched(
  original: Table,
  in_original: Size?,
  edited: Table,
  in_copy: Place?,
) -> Bool {
  every before in 0..original.sheet.names.size {
    every after in 0..edited.sheet.names.size {
      if renames.is_untouched(original, before, edited, after) {
        (in_original == before) == (in_copy == Place.stored(after))
      }
    }
  }
}

// The original's lines are where it has them, and the new ones follow in the order of their labels.
spec fn is_in_order<At>(lines: [Line<At>]) -> Bool {
  (every at, line in lines { line.original is none or line.original == at })
    and every at in 1..lines.size {
      if lines[at - 1].original is none {
        lines[at].original is none and lines[at - 1].label < lines[at].label
      }
    }
}

spec fn is_lined_up<At: Equal>(
  lines: [Line<At>],
  original: Map<Text, Size>,
  ours: Map<Text, At>,
  theirs: Map<Text, At>,
) -> Bool {
  (every line in lines {
    line.original == original.get(line.label)
      and line.ours == ours.get(line.label)
      and line.theirs == theirs.get(line.label)
  })
    and (every label: Text {
      (original.has(label) or ours.has(label) or theirs.has(label))
        == any line in lines { line.label == label }
    })
    and lines.all_distinct(line => line.label)
}

// The original's columns in `not_renamed` are only matched by name.
pub fn Grid.new(
  take original: Table,
  take ours: Table,
  take theirs: Table,
  not_renamed: [Text] = [],
) -> Grid {
  proved require renames.is_key_column(original, ours.sheet, ours.key_column)
  proved require renames.is_key_column(original, theirs.sheet, theirs.key_column)
  claim identical(result.original, original)
    and identical(result.ours, ours)
    and identical(result.theirs, theirs)

  rows = line_up(original.row_of, ours.row_of, theirs.row_of)
  our_labels = renames.original_names(original, ours, not_renamed)
  their_labels = renames.original_names(original, theirs, not_renamed)
  columns = line_up(
    lists.positions(original.sheet.names),
    column_places(original.sheet, ours.sheet, our_labels),
    column_places(original.sheet, theirs.sheet, their_labels),
  )

  Grid { original, ours, theirs, rows, columns }
}

// Returns where the copy has each column, given the `labels` of its stored ones. A blank one is the
// original's column with no name, unless another one is. Otherwise it's a stray, and is left out.
fn column_places(original: Sheet, edited: Sheet, labels: [Text]) -> Map<Text, Place> {
  claim every at, label in labels { result.get(label) == Place.stored(at) }
  claim if edited.has_blank_column and original.names.has("") { result.has("") }
  claim every label, place in result {
    match place {
      :stored(at) => labels.get(at) == label
      :blank => label == "" and edited.has_blank_column and original.names.has("")
    }
  }

  var places = Map<Text, Place>()
  for label, at in lists.positions(labels) { places[label] = :stored(at) }
  if edited.has_blank_column and original.names.has("") and not places.has("") {
    places[""] = :blank
  }

  places
}

// The original's lines come first, in its order. The new ones are sorted, so that the order of a
// copy can't show in the result.
fn line_up<At: Equal + Copy>(
  original: Map<Text, Size>,
  ours: Map<Text, At>,
  theirs: Map<Text, At>,
) -> List<Line<At>> {
  proved require lists.is_numbered(original)
  claim is_lined_up(result, original, ours, theirs)
  claim is_in_order(result)

  labels = original.keys() + new_labels(original, ours, theirs)
  labels.map(label => Line {
    label,
    original: original.get(label),
    ours: ours.get(label),
    theirs: theirs.get(label),
  })
}

fn new_labels<At>(
  original: Map<Text, Size>,
  ours: Map<Text, At>,
  theirs: Map<Text, At>,
) -> List<Text> {
  claim result.all_distinct(label => label)
  claim every at in 1..result.size { result[at - 1] < result[at] }
  claim every label: Text {
    result.has(label) == (not original.has(label) and (ours.has(label) or theirs.has(label)))
  }

  var added = Set.of(ours.keys() + theirs.keys())
  added.retain(label => not original.has(label))
  added.keys().sorted()
}

pub fn Grid.copy_of(self, side: Side) -> read Table {
  match side {
    :ours => @ours
    :theirs => @theirs
  }
}

// A cell of a new row or column counts as having been empty.
pub fn Grid.original_text(self, row: Row, column: Column) -> Str {
  if row.original is some(r) and column.original is some(c) {
    @original.sheet.rows[r][c]
  } else {
    ""
  }
}

fn Grid.saved_text(self, side: Side, row: Row, column: Column) -> Str? {
  (try column.on(side)).text_in(@copy_of(side).sheet.rows[try row.on(side)])
}

// The text that this side wrote in a cell. It's none if they left the cell alone, even if their
// spreadsheet didn't, or if they don't have it.
pub fn Grid.edited_text(self, side: Side, row: Row, column: Column) -> Str? {
  text = try @saved_text(side, row, column)
  if @copy_of(side).sheet.counts_as(text, @original_text(row, column)) { none } else { text }
}

// True if this side's text is a reformatting of the original's, even if the copy isn't resaved.
pub fn Grid.looks_reformatted(self, side: Side, row: Row, column: Column) -> Bool {
  text = @saved_text(side, row, column) else return false
  original = @original_text(row, column)
  text != original and reformat.is_reformatting(text, original, @copy_of(side).sheet.mark())
}

pub fn Grid.is_row_edited(self, side: Side, row: Row) -> Bool {
  claim result == any column in @columns { terms.changed(self, side, row, column) }

  @columns.any(column => @edited_text(side, row, column) is not none)
}

// The columns in which this side may have emptied the row's cell, though they seem to be deleted. A
// new column may be an old one whose rename was missed, and a spreadsheet may drop one with no name
// once it's empty.
pub fn Grid.maybe_emptied(self, side: Side, row: Row) -> List<Column> {
  claim result.is_empty() or terms.may_have_emptied(self, side, row)
  claim if result.is_empty() and terms.may_have_emptied(self, side, row) {
    terms.row_changed(self, row)
  }

  if row.on(side) is none { return [] }
  has_empty_new_cell =
    @columns.any(column => column.is_added_by(side) and @edited_text(side, row, column) is none)
  @columns.filter(
    column => column.is_deleted_by(side)
      and @original_text(row, column) != ""
      and (has_empty_new_cell or column.label == "")
  )
}

// The name that this side gave a column. It's none if they left the name alone, or don't have it.
pub fn Grid.edited_name(self, side: Side, column: Column) -> Str? {
  name = (try column.on(side)).text_in(@copy_of(side).sheet.names)
  if name == column.label { none } else { name }
}
