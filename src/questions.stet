// Puts each conflict in words, for the person who has to settle it. Most of those words go into the
// conflict's id, so rewording them makes users' answers stale.
import ./conflicts { Conflict }
import ./grid { Column, Grid, Line, Row, Side }
import ./ids { Fingerprint }
import ./terms

// A column may have thousands of edits, which wouldn't fit in a spreadsheet's cell.
const max_edits_shown = 10

pub data Question {
  conflict: Conflict,
  id: Text,  // A hash of the original and the dispute, so that an answer fits no other conflict.
  facts: Facts,
}

pub data Facts {
  problem: Text,
  key: Text = "",
  column: Text = "",
  original: Text = "",
  ours: Text,
  theirs: Text,
}

pub fn Facts.cells(self) -> List<Text> { [@problem, @key, @column, @original, @ours, @theirs] }

// True if the facts name this conflict's row and column, with the exact texts to choose from.
pub spec fn describes(facts: Facts, grid: Grid, conflict: Conflict) -> Bool {
  match conflict {
    :row(r) => r < grid.rows.size and facts.key == grid.rows[r].label
    :column(c) => c < grid.columns.size and facts.column == grid.columns[c].label
    :name(c) => c < grid.columns.size
      and facts.column == grid.columns[c].label
      and facts.original == facts.column
      and facts.ours == (terms.new_name(grid, :ours, grid.columns[c]) else facts.column)
      and facts.theirs == (terms.new_name(grid, :theirs, grid.columns[c]) else facts.column)
    :cell(r, c) => r < grid.rows.size
      and c < grid.columns.size
      and facts.key == grid.rows[r].label
      and facts.column == grid.columns[c].label
      and facts.original == terms.before(grid, grid.rows[r], grid.columns[c])
      and terms.after(grid, :ours, grid.rows[r], grid.columns[c]) == facts.ours
      and terms.after(grid, :theirs, grid.rows[r], grid.columns[c]) == facts.theirs
  }
}

pub fn all(grid: Grid) -> List<Question> {
  // Every conflict is asked about, and nothing else is.
  claim result.map(each => each.conflict) == conflicts.all(grid)
  claim every each in result { describes(each.facts, grid, each.conflict) }
  claim every one in result {
    every other in result {
      if one.conflict == other.conflict { one.id == other.id }
    }
  }

  found = conflicts.all(grid)
  if found.is_empty() { return [] }
  fingerprint = ids.fingerprint_of(grid.original)
  found.map(conflict => ask(grid, conflict, fingerprint))
}

fn ask(grid: Grid, conflict: Conflict, fingerprint: Fingerprint) -> Question {
  claim result.conflict == conflict and describes(result.facts, grid, conflict)

  match conflict {
    :cell(r, c) =>
      text_question(conflict, cell_facts(grid, grid.rows[r], grid.columns[c]), fingerprint)
    :name(c) => text_question(conflict, name_facts(grid, grid.columns[c]), fingerprint)
    :row(r) => {
      row = grid.rows[r]
      edits = row_edits(grid, row)
      facts = Facts { ..deletion_facts("row", row, edits), key: row.label }
      deletion_question(conflict, facts, keeper(row), edits, fingerprint)
    }
    :column(c) => {
      column = grid.columns[c]
      edits = column_edits(grid, column)
      facts = Facts { ..deletion_facts("column", column, edits), column: column.label }
      deletion_question(conflict, facts, keeper(column), edits, fingerprint)
    }
  }
}

fn text_question(conflict: Conflict, take facts: Facts, fingerprint: Fingerprint) -> Question {
  Question { conflict, id: ids.for_text(fingerprint, facts.cells()), facts }
}

// The facts show only the first few edits, and in the original's order, so the id has its own list.
fn deletion_question(
  conflict: Conflict,
  take facts: Facts,
  editor: Side,
  edits: [Edit],
  fingerprint: Fingerprint,
) -> Question {
  id = ids.for_deletion(
    fingerprint,
    [facts.problem, facts.key, facts.column, editor.name],
    edits.map(change => [change.place, change.before, change.after]),
  )

  Question { conflict, id, facts }
}

fn cell_facts(grid: Grid, row: Row, column: Column) -> Facts {
  Facts {
    problem: "cell changed by both",
    key: row.label,
    column: column.label,
    original: grid.original_text(row, column),
    ours: grid.edited_text(:ours, row, column) else panic("both sides edited the cell"),
    theirs: grid.edited_text(:theirs, row, column) else panic("both sides edited the cell"),
  }
}

fn name_facts(grid: Grid, column: Column) -> Facts {
  ours = grid.edited_name(:ours, column)
  theirs = grid.edited_name(:theirs, column)
  has_two_names = ours is not none and theirs is not none and ours != theirs
  Facts {
    problem: if has_two_names { "column renamed by both" } else { "column's new name is taken" },
    column: column.label,
    original: column.label,
    ours: ours else column.label,
    theirs: theirs else column.label,
  }
}

// A change that would be lost with a deleted row or column.
data Edit { place: Text, before: Text, after: Text }

// The side that didn't delete a disputed row or column.
pub fn keeper<At>(line: Line<At>) -> Side {
  if line.is_deleted_by(:ours) { :theirs } else { :ours }
}

fn row_edits(grid: Grid, row: Row) -> List<Edit> {
  edits = grid.columns.filter_map(column => {
    after = try grid.edited_text(keeper(row), row, column)
    Edit { place: column.label, before: grid.original_text(row, column), after }
  })

  edits + grid.maybe_emptied(keeper(row), row).map(column => Edit {
    place: column.label,
    before: grid.original_text(row, column),
    after: "(emptied, or deleted with its column)",
  })
}

fn column_edits(grid: Grid, column: Column) -> List<Edit> {
  var edits = List<Edit>()
  if grid.edited_name(keeper(column), column) is some(name) {
    edits.push(Edit { place: "(heading)", before: column.label, after: name })
  }

  for row in grid.rows {
    after = grid.edited_text(keeper(column), row, column) else continue
    edits.push(Edit { place: row.label, before: grid.original_text(row, column), after })
  }

  edits
}

fn deletion_facts<At>(noun: Str, line: Line<At>, edits: [Edit]) -> Facts {
  var changes = edits.first_items(max_edits_shown)
    .map(change => "{change.place}: {or_empty(change.before)} -> {or_empty(change.after)}")
    .join("; ")
  if edits.size > max_edits_shown { changes.add("; and {edits.size - max_edits_shown} more") }

  problem = "{noun} deleted and changed"
  match keeper(line) {
    :ours => Facts { problem, ours: changes, theirs: "(deleted)" }
    :theirs => Facts { problem, ours: "(deleted)", theirs: changes }
  }
}

fn or_empty(text: Str) -> Str {
  if text.is_empty() { "(empty)" } else { text }
}
