// Notices a copy whose first line isn't its header. Otherwise that would pass for a rename of every
// column.
import ./keyed { Table }

pub type Misplaced = product_on_top(key: Text) | among_rows(line: Size)

pub fn Misplaced.message(self) -> Text {
  sign = match self {
    :product_on_top(key) => "it begins with the row whose key is \"{key}\""
    :among_rows(line) => "line {line} looks like a header"
  }

  "{sign}, but the header must be the first line"
}

pub fn misplacement(original: Table, edited: Table) -> Misplaced? {
  key_name = original.key_name()
  if not original.row_of.has(key_name) and edited.row_of.get(key_name) is some(at) {
    return :among_rows(edited.sheet.lines[at])
  }

  heading = edited.key_name()
  if heading == key_name { return none }
  if original.row_of.any((key, _) => edited.sheet.counts_as(heading, key)) {
    return :product_on_top(heading)
  }

  // Neither of those shows if the wrong header has made another column pass for the key column.
  at = try edited.sheet.rows.find_where(row => has_headings(row, original))
  if original.sheet.rows.any(row => has_headings(row, original)) { return none }
  :among_rows(edited.sheet.lines[at])
}

fn has_headings(row: [Text], original: Table) -> Bool {
  row.has(original.key_name()) and original.sheet.names.all(name => row.has(name))
}
