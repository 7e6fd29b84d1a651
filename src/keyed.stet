// A sheet in which one column tells the rows apart.
import ./lists
import ./sheet { Sheet }

pub type Table {
  pub readonly sheet: Sheet,
  pub readonly key_column: Size,
  pub readonly row_of: Map<Text, Size>,  // Each key, with the position of its row.
}
  claim @key_column < @sheet.names.size
  claim lists.is_numbered(@row_of)
  // Every row is found by its key, and a key never leads to another row.
  claim every at, row in @sheet.rows {
    @key_column < row.size and @row_of.get(row[@key_column]) == at
  }
  claim every key, at in @row_of {
    at < @sheet.rows.size and @sheet.rows[at].get(@key_column) == key
  }

pub fn Table.key_name(self) -> Str { @sheet.names[@key_column] }

pub type BadKey =
  | no_column(wanted: Text, names: List<Text>)
  | blank(line: Size)
  | repeated(key: Text, first_line: Size, line: Size)

pub fn BadKey.message(self) -> Text {
  match self {
    :no_column(wanted, names) =>
      "there's no column \"{wanted}\". It has {names.map(name => "\"{name}\"").join(", ")}"
    :blank(line) => "line {line}: the row has no key"
    :repeated(key, first_line, line) => "line {line}: the key \"{key}\" is on line {first_line} too"
  }
}

pub fn by_name(take sheet: Sheet, key_name: Str) -> Table fails BadKey {
  claim if succeeds { result.sheet == sheet and result.key_name() == key_name }

  key_column = sheet.names.find_where(name => name == key_name)
    else fail BadKey.no_column(key_name, sheet.names)
  by_position(sheet, key_column)
}

pub fn by_position(take sheet: Sheet, key_column: Size) -> Table fails BadKey {
  require key_column < sheet.names.size
  claim if succeeds { result.sheet == sheet and result.key_column == key_column }

  var row_of = Map<Text, Size>()
  for at, row in sheet.rows {
    key = row[key_column]
    if key.is_blank() { fail BadKey.blank(sheet.lines[at]) }
    if row_of.get(key) is some(first) {
      fail BadKey.repeated(key, sheet.lines[first], sheet.lines[at])
    }

    row_of[key] = at
  }

  Table { sheet, key_column, row_of }
}
