// A sheet in which one column tells the rows apart.
import ./lists
import ./sheet { Sheet }
import ./terms { is_rounded, stands_for }

pub type Table {
  pub readonly sheet: Sheet,
  pub readonly key_column: Size,
  pub readonly row_of: Map<Text, Size>,  // Each key, unreformatted, with the position of its row.
}
  claim @key_column < @sheet.names.size
  claim lists.is_numbered(@row_of) and @row_of.size == @sheet.rows.size
  // Every row is found by its key, and a key never leads to another row.
  claim every at, row in @sheet.rows {
    @key_column < row.size and (@sheet.is_resaved or @row_of.get(row[@key_column]) == at)
  }
  claim every key, at in @row_of {
    at < @sheet.rows.size
      and @sheet.rows[at].get(@key_column) is some(text)
      and stands_for(@sheet, text, key)
  }

pub fn Table.key_name(self) -> Str { @sheet.names[@key_column] }

pub type BadKey =
  | no_column(wanted: Text, names: List<Text>)
  | blank(line: Size)
  | repeated(key: Text, first_line: Size, line: Size)
  | ambiguous(text: Text, keys: List<Text>, line: Size)
  | rounded(text: Text, line: Size)

pub fn BadKey.message(self) -> Text {
  match self {
    :no_column(wanted, names) => "there's no column \"{wanted}\". It has {quoted(names).join(", ")}"
    :blank(line) => "line {line}: the row has no key"
    :repeated(key, first_line, line) => "line {line}: the key \"{key}\" is on line {first_line} too"
    :ambiguous(text, keys, line) =>
      "line {line}: the key \"{text}\" could stand for {quoted(keys).join(" or ")}"
    :rounded(text, line) => "line {line}: the key \"{text}\" was rounded, so its digits are lost"
  }
}

fn quoted(texts: [Text]) -> List<Text> { texts.map(text => "\"{text}\"") }

spec fn has_key(sheet: Sheet, key_column: Size, text: Text) -> Bool {
  any row in sheet.rows { row.get(key_column) == text }
}

// True if the sheet's `text` is this key, or a reformatting of it and the sheet lacks the key.
spec fn could_mean(sheet: Sheet, key_column: Size, text: Text, key: Text) -> Bool {
  text == key or stands_for(sheet, text, key) and not has_key(sheet, key_column, key)
}

// True if `key` is the only one of the original's that the text could mean. If it could mean none,
// then the same goes for the other's keys, and failing that the text is its own key.
spec fn is_key_for(
  sheet: Sheet,
  key_column: Size,
  text: Text,
  key: Text,
  original: Map<Text, Size>,
  other: Map<Text, Size>,
) -> Bool {
  could_mean(sheet, key_column, text, key)
    and (key == text or original.has(key) or other.has(key))
    and (every known, _ in original {
      if could_mean(sheet, key_column, text, known) { known == key }
    })
    and (original.has(key) or every known, _ in other {
      if could_mean(sheet, key_column, text, known) { known == key }
    })
    and (original.has(text) or not is_rounded(sheet, text))
}

// True if each row has the key that its text stands for, and none of them is in doubt.
pub spec fn Table.is_matched_with(self, original: Map<Text, Size>, other: Map<Text, Size>) -> Bool {
  opaque
  every key, at in @row_of {
    is_key_for(@sheet, @key_column, @sheet.rows[at][@key_column], key, original, other)
  }
}

pub fn by_name(take sheet: Sheet, key_name: Str, original: Map<Text, Size> = Map()) -> Table
    fails BadKey {
  claim if succeeds { result.sheet == sheet and result.key_name() == key_name }

  key_column = sheet.names.find_where(name => name == key_name)
    else fail BadKey.no_column(key_name, sheet.names)
  by_position(sheet, key_column, original)
}

// A resaved sheet's keys are matched with the `original` ones, or failing that with the `other`.
pub fn by_position(
  take sheet: Sheet,
  key_column: Size,
  original: Map<Text, Size> = Map(),
  other: Map<Text, Size> = Map(),
) -> Table fails BadKey {
  require key_column < sheet.names.size
  claim if succeeds { result.sheet == sheet and result.key_column == key_column }
  claim if succeeds { result.is_matched_with(original, other) }

  in_original = meanings(sheet, key_column, original)
  in_other = meanings(sheet, key_column, other)
  var row_of = Map<Text, Size>()
  for at, row in sheet.rows {
    invariant every key, done in row_of {
      done < at
        and is_key_for(sheet, key_column, sheet.rows[done][key_column], key, original, other)
    }

    text = row[key_column]
    line = sheet.lines[at]
    if text.is_blank() { fail BadKey.blank(line) }
    key = sole_meaning(text, in_original, line) else sole_meaning(text, in_other, line) else text
    if sheet.has_lost_digits(text) and not original.has(text) { fail BadKey.rounded(text, line) }
    if row_of.get(key) is some(first) { fail BadKey.repeated(text, sheet.lines[first], line) }
    row_of[key] = at
  }

  Table { sheet, key_column, row_of }
}

// Matches the keys that are new in a resaved copy with those that are new in the other copy.
pub fn match_new_keys(take edited: Table, original: Table, other: Table) -> Table fails BadKey {
  claim if succeeds {
    result.sheet == (old edited).sheet and result.key_column == (old edited).key_column
  }

  claim if succeeds { result.is_matched_with(original.row_of, other.row_of) }

  if not edited.sheet.is_resaved { return edited }
  Table { sheet, key_column, .. } = take edited
  by_position(sheet, key_column, original.row_of, other.row_of)
}

// Texts in a resaved sheet, each with the keys that it could stand for.
type Meanings = Map<Text, List<Text>>

// True if the key is listed under each of the sheet's keys that could mean it.
spec fn is_listed(found: Meanings, sheet: Sheet, key_column: Size, key: Text) -> Bool {
  every text: Text {
    if has_key(sheet, key_column, text) and could_mean(sheet, key_column, text, key) {
      found.get(text) is some(keys) and keys.has(key)
    }
  }
}

// A key that the sheet still has can only be meant by that very text.
fn meanings(sheet: Sheet, key_column: Size, known: Map<Text, Size>) -> Meanings {
  proved require key_column < sheet.names.size
  claim sheet.is_resaved or result.size == 0
  claim every text, keys in result {
    every key in keys { known.has(key) and could_mean(sheet, key_column, text, key) }
  }

  claim every key, _ in known {
    if sheet.is_resaved { is_listed(result, sheet, key_column, key) }
  }

  var found = Meanings()
  if not sheet.is_resaved { return found }
  written = Set.of(sheet.rows.map(row => row[key_column][..]))
  for key, _ in known {
    invariant every done, _ in known {
      _rest.has(done) or is_listed(found, sheet, key_column, done)
    }

    texts: List<Text> = if written.has(key) { [key] } else { sheet.reformattings(key) }
    prove written.has(key) == has_key(sheet, key_column, key)
    spec earlier = found
    for at, text in texts {
      invariant every done in texts[..at] { found.get(done) is some(keys) and keys.has(key) }
      invariant every listed, keys in earlier {
        found.get(listed) is some(now) and every each_key in keys { now.has(each_key) }
      }

      found.get_or_insert(text, []).push(key)
    }
  }

  found
}

fn sole_meaning(text: Str, found: Meanings, line: Size) -> Str? fails BadKey {
  keys = try found.get(text)
  [key] = keys else fail BadKey.ambiguous(text, keys.sorted(), line)
  key
}
