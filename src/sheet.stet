// Reads and writes a CSV file that has a header. No cell is ever trimmed or converted.
import csv
import ./lists
import ./reformat { Mark }
import ./terms { stands_for }

const byte_order_mark = "\u{feff}"

pub table Separator | byte: csv.Separator {
  comma             | ','
  semicolon         | ';'
  tab               | '\t'
  bar               | '|'
}

// How a file is written, apart from what its cells hold.
pub data Style {
  separator: csv.Separator = ',',
  line_ending: csv.LineEnding = :lf,
  has_byte_order_mark: Bool = false,
}

pub type Sheet {
  pub readonly names: List<Text>,
  pub readonly rows: List<List<Text>>,
  pub readonly lines: List<Size>,       // The line of the file on which each row starts.
  pub readonly has_blank_column: Bool,  // A column with no name and no text was left out.
  pub readonly style: Style,
  pub readonly is_resaved: Bool,  // The user says that it went through a spreadsheet.
}
  claim @names.all_distinct(name => name)
  claim every row in @rows { row.size == @names.size }

pub fn Sheet.mark(self) -> Mark {
  if @style.separator == ';' { :comma } else { :point }
}

// The other texts that this sheet may have for `original`. There are none unless it was resaved.
pub fn Sheet.reformattings(self, original: Str) -> List<Text> {
  claim every text in result { stands_for(self, text, original) }
  claim every text: Text {
    if stands_for(self, text, original) { text == original or result.has(text) }
  }

  if @is_resaved { reformat.reformattings(original, @mark()) } else { [] }
}

// True if this sheet was resaved, and its `text` is what a spreadsheet makes of `original`.
pub fn Sheet.has_reformatted(self, text: Str, original: Str) -> Bool {
  @is_resaved and reformat.is_reformatting(text, original, @mark())
}

// True if a cell of this sheet that has `text` counts as having `original`.
pub fn Sheet.counts_as(self, text: Str, original: Str) -> Bool {
  text == original or @has_reformatted(text, original)
}

// True if this sheet was resaved, and its `text` is in the rounded form.
pub fn Sheet.has_lost_digits(self, text: Str) -> Bool {
  @is_resaved and reformat.is_rounded(text, @mark())
}

pub type Unreadable =
  | not_utf8
  | malformed(csv.ParseError)
  | no_header
  | repeated_name(Text)
  | wrong_width(line: Size, found: Size, expected: Size)

pub fn Unreadable.message(self) -> Text {
  match self {
    :not_utf8 => "it isn't UTF-8 text. Save it as \"CSV UTF-8\""
    :malformed(error) => "line {error.line}: {error.kind.message()}"
    :no_header => "it has no header row"
    :repeated_name(name) => "two columns are named \"{name}\""
    :wrong_width(line, found, expected) =>
      "line {line}: the row has {found.with_noun("cell", "cells")}, but the header has {expected}"
  }
}

// The cells of each row that has any text, by the csv library's definition of the format.
spec fn filled_rows(text: [u8], separator: u8) -> [List<List<u8>>] {
  csv.table_of(text, separator).filter(row => any cell in row { cell.size > 0 })
}

// The positions of the columns that have a name, or any text.
spec fn used_columns(records: [List<List<u8>>], width: Int) -> [Int] {
  range_list(0, width)
    .filter(at => any record in records { 0 <= at < record.size and record[at].size > 0 })
}

spec fn is_record(row: [Text], record: [List<u8>]) -> Bool {
  row.size == record.size and every at, cell in row { cell.bytes == record[at] }
}

spec fn is_picked(row: [Text], record: [List<u8>], columns: [Int]) -> Bool {
  row.size == columns.size and every at, column in columns {
    0 <= column < record.size and row[at].bytes == record[column]
  }
}

// True if the sheet has every cell of this file in its place, with exactly its text. Only empty
// rows, and blank columns, are left out.
pub spec fn Sheet.is_read_from(self, bytes: [u8]) -> Bool {
  opaque
  records = filled_rows(csv.without_bom(bytes, true), @style.separator)
  records.size == 1 + @rows.size
    and (every record in records { record.size == records[0].size })
    and @has_blank_column == (@names.size < records[0].size)
    and is_picked(@names, records[0], used_columns(records, records[0].size))
    and every at, row in @rows {
      is_picked(row, records[at + 1], used_columns(records, records[0].size))
    }
}

// Spreadsheets save stray empty rows, and empty columns with no name. Both are left out.
pub fn parse(bytes: [u8], separator: Separator? = none, is_resaved: Bool = false) -> Sheet
    fails Unreadable {
  claim if succeeds {
    result.is_read_from(bytes) and result.is_resaved == is_resaved
  }

  claim if succeeds and separator is some(given) { result.style.separator == given.byte }

  text = bytes.utf8() else fail Unreadable.not_utf8
  style = style_of(text, separator else likeliest_separator(text))
  spec records = filled_rows(csv.without_bom(bytes, true), style.separator)
  var reader = csv.reader(text, style.separator)
  if not next_filled_row(edit reader) { fail Unreadable.no_header }

  var names = copy reader.row, rows = List<List<Text>>(), lines = List<Size>()
  loop {
    // The rows so far are the file's first records, and the reader has the rest.
    invariant every at, row in rows {
      row.size == names.size and at + 1 < records.size and is_record(row, records[at + 1])
    }

    invariant rows.size < records.size
      and records[rows.size + 1..] == filled_rows(reader.remaining(), style.separator)

    if not next_filled_row(edit reader) { break }
    if reader.row.size != names.size {
      fail Unreadable.wrong_width(reader.line, reader.row.size, names.size)
    }

    rows.push(reader.row)
    lines.push(reader.line)
  }

  width = names.size
  drop_unused_columns(edit names, edit rows, proof_only(records))
  if lists.first_repeated(names) is some(name) { fail Unreadable.repeated_name(name) }
  Sheet { names, rows, lines, has_blank_column: names.size < width, style, is_resaved }
}

fn next_filled_row(edit reader: csv.Reader) -> Bool fails Unreadable {
  proved require not reader.is_exact()
  spec unread = filled_rows((old reader).remaining(), (old reader).separator_byte())
  claim not reader.is_exact() and reader.separator_byte() == (old reader).separator_byte()
  claim if succeeds { result == (unread.size > 0) }
  claim if succeeds and result {
    is_record(reader.row, unread[0])
      and unread[1..] == filled_rows(reader.remaining(), reader.separator_byte())
  }

  loop {
    invariant not reader.is_exact() and reader.separator_byte() == (old reader).separator_byte()
    invariant unread == filled_rows(reader.remaining(), reader.separator_byte())

    has_row = reader.next() catch error { fail Unreadable.malformed(error) }
    if not has_row { return false }
    if reader.row.any(cell => not cell.is_empty()) { return true }
  }
}

fn drop_unused_columns(
  edit names: List<Text>,
  edit rows: List<List<Text>>,
  records: ProofOnly<List<List<List<u8>>>>,
) {
  proved require records.size == 1 + rows.size and is_record(names, records[0])
  proved require every at, row in rows {
    row.size == names.size and is_record(row, records[at + 1])
  }

  spec columns = used_columns(records, records[0].size)
  claim rows.size == (old rows).size and is_picked(names, records[0], columns)
  claim every at, row in rows { is_picked(row, records[at + 1], columns) }

  used = lists.indexes_where(names.size, at => names[at] != "" or rows.any(row => row[at] != ""))
  prove used.size == columns.size and every at in 0..used.size { used[at] == columns[at] }
  if used.size == names.size { return }
  names = used.map(at => copy names[at])
  for edit row in rows { row = used.map(at => copy row[at]) }
}

fn style_of(text: Str, separator: Separator) -> Style {
  Style {
    separator: separator.byte,
    line_ending: first_line_ending(text),
    has_byte_order_mark: text.starts_with(byte_order_mark),
  }
}

// Only the header decides, so that sorting the rows can't change how they're read.
fn likeliest_separator(text: Str) -> Separator {
  Separator.all.min_by(separator => -header_width(text, separator.byte))
    else panic("there are separators")
}

// This is 0 if the header can't be read with that separator.
fn header_width(text: Str, separator: csv.Separator) -> Size {
  var reader = csv.reader(text, separator)
  has_header = next_filled_row(edit reader) catch _ { false }
  if has_header { reader.row.size } else { 0 }
}

fn first_line_ending(text: Str) -> csv.LineEnding {
  var is_quoted = false
  for byte in text.bytes {
    match byte {
      '"' => is_quoted = not is_quoted
      '\r' if not is_quoted => return :crlf
      '\n' if not is_quoted => return :lf
      else => {}
    }
  }

  :lf
}

// What a file in this style has before its first row.
pub fn Style.prefix(self) -> Str {
  if @has_byte_order_mark { byte_order_mark } else { "" }
}

// True if reading this file as CSV gives exactly these rows.
pub spec fn spells(bytes: [u8], rows: [List<Text>], separator: u8) -> Bool {
  opaque
  text = csv.without_bom(bytes, true)
  records = csv.table_of(text, separator)
  records.size == rows.size and every at, row in rows { is_record(row, records[at]) }
}

// Returns a file of these rows, the first of which is the header.
pub fn Style.format(self, rows: [List<Text>]) -> Text {
  claim spells(result, rows, @separator)

  text = @format_rows(rows)
  proof csv.written_table_reads_back(text, rows, @separator, false)
  @prefix() + text
}

fn Style.format_rows(self, rows: [List<Text>]) -> Text {
  require rows.all(row => row.size > 0)
  claim csv.is_written_table(result, rows, @separator, false)

  var writer = csv.Writer.for_programs(@separator, @line_ending)
  for at, row in rows {
    spec earlier = writer.pending_text()
    writer.write_row(row)
    proof csv.written_table_grows(writer.pending_text(), earlier, rows, at, writer)
  }

  writer.take_text()
}
