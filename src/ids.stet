// Makes and recognizes the ids that tie each answer to its conflict. An id is a hash of the
// original and the dispute. Users keep ids in their conflict files, so changing what's hashed makes
// all their answers stale.
import codec
import csv
import sha256
import ./keyed { Table }
import ./lists

const id_bytes = 8
const id_prefix = "id-"  // A spreadsheet would turn a bare 12e3 into a number.
const hex_digits = ascii_set("0123456789abcdef")

pub type Fingerprint = [u8; 32]

// A hash of the table's headings and rows, whatever their order, and of which column is its key.
pub fn fingerprint_of(original: Table) -> Fingerprint {
  names = original.sheet.names
  columns = lists.indexes_where(names.size, _ => true).sorted_by(column => names[column][..])
  var hash = sha256.Sha256.new()
  add_row(edit hash, [original.key_name()] + names.sorted())
  for key in original.row_of.keys().sorted() {
    row = original.sheet.rows[original.row_of[key]]
    add_row(edit hash, columns.map(column => copy row[column]))
  }

  hash.digest()
}

// The id of a dispute over a cell or a name, which its `facts` describe in full.
pub fn for_text(fingerprint: Fingerprint, take facts: List<Text>) -> Text {
  id_of(fingerprint, [facts])
}

// The id of a dispute over a deleted row or column. It covers all the `edits` that would be lost,
// whatever their order.
pub fn for_deletion(
  fingerprint: Fingerprint,
  take facts: List<Text>,
  take edits: List<List<Text>>,
) -> Text {
  edits.sort()
  id_of(fingerprint, edits + [facts])
}

fn id_of(fingerprint: Fingerprint, dispute: [List<Text>]) -> Text {
  var hash = sha256.Sha256.new()
  hash.add(fingerprint)
  for row in dispute { add_row(edit hash, row) }
  "{id_prefix}{codec.hex(hash.digest()[..id_bytes])}"
}

fn add_row(edit hash: sha256.Sha256, cells: [Text]) {
  var line = ""
  csv.add_exact_row(edit line, cells, ',')
  hash.add(line)
}

// True if the text has the form of an id.
pub fn is_id(text: Str) -> Bool {
  digits = text.strip_prefix(id_prefix) else return false
  digits.size == 2 * id_bytes and digits.bytes.all(digit => hex_digits.has(digit))
}

// Returns the position of the first text that has the form of an id.
pub fn find(bytes: [u8]) -> Size? {
  var from = 0
  loop {
    at = from + try bytes[from..].find_bytes(id_prefix)
    from = at + id_prefix.size
    if bytes.skip(from, hex_digits) - from == 2 * id_bytes { return at }
  }
}
