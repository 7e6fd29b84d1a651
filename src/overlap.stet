// Counts what a column of the original and a column of a copy have in common, in the rows that both
// tables have. Every column may be compared with every other, so each text is first given a number,
// and those are compared many at a time.
//
// `before` is always the position of a column in the original, and `after` of one in the copy.
import ./sheet { Sheet }

type Code = u32

const no_text: Code = 0  // No cell has this code.
const empty_text: Code = 1

// Two columns are compared a block of rows at a time, and given up on once they differ too often.
// Unrelated columns soon pass a low limit, so the first block is short. Each is then twice as long
// as the last, since vector code needs long runs, but never so long as to run far past the limit.
const first_block_rows = 4
const max_block_rows = 256

// A row's position in the original and in the copy.
pub type SharedRow = (Size, Size)

// The methods that count equal pairs take `edit self` only to borrow `tally` as scratch space, and
// leave it as they found it. It has a count for each different text in the two tables, so making a
// new one for every column would cost more than the counting does.
pub type Overlap {
  pub readonly row_count: Size,
  originals: List<Forms>,
  copies: List<Column>,
  tally: List<u32>,  // A count for each code, which is 0 between calls.
}

// The codes of an original's column, followed by those of any reformattings. A copy's cell that has
// any of its row's codes counts as having the original's text.
//
// Apart from `no_text`, no two forms have the same code in one row, because a text's reformattings
// differ from it and from each other. So a copy's cell matches at most one form, and the counts
// below can add up each form's matches without counting a row twice.
type Forms = List<List<Code>>

// A copy's column, with the number of times that each of its codes occurs.
type Column { cells: List<Code>, counts: List<(Code, u32)> }

pub fn Overlap.new(original: Sheet, edited: Sheet, rows: [SharedRow]) -> Overlap {
  var codes = Map<Str, Code>()
  codes[""] = empty_text
  var original_codes = List.filled(original.names.size, List.filled(rows.size, no_text))
  var edited_codes = List.filled(edited.names.size, List.filled(rows.size, no_text))
  for at, (original_at, edited_at) in rows {
    for column, text in original.rows[original_at] {
      original_codes[column][at] = codes.get_or_insert(text, Code(codes.size + 1))
    }

    for column, text in edited.rows[edited_at] {
      edited_codes[column][at] = codes.get_or_insert(text, Code(codes.size + 1))
    }
  }

  reformattings = reformatted_codes(edited, codes)
  var overlap = Overlap {
    row_count: rows.size,
    originals: [],
    copies: [],
    tally: List.filled(codes.size + 1, u32(0)),
  }

  for cells in take original_codes { overlap.originals.push(forms_of(cells, reformattings)) }
  for cells in take edited_codes { overlap.copies.push(counted(cells, edit overlap.tally)) }
  overlap
}

// Returns each code's first reformatting, then its second, and so on. One that's in neither table
// is left out.
fn reformatted_codes(edited: Sheet, codes: Map<Str, Code>) -> List<List<Code>> {
  var found = List<List<Code>>()
  for text, code in codes {
    for nth, saved in edited.reformattings(text) {
      saved_code = codes.get(saved) else continue
      while found.size <= nth { found.push(List.filled(codes.size + 1, no_text)) }
      found[nth][code] = saved_code
    }
  }

  found
}

fn forms_of(take cells: List<Code>, reformattings: [List<Code>]) -> Forms {
  var forms = reformattings.map(saved_as => cells.map(code => saved_as[code]))
  forms.retain(form => form.any(code => code != no_text))
  forms.insert(0, cells)
  forms
}

fn counted(take cells: List<Code>, edit tally: [u32]) -> Column {
  add_to_tally(edit tally, cells)
  var counts = List<(Code, u32)>()
  for code in cells {
    if tally[code] > 0 { counts.push((code, replace(edit tally[code], 0))) }
  }

  Column { cells, counts }
}

// Returns the number of rows in which the two columns differ, or none if that's over the limit.
pub simd fn Overlap.differing(self, before: Size, after: Size, limit: Int) -> Int? {
  count_differing(@originals[before], @copies[after].cells, limit)
}

// True if one of the copy's columns differs from the original's `before` in at most `limit` rows.
pub simd fn Overlap.has_close_copy(self, before: Size, limit: Int) -> Bool {
  forms = @originals[before]
  @copies.any(column => count_differing(forms, column.cells, limit) is not none)
}

// True if one of the original's columns differs from the copy's `after` in at most `limit` rows.
pub simd fn Overlap.has_close_original(self, after: Size, limit: Int) -> Bool {
  cells = @copies[after].cells
  @originals.any(forms => count_differing(forms, cells, limit) is not none)
}

// Each row differs unless it matches one of the forms, and it can't match two.
inline fn count_differing(forms: Forms, cells: [Code], limit: Int) -> Int? {
  var differing = 0, start: Size = 0, block_rows: Size = first_block_rows
  while start < cells.size and differing <= limit {
    end = min(start + block_rows, cells.size)
    differing += end - start
    for form in forms {
      differing -= count_equal(form[start..end], cells[start..end])
    }

    start = end
    block_rows = min(2 * block_rows, max_block_rows)
  }

  if differing > limit { none } else { differing }
}

inline fn count_equal(one: [Code], other: [Code]) -> u32 {
  require one.size == other.size, one.size <= max_block_rows

  var count: u32 = 0
  for at, code in one { count += u32(code == other[at]) }
  count
}

// True if the two columns agree in some row that isn't empty.
pub simd fn Overlap.shares_text(self, before: Size, after: Size) -> Bool {
  cells = @copies[after].cells
  for form in @originals[before] {
    codes = form[..cells.size]
    for at, code in cells {
      if code == codes[at] and code != empty_text { return true }
    }
  }

  false
}

// For each of the copy's columns in `afters`, returns the number of ways to pick a cell from it and
// one from the original's column, in any rows, so that the two are the same.
//
// A reformatted cell has its own row's text, even if rounding made the whole column alike. Any
// other cell may have been reformatted too, as when TRUE is in a row that had false.
pub fn Overlap.equal_pairs(edit self, before: Size, afters: [Size]) -> List<Int> {
  forms = @originals[before]

  // For each row, this is how many of the original's cells have exactly that row's text.
  add_to_tally(edit @tally, forms[0])
  exact_matches = forms[0].map(code => @tally[code])

  // First, each of the copy's cells is paired with every cell that it could stand for.
  for form in forms[1..] { add_to_tally(edit @tally, form) }
  var pairs = afters.map(after => tallied(@copies[after].counts, @tally))

  // That's too many for a cell that agrees with its own row, since it's known to stand for that
  // row's text, and so pairs only with the exact matches.
  for form in forms {
    overcounts = overcounts_of(form, exact_matches, @tally)
    if overcounts.all(count => count == 0) { continue }
    for at, after in afters {
      pairs[at] -= sum_where_equal(overcounts, form, @copies[after].cells)
    }
  }

  clear_tally(edit @tally, forms)
  pairs
}

// Returns how many pairs too many the tally gives for each row, if the copy has this form there.
fn overcounts_of(form: [Code], exact_matches: [u32], tally: [u32]) -> List<u32> {
  List.filled_by(form.size, at => if form[at] == no_text {
    u32(0)
  } else {
    tally[form[at]] - exact_matches[at]
  })
}

// No column of the copy has more equal pairs than this with the original's column.
pub fn Overlap.max_equal_pairs(edit self, before: Size) -> Int {
  forms = @originals[before]
  for form in forms { add_to_tally(edit @tally, form) }
  var commonest: u32 = 0
  for form in forms {
    for code in form { commonest = max(commonest, @tally[code]) }
  }

  clear_tally(edit @tally, forms)
  @row_count * commonest
}

fn add_to_tally(edit tally: [u32], codes: [Code]) {
  for code in codes { tally[code] += u32(code != no_text) }
}

fn clear_tally(edit tally: [u32], forms: Forms) {
  for form in forms {
    for code in form { tally[code] = 0 }
  }
}

fn tallied(counts: [(Code, u32)], tally: [u32]) -> Int {
  counts.sum(((code, count)) => Int(count) * tally[code])
}

simd fn sum_where_equal(amounts: [u32], one: [Code], other: [Code]) -> Int {
  require one.size == amounts.size, other.size == amounts.size

  var sum = 0
  for at, amount in amounts {
    sum += if one[at] == other[at] { amount } else { 0 }
  }

  sum
}
