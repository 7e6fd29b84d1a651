// Recognizes a copy's renamed columns from their contents.
//
// A rename that's missed looks like a deleted column and a new one, and the other person's edits
// to it become a conflict. A rename that's imagined sends those edits to the wrong column. So
// wherever the contents leave a doubt, these rules find no rename.
//
// `before` is always the position of a column in the original, and `after` of one in the copy.
import ./keyed { Table }
import ./sheet { Sheet }
import ./lists
import ./overlap { Overlap, SharedRow }
import ./terms { stands_for }

// With fewer, flipping two columns of yes and no could pass for swapping their headings.
const min_moved_texts = 3

// True if the copy's key column has the original's name for it, or else a new name in its place.
pub spec fn is_key_column(original: Table, edited: Sheet, at: Int) -> Bool {
  0 <= at < edited.names.size
    and if edited.names.has(original.key_name()) {
      edited.names[at] == original.key_name()
    } else {
      not original.sheet.names.has(edited.names[at])
    }
}

// True if the original's column `before` and the copy's column `after` have the same name, and the
// same text for every key that both tables have, apart from a resaved copy's reformatting.
pub spec fn is_untouched(original: Table, before: Int, edited: Table, after: Int) -> Bool {
  0 <= before < original.sheet.names.size
    and 0 <= after < edited.sheet.names.size
    and original.sheet.names[before] == edited.sheet.names[after]
    and every key, at in original.row_of {
      if edited.row_of.get(key) is some(edited_at) {
        stands_for(
          edited.sheet,
          edited.sheet.rows[edited_at][after],
          original.sheet.rows[at][before],
        )
      }
    }
}

// Returns the copy's columns that could be the key column. If it has a column of that name, that's
// the only one. Otherwise they're the columns with new names that hold the original's keys.
pub fn key_candidates(original: Table, edited: Sheet) -> List<Size> {
  claim every at in result { is_key_column(original, edited, at) }

  key_name = original.key_name()
  if edited.names.has(key_name) {
    return lists.indexes_where(edited.names.size, at => edited.names[at] == key_name)
  }

  keys = original.sheet.rows.map(row => row[original.key_column][..])
  reformatted = reformatted_counts(edited, keys)
  lists.indexes_where(
    edited.names.size,
    at => not original.sheet.names.has(edited.names[at])
      and holds_keys(original, edited, at, reformatted),
  )
}

// For each text that the copy could have, how many of the original's cells it's a reformatting of.
fn reformatted_counts(edited: Sheet, cells: [Str]) -> Map<Text, Int> {
  var counts = Map<Text, Int>()
  for cell in cells {
    for text in edited.reformattings(cell) { counts.increment(text) }
  }

  counts
}

// True if the column has the keys of more than half of the shorter table's rows. A text that
// several keys are reformatted to can count once for each.
fn holds_keys(original: Table, edited: Sheet, column: Size, reformatted: Map<Text, Int>) -> Bool {
  var found = Set<Size>(), uses = Map<Str, Int>()
  for row in edited.rows {
    text = row[column]
    if reformatted.get(text) is some(keys) and (uses.get(text) else 0) < keys {
      uses.increment(text)
    } else if original.row_of.get(text) is some(at) {
      found.add(at)
    }
  }

  2 * (found.size + uses.values().sum()) > min(original.sheet.rows.size, edited.rows.size)
}

// A column of the original, and the column of the copy that it may have become. Their likeness is
// the number of rows in which they agree.
data Pairing { before: Size, after: Size, likeness: Int }

// Pairs the original's column with each of the copy's `afters` that's like it. They have to share
// some text, agree in half of the rows, and beat chance. Counting edits only the overlap's tally.
fn alike(edit overlap: Overlap, before: Size, afters: [Size]) -> List<Pairing> {
  claim every pairing in result { afters.has(pairing.after) }

  rows = overlap.row_count
  close = afters.filter_map(after => {
    differing = try overlap.differing(before, after, rows / 2)
    Pairing { before, after, likeness: rows - differing }
  })

  // Counting equal pairs is slow for a column of many different texts, and there a bound will do.
  bound = overlap.max_equal_pairs(before)
  var pairings = close.filter(pairing => beats_chance(pairing, rows, bound))
  doubtful = close.filter(pairing => not beats_chance(pairing, rows, bound))
  for at, count in overlap.equal_pairs(before, doubtful.map(pairing => pairing.after)) {
    if beats_chance(doubtful[at], rows, count) { pairings.push(doubtful[at]) }
  }

  pairings.filter(pairing => overlap.shares_text(before, pairing.after))
}

// True if two columns differ at most half as often within a row as they do between two different
// rows. For columns of unique values, that's agreeing in half of the rows. Columns that mostly say
// "no", or nothing, agree by chance, so they have to do better. Two that say "yes" in every row
// would agree however the rows were paired, so that shows nothing.
fn beats_chance(pairing: Pairing, rows: Size, equal_pairs: Int) -> Bool {
  differing = rows - pairing.likeness
  differing_across_rows = rows * rows - equal_pairs - differing
  differing_across_rows > 0 and 2 * differing * (rows - 1) <= differing_across_rows
}

// True if the copy's column has the original's text in every row. This reads the texts themselves,
// so that the proof about untouched columns doesn't rest on Overlap's codes.
fn is_unchanged(
  original: Sheet,
  before: Size,
  edited: Sheet,
  after: Size,
  rows: [SharedRow],
) -> Bool {
  proved require before < original.names.size, after < edited.names.size
  proved require every row in rows { row.0 < original.rows.size and row.1 < edited.rows.size }
  claim result == every row in rows {
    stands_for(edited, edited.rows[row.1][after], original.rows[row.0][before])
  }

  rows.all(row => edited.counts_as(edited.rows[row.1][after], original.rows[row.0][before]))
}

// True if two columns of one name have so much in common that neither needs another match. Being
// alike isn't enough if each is closer to some other column, since "price" and "new price" may have
// mostly agreed before their headings were moved.
fn is_same_column(edit overlap: Overlap, before: Size, after: Size) -> Bool {
  [pairing] = alike(edit overlap, before, [after]) else return false
  fewer = overlap.row_count - pairing.likeness - 1
  not (overlap.has_close_copy(before, fewer) and overlap.has_close_original(after, fewer))
}

// Returns the original's name for each of the copy's columns. A new column keeps its own name.
// The original's columns in `not_renamed` are only matched by name.
pub fn original_names(original: Table, edited: Table, not_renamed: [Text]) -> List<Text> {
  proved require is_key_column(original, edited.sheet, edited.key_column)
  claim result.size == edited.sheet.names.size
  claim result[edited.key_column] == original.key_name()
  claim every before, name in original.sheet.names {
    every after in 0..result.size {
      if is_untouched(original, before, edited, after) { result[after] == name }
    }
  }

  pairings = clear_winners(alike_columns(original, edited, not_renamed))
    .filter(pairing => outweighs_heading(pairing, original, edited))
  var names = copy edited.sheet.names
  names[edited.key_column] = original.key_name()
  for pairing in without_namesakes(pairings, original.sheet, edited.sheet) {
    invariant names.size == edited.sheet.names.size
      and names[edited.key_column] == original.key_name()

    names[pairing.after] = original.sheet.names[pairing.before]
  }

  names
}

// True if the copy's column is neither its key nor one that was left untouched.
spec fn may_be_renamed(original: Table, edited: Table, after: Int) -> Bool {
  after != edited.key_column and every before in 0..original.sheet.names.size {
    before == original.key_column or not is_untouched(original, before, edited, after)
  }
}

// Compares every column whose name doesn't already account for its contents.
fn alike_columns(original: Table, edited: Table, not_renamed: [Text]) -> List<Pairing> {
  claim every pairing in result { may_be_renamed(original, edited, pairing.after) }

  shared_rows = original.row_of.filter_map((key, at) => (at, try edited.row_of.get(key)))
  var overlap = Overlap(original.sheet, edited.sheet, shared_rows)

  prove every pair in shared_rows {
    any key, at in original.row_of { at == pair.0 and edited.row_of.get(key) == pair.1 }
  }

  var unexplained = List<Size>(), explained = Set.of([edited.key_column])
  for column, name in original.sheet.names {
    invariant explained.has(edited.key_column)
    invariant every done in 0..column {
      every after in 0..edited.sheet.names.size {
        if done != original.key_column and is_untouched(original, done, edited, after) {
          explained.has(after)
        }
      }
    }

    if column == original.key_column { continue }
    if edited.sheet.names.find(name) is some(namesake)
        and (is_unchanged(original.sheet, column, edited.sheet, namesake, shared_rows)
          or is_same_column(edit overlap, column, namesake)) {
      explained.add(namesake)
    } else if not not_renamed.has(name) {
      unexplained.push(column)
    }
  }

  afters = lists.indexes_where(edited.sheet.names.size, column => not explained.has(column))
  var pairings = List<Pairing>()
  for before in unexplained { pairings.append(alike(edit overlap, before, afters)) }
  pairings
}

// Keeps a pairing only if it beats every other one for both of its columns. Breaking a tie by
// position would let the order of the columns decide.
fn clear_winners(pairings: [Pairing]) -> List<Pairing> {
  claim every pairing in result { pairings.has(pairing) }

  best_for_after = Set.of(sole_best(pairings.group_by(pairing => pairing.after)))
  sole_best(pairings.group_by(pairing => pairing.before))
    .filter(pairing => best_for_after.has(pairing))
}

fn sole_best(groups: Map<Size, List<Pairing>>) -> List<Pairing> {
  claim every pairing in result {
    any _, rivals in groups { rivals.has(pairing) }
  }

  groups.filter_map((_, rivals) => {
    best = try rivals.max_by(rival => rival.likeness)
    if rivals.count(rival => rival.likeness == best.likeness) == 1 { copy best } else { none }
  })
}

// If the copy still has the old heading, then someone who swapped two cells in most rows looks like
// someone who swapped the headings. So several different texts have to have moved, and none stayed.
// A text that's under both headings shows neither.
fn outweighs_heading(pairing: Pairing, original: Table, edited: Table) -> Bool {
  namesake = edited.sheet.names.find(original.sheet.names[pairing.before]) else return true
  var moved = Set<Text>()
  for key, at in original.row_of {
    edited_at = edited.row_of.get(key) else continue
    row = edited.sheet.rows[edited_at]
    text = original.sheet.rows[at][pairing.before]
    has_moved = edited.sheet.counts_as(row[pairing.after], text)
    has_stayed = edited.sheet.counts_as(row[namesake], text)
    if has_stayed and not has_moved { return false }
    if has_moved and not has_stayed { moved.add(text) }
  }

  moved.size >= min_moved_texts
}

// A name that both tables have means the same column, unless both of the columns with that name
// are paired with others, as when two headings were swapped. Dropping one pairing can leave the
// next with such a namesake, so this repeats.
fn without_namesakes(
  take pairings: List<Pairing>,
  original: Sheet,
  edited: Sheet,
) -> List<Pairing> {
  claim every pairing in result { (old pairings).has(pairing) }

  in_original = Set.of(original.names)
  in_copy = Set.of(edited.names)
  loop {
    count = pairings.size
    old_names = Set.of(pairings.map(pairing => copy original.names[pairing.before]))
    new_names = Set.of(pairings.map(pairing => copy edited.names[pairing.after]))
    pairings.retain(pairing => {
      old_name = original.names[pairing.before]
      new_name = edited.names[pairing.after]
      (new_names.has(old_name) or not in_copy.has(old_name))
        and (old_names.has(new_name) or not in_original.has(new_name))
    })

    if pairings.size == count { return pairings }
  }
}
