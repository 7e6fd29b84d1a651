import random
import ./lists
import ./samples { sheet_of }

// Some of these are reformattings of several others, and one has two of its own.
const texts: List<Text> = [
  "", "x", "7", "07", "7.0", "true", "True", "TRUE", "05000000000001", "5000000000001", "5E+12",
]

fn random_sheet(edit rng: random.Rng, height: Size, is_resaved: Bool) -> Sheet {
  var text = "sku,a,b,c", pool = copy texts
  rng.shuffle(edit pool)
  variety = 1 + rng.below(pool.size)
  for r in 0..height {
    text.add("/{r}")
    for _ in 0..3 { text.add(",{pool[rng.below(variety)]}") }
  }

  sheet_of(text, is_resaved)
}

// Tries every cell of the copy's column against every cell of the original's.
fn slow_equal_pairs(edited: Sheet, old_cells: [Str], cells: [Str]) -> Int {
  var pairs = 0
  for at, text in cells {
    pairs += if edited.counts_as(text, old_cells[at]) {
      old_cells.count(cell => cell == old_cells[at])
    } else {
      old_cells.count(cell => edited.counts_as(text, cell))
    }
  }

  pairs
}

fn expect_plain_counts(original: Sheet, edited: Sheet, rows: [SharedRow], columns: [Size]) {
  var overlap = Overlap(original, edited, rows)
  for before in columns {
    old_cells = rows.map(row => original.rows[row.0][before][..])
    for nth, pairs in overlap.equal_pairs(before, columns) {
      after = columns[nth]
      cells = rows.map(row => edited.rows[row.1][after][..])
      agreeing = lists.indexes_where(rows.size, at => edited.counts_as(cells[at], old_cells[at]))
      differing = rows.size - agreeing.size
      expect overlap.differing(before, after, differing) == differing
      expect overlap.differing(before, after, differing - 1) is none
      expect overlap.shares_text(before, after) == agreeing.any(at => old_cells[at] != "")
      expect pairs == slow_equal_pairs(edited, old_cells, cells)
      expect pairs <= overlap.max_equal_pairs(before)
    }
  }
}

test "the counts are what comparing the texts gives" (seed: u64, is_resaved: Bool) {
  var rng = random.new(seed), order = lists.indexes_where(8, _ => true)
  original = random_sheet(edit rng, 8, false)
  edited = random_sheet(edit rng, 8, is_resaved)
  rng.shuffle(edit order)
  expect_plain_counts(original, edited, List.filled_by(rng.below(9), r => (r, order[r])), [1, 2, 3])
}

test "so they are for a table with several blocks of rows" {
  height = 2 * max_block_rows + 1
  var rng = random.new(1)
  original = random_sheet(edit rng, height, false)
  edited = random_sheet(edit rng, height, true)
  expect_plain_counts(original, edited, List.filled_by(height, r => (r, r)), [0, 1])
}

test "a close column is found in either table" {
  original = sheet_of("sku,a,b/1,07,x/2,08,y/3,09,z")
  edited = sheet_of("sku,a,b/1,7,p/2,8,q/3,0,z", true)
  overlap = Overlap(original, edited, [(0, 0), (1, 1), (2, 2)])
  expect overlap.has_close_copy(1, 1) and not overlap.has_close_copy(1, 0)
  expect overlap.has_close_original(2, 2) and not overlap.has_close_original(2, 1)
}
