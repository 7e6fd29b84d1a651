// What has to be true of any generated merge, or of two related ones. None of these needs a model.
import random
import ./change_list
import ./conflicts
import ./differences
import ./drafts { Draft, Steps, edited, shuffled_grid, starting_table }
import ./merge
import ./questions
import ./samples { grid_of, merged_text }

// Returns a small table with few names and texts, so that its columns are often alike, tied or
// swapped. With `source`, most columns are copied from that table, under any name.
fn confusing_table(edit rng: random.Rng, source: Draft?) -> Draft {
  var draft = Draft { keys: [], names: Map.of_pairs([("sku", "sku")]), cells: Map() }
  for key in ["a", "b", "c", "d", "e"] {
    if rng.below(5) > 0 { draft.keys.push(key) }
  }

  names: List<Text> = ["w", "x", "y", "z"]
  for name in names {
    if rng.below(3) == 0 { continue }
    draft.names[name] = name
    copied = names[rng.below(names.size)]
    for key in draft.keys {
      draft.cells[(key, name)] = if source is some(from) and rng.below(8) > 0 {
        from.text(key, copied)
      } else {
        ["", "1", "2", "3"][rng.below(4)]
      }
    }
  }

  draft
}

fn confusing_tables(edit rng: random.Rng) -> (Text, Draft, Draft) {
  original = confusing_table(edit rng, none)
  ours = confusing_table(edit rng, original)
  theirs = confusing_table(edit rng, original)
  (original.shuffled(edit rng), ours, theirs)
}

fn with_zeros(text: Str) -> Text {
  text.replace("1", "1.0").replace("2", "2.0").replace("3", "3.0")
}

// Adds a column that has text in few rows, or none. No other column has those texts.
fn Draft.add_remarks(edit self, edit rng: random.Rng) {
  @names["remarks"] = "remarks"
  for key in copy @keys {
    @cells[(key, "remarks")] = if rng.below(4) == 0 {
      ["recalled", "new"][rng.below(2)]
    } else {
      ""
    }
  }
}

fn without_name(text: Str) -> Text { text.replace("remarks", "") }

fn ids(original: Draft, ours: Draft, theirs: Draft, edit rng: random.Rng) -> Set<Text> {
  grid = grid_of(original.shuffled(edit rng), ours.shuffled(edit rng), theirs.shuffled(edit rng))
  Set.of(questions.all(grid).map(question => copy question.id))
}

fn Draft.sorted_text(self) -> Text { @written(@keys.sorted(), @names.keys().sorted()) }

// Changes the table in one small way, which may happen to leave it as it was.
fn Draft.disturb(edit self, edit rng: random.Rng) {
  keys: List<Text> = ["a", "b", "c", "d", "e"]
  names: List<Text> = ["w", "x", "y", "z"]
  one = (copy keys[rng.below(5)], copy names[rng.below(4)])
  other = (copy keys[rng.below(5)], copy names[rng.below(4)])
  texts = (@text(one.0, one.1), @text(other.0, other.1))
  match rng.below(6) {
    0 => @keys.push_unique(one.0)
    1 => @keys.retain(key => key != one.0)
    2 => @names[one.1] = one.1.upper_ascii()
    3 => @names.retain((id, _) => id != one.1)
    4 => @cells[one] = "9"
    else => {
      @cells[one] = texts.1
      @cells[other] = texts.0
    }
  }
}

test "the order of a copy never shows, however confusing its columns are" (seed: u64) {
  var rng = random.new(seed)
  (original, ours, theirs) = confusing_tables(edit rng)
  first = grid_of(original, ours.shuffled(edit rng), theirs.shuffled(edit rng))
  second = grid_of(original, ours.shuffled(edit rng), theirs.shuffled(edit rng))
  mirrored = grid_of(original, theirs.shuffled(edit rng), ours.shuffled(edit rng))
  expect merged_text(first) == merged_text(second) and merged_text(first) == merged_text(mirrored)
  expect questions.all(first) == questions.all(second)
  expect change_list.format(first, Map()) == change_list.format(second, Map())
}

test "if one side only reorders, the merge is the other side's table" (seed: u64) {
  var rng = random.new(seed)
  original = confusing_table(edit rng, none)
  ours = confusing_table(edit rng, original)
  grid = grid_of(original.shuffled(edit rng), ours.shuffled(edit rng), original.shuffled(edit rng))
  expect conflicts.all(grid).is_empty()

  rows = merge.merged(grid, Map())
  key_at = rows[0].find("sku") else panic("the key column stays")
  keys = rows[1..].map(row => copy row[key_at])
  expect rows[0].sorted() == ours.names.keys().sorted() and keys.sorted() == ours.keys
  expect merged_text(grid) == ours.written(keys, rows[0])
}

test "reformatting untouched cells changes neither output" (one: Steps, other: Steps, seed: u64) {
  var rng = random.new(seed), ours = edited(one)
  original = starting_table()
  typed = edited(one)
  theirs = edited(other)
  ours.resave(edit rng, (_, _) => false)
  before = shuffled_grid(ours, theirs, edit rng)
  ours.resave(
    edit rng,
    (key, column) => original.keys.has(key)
      and typed.text(key, column) == original.text(key, column),
  )
  after = shuffled_grid(ours, theirs, edit rng)
  expect merged_text(after) == merged_text(before) and questions.all(after) == questions.all(before)
}

test "reformatting never changes how confusing columns are matched" (seed: u64) {
  var rng = random.new(seed)
  (original, ours, theirs) = confusing_tables(edit rng)
  our_text = ours.shuffled(edit rng)
  their_text = theirs.shuffled(edit rng)
  plain = grid_of(original, our_text, their_text)
  resaved = grid_of(with_zeros(original), with_zeros(our_text), their_text, [:theirs])
  expect resaved.columns == plain.columns and conflicts.all(resaved) == conflicts.all(plain)
  expect merged_text(resaved).replace(".0", "") == merged_text(plain)
}

test "a column that all three tables have merges the same with no name" (seed: u64) {
  var rng = random.new(seed), original = confusing_table(edit rng, none)
  var ours = confusing_table(edit rng, original), theirs = confusing_table(edit rng, original)
  original.add_remarks(edit rng)
  ours.add_remarks(edit rng)
  theirs.add_remarks(edit rng)

  // With no text in the original, the column would be left out as a stray one.
  original.keys.push_unique("a")
  original.cells[("a", "remarks")] = "recalled"

  texts = (original.shuffled(edit rng), ours.shuffled(edit rng), theirs.shuffled(edit rng))
  named = grid_of(texts.0, texts.1, texts.2)
  unnamed = grid_of(without_name(texts.0), without_name(texts.1), without_name(texts.2))
  expect merged_text(unnamed) == without_name(merged_text(named))
  expect conflicts.all(unnamed) == conflicts.all(named)
  expect differences.all(unnamed, Map()) == differences.all(named, Map())
}

test "no column counts as deleted while the copy has its heading, even a blank one" (seed: u64) {
  var rng = random.new(seed)
  (original, ours, theirs) = confusing_tables(edit rng)
  (our_text, their_text) = (ours.shuffled(edit rng), theirs.shuffled(edit rng))
  grid = grid_of(original.replace("w", ""), our_text.replace("w", ""), their_text.replace("w", ""))
  for column in grid.columns {
    name = if column.label == "" { "w" } else { column.label[..] }
    expect not (column.is_deleted_by(:ours) and ours.names.has(name))
    expect not (column.is_deleted_by(:theirs) and theirs.names.has(name))
  }
}

test "every merge can be finished" (seed: u64) {
  var rng = random.new(seed)
  (original, ours, theirs) = confusing_tables(edit rng)
  grid = grid_of(original, ours.shuffled(edit rng), theirs.shuffled(edit rng))
  var answers = merge.Answers()
  for conflict in conflicts.all(grid) {
    answers[conflict] = match conflict {
      :row(_) | :column(_) => if rng.below(2) == 0 { :keep } else { :delete }
      :cell(_, _) => :text("settled")
      :name(c) => :text("name {c}")
    }
  }

  expect merged_text(grid, answers.into_list()) succeeds
  expect change_list.format(grid, answers) succeeds
}

test "two originals share every id if they differ only in order, and otherwise none" (seed: u64) {
  var rng = random.new(seed)
  original = confusing_table(edit rng, none)
  ours = confusing_table(edit rng, original)
  theirs = confusing_table(edit rng, original)
  first = ids(original, ours, theirs, edit rng)
  expect ids(original, ours, theirs, edit rng) == first

  var other = copy original
  other.disturb(edit rng)
  if other.sorted_text() != original.sorted_text() {
    expect not ids(other, ours, theirs, edit rng).has_any(first)
  }
}
