// Generated merges, from the text of the three files to the merged rows and the questions.
import random
import ./grid { Grid }
import ./merge
import ./questions
import ./samples { grid_of }

// A table whose columns keep their identity, so that the model knows what the program must infer.
data Draft {
  keys: List<Text>,
  names: Map<Text, Text>,  // Each column's identity, with its heading.
  cells: Map<(Text, Text), Text>,
}

fn Draft.text(self, key: Str, column: Str) -> Text {
  if column == "sku" { key } else { @cells.get((key, column)) else "" }
}

// Writes the table with its rows and columns in a random order.
fn Draft.shuffled(self, edit rng: random.Rng) -> Text {
  var keys = copy @keys, columns = @names.keys()
  rng.shuffle(edit keys)
  rng.shuffle(edit columns)
  @written(keys, columns)
}

fn Draft.written(self, keys: [Text], columns: [Text]) -> Text {
  header = columns.map(column => copy @names[column]).join(",")
  ([header] + keys.map(key => columns.map(column => @text(key, column)).join(","))).join("/")
}

// The rows p to s are never edited, so a renamed column can always be recognized.
fn starting_table() -> Draft {
  keys: List<Text> = ["s", "b", "r", "a", "q", "p"]
  var cells = Map<(Text, Text), Text>()
  for key in keys {
    for column in ["name", "price"] { cells[(key, column)] = "{key} {column}" }
  }

  Draft { keys, names: Map.of_pairs([("price", "price"), ("sku", "sku"), ("name", "name")]), cells }
}

// The original has the rows a and b, and the columns name and price. The others can be added.
type Row = a | b | c | d
type Column = name | price | note | unit

table Value | text: Str {
  blank     | ""
  one       | "1"
  padded    | " 1"
}

type Step = write(Row, Column, Value) | drop_row(Row) | drop_column(Column) | rename(Column, Bool)
type Steps = List<Step> where it.size <= 8

fn edited(steps: [Step]) -> Draft {
  var draft = starting_table()
  for step in steps {
    match step {
      :write(row, column, value) => {
        draft.keys.push_unique(row.name)
        if not draft.names.has(column.name) { draft.names[column.name] = column.name }
        draft.cells[(row.name, column.name)] = value.text
      }
      :drop_row(row) => draft.keys.retain(key => key != row.name)
      :drop_column(column) => draft.names.retain((id, _) => id != column.name)
      :rename(column, which) => if column is :name | :price and draft.names.has(column.name) {
        draft.names[column.name] = "{column.name} {which}"
      }
    }
  }

  draft
}

// Deleting one column and adding another gives the same file as renaming and rewriting the first.
fn Draft.has_replaced_a_column(self) -> Bool {
  original = starting_table()
  original.names.any((id, _) => not @names.has(id))
    and @names.any((id, _) => not original.names.has(id))
}

// Lists each side's edits, and applies them to the original one at a time.
fn model(ours: Draft, theirs: Draft) -> (Text, List<Text>) {
  original = starting_table()
  var merged = copy original, asked = List<Text>()
  var edits = Map<(Text, Text), List<Text>>(), headings = Map<Text, List<Text>>()
  for draft in [ours, theirs] {
    for key in draft.keys { merged.keys.push_unique(key) }
    for column, heading in draft.names {
      merged.names[column] = column
      if heading != column { headings.get_or_insert(column, []).push_unique(heading) }
      for key in draft.keys {
        text = draft.text(key, column)
        if text != original.text(key, column) {
          edits.get_or_insert((key, column), []).push_unique(text)
        }
      }
    }
  }

  for (key, column), texts in edits {
    if texts is [text] {
      merged.cells[(key, column)] = text
    } else {
      asked.push("cell {key} {column}")
    }
  }

  for column, names in headings {
    if names is [name] { merged.names[column] = name } else { asked.push("column  {column}") }
  }

  for key in original.keys {
    if ours.keys.has(key) and theirs.keys.has(key) { continue }
    may_be_rewritten = ours.keys.has(key) and ours.has_replaced_a_column()
      or theirs.keys.has(key) and theirs.has_replaced_a_column()
    if may_be_rewritten or edits.any((cell, _) => cell.0 == key) {
      asked.push("row {key} ")
    } else {
      merged.keys.retain(other => other != key)
    }
  }

  for column, _ in original.names {
    if ours.names.has(column) and theirs.names.has(column) { continue }
    if headings.has(column) or edits.any((cell, _) => cell.1 == column) {
      asked.push("column  {column}")
    } else {
      merged.names.retain((id, _) => id != column)
    }
  }

  keys = ["s", "b", "r", "a", "q", "p", "c", "d"]
    .map(key => Text(key))
    .filter(key => merged.keys.has(key))
  columns =
    ["price", "sku", "name", "note", "unit"].map(id => Text(id)).filter(id => merged.names.has(id))
  (merged.written(keys, columns), asked.sorted())
}

fn merged_text(grid: Grid, answers: merge.Answers = Map()) -> Text {
  merge.merged(grid, answers).map(row => row.join(",")).join("/")
}

test "the merge agrees with a model that's told the renames" (one: Steps, other: Steps, seed: u64) {
  var rng = random.new(seed)
  original = starting_table()
  ours = edited(one)
  theirs = edited(other)
  grid = grid_of(
    original.written(original.keys, original.names.keys()),
    ours.shuffled(edit rng),
    theirs.shuffled(edit rng),
  )

  asked = questions.all(grid)
    .map(each => "{each.facts.problem.cut(' ').0} {each.facts.key} {each.facts.column}")
  expect (merged_text(grid), asked.sorted()) == model(ours, theirs)
}

// What each side has done to the cell, row or column that a question names. It's worked out from
// the drafts, and not from the question's own account.
fn dispute(facts: questions.Facts, ours: Draft, theirs: Draft) -> List<Text> {
  original = starting_table()
  var parts: List<Text> = [facts.problem, facts.key, facts.column]
  for side, draft in [ours, theirs] {
    if facts.key == "" {
      parts.push("{side} calls it {draft.names.get(facts.column) else "nothing"}")
    }

    if facts.problem == "column renamed by both" { continue }
    for key in draft.keys.filter(key => facts.key == "" or key == facts.key) {
      for column in draft.names.keys().filter(id => facts.column == "" or id == facts.column) {
        text = draft.text(key, column)
        if text != original.text(key, column) { parts.push("{side} {key} {column} is {text}") }
      }
    }
  }

  parts.sorted()
}

// Generated steps seldom collide. These all touch the rows a and b, or the columns name and price.
fn colliding_drafts() -> List<Draft> {
  firsts: List<Step> = [
    :write(:a, :price, :blank),
    :write(:a, :price, :one),
    :write(:a, :price, :padded),
    :drop_row(:a),
    :drop_column(:price),
    :rename(:price, true),
    :rename(:price, false),
  ]

  seconds: List<Step> = [:write(:a, :name, :one), :write(:b, :price, :one), :drop_row(:b)]
  firsts.flat_map(first => [edited([first])] + seconds.map(second => edited([second, first])))
}

test "across colliding merges, two conflicts share an id exactly if they're the same dispute" {
  var rng = random.new(1), dispute_of = Map<Text, List<Text>>(), id_of = Map<List<Text>, Text>()
  drafts = colliding_drafts()
  original = starting_table()
  text = original.written(original.keys, original.names.keys())
  for ours in drafts {
    for theirs in drafts {
      grid = grid_of(text, ours.shuffled(edit rng), theirs.shuffled(edit rng))
      expect merged_text(grid) == model(ours, theirs).0
      for question in questions.all(grid) {
        what = dispute(question.facts, ours, theirs)
        expect dispute_of.get_or_insert(question.id, what) == what
        expect id_of.get_or_insert(what, question.id) == question.id
      }
    }
  }

  expect dispute_of.size > 30
}

// Returns a small table with few names and texts, so that its columns are often alike, tied or
// swapped. With `source`, most columns are copied from that table, under any name.
fn confusing_table(edit rng: random.Rng, source: Draft?) -> Draft {
  var draft = Draft { keys: [], names: Map.of_pairs([("sku", "sku")]), cells: Map() }
  for key in ["a", "b", "c", "d", "e"] {
    if rng.below(5) > 0 { draft.keys.push(key) }
  }

  names: List<Text> = ["w", "x", "y", "z"]
  for name in names {
    if rng.below(3) == 0 { continue }
    draft.names[name] = name
    copied = names[rng.below(names.size)]
    for key in draft.keys {
      draft.cells[(key, name)] = if source is some(from) and rng.below(8) > 0 {
        from.text(key, copied)
      } else {
        ["", "1", "2", "3"][rng.below(4)]
      }
    }
  }

  draft
}

fn confusing_tables(edit rng: random.Rng) -> (Text, Draft, Draft) {
  original = confusing_table(edit rng, none)
  ours = confusing_table(edit rng, original)
  theirs = confusing_table(edit rng, original)
  (original.shuffled(edit rng), ours, theirs)
}

test "the order of a copy never shows, however confusing its columns are" (seed: u64) {
  var rng = random.new(seed)
  (original, ours, theirs) = confusing_tables(edit rng)
  first = grid_of(original, ours.shuffled(edit rng), theirs.shuffled(edit rng))
  second = grid_of(original, ours.shuffled(edit rng), theirs.shuffled(edit rng))
  mirrored = grid_of(original, theirs.shuffled(edit rng), ours.shuffled(edit rng))
  expect merged_text(first) == merged_text(second) and merged_text(first) == merged_text(mirrored)
  expect questions.all(first) == questions.all(second)
}

test "if one side only reorders, the merge is the other side's table" (seed: u64) {
  var rng = random.new(seed)
  original = confusing_table(edit rng, none)
  ours = confusing_table(edit rng, original)
  grid = grid_of(original.shuffled(edit rng), ours.shuffled(edit rng), original.shuffled(edit rng))
  expect merge.conflicts(grid).is_empty()

  rows = merge.merged(grid, Map())
  key_at = rows[0].find("sku") else panic("the key column stays")
  keys = rows[1..].map(row => copy row[key_at])
  expect rows[0].sorted() == ours.names.keys().sorted() and keys.sorted() == ours.keys
  expect merged_text(grid) == ours.written(keys, rows[0])
}

test "every merge can be finished" (seed: u64) {
  var rng = random.new(seed)
  (original, ours, theirs) = confusing_tables(edit rng)
  grid = grid_of(original, ours.shuffled(edit rng), theirs.shuffled(edit rng))
  var answers = merge.Answers()
  for conflict in merge.conflicts(grid) {
    answers[conflict] = match conflict {
      :row(_) | :column(_) => if rng.below(2) == 0 { :keep } else { :delete }
      :cell(_, _) => :text("settled")
      :name(c) => :text("name {c}")
    }
  }

  expect merged_text(grid, answers) succeeds
}
