// Generated merges, from the text of the three files to the merged rows, the questions and the list
// of changes.
import csv
import random
import ./change_list
import ./conflicts
import ./differences
import ./grid { Grid, Side }
import ./merge
import ./questions
import ./samples { grid_of, merged_text }

// A table whose columns keep their identity, so that the model knows what the program must infer.
data Draft {
  keys: List<Text>,
  names: Map<Text, Text>,  // Each column's identity, with its heading.
  cells: Map<(Text, Text), Text>,
  is_resaved: Bool = false,
}

fn Draft.text(self, key: Str, column: Str) -> Text {
  @cells.get((key, column)) else if column == "sku" { key } else { "" }
}

// What a spreadsheet makes of each text that these tests use, if it changes it.
table saved_form(text: Str) -> Str? {
  "01" or "1.0"   => "1"
  "02"            => "2"
  "03"            => "3"
  "04"            => "4"
  "2.50"          => "2.5"
  "3.50"          => "3.5"
  "4.50"          => "4.5"
  "5.50"          => "5.5"
  "true"          => "TRUE"
  "5000000000001" => "5E+12"
  else            => none
}

fn Draft.has_reformatted(self, text: Str, source: Str) -> Bool {
  @is_resaved and saved_form(source) == text
}

// Reformats most of the cells for which `may_change` is true of the key and the column.
fn Draft.resave(edit self, edit rng: random.Rng, may_change: fn(Str, Str) -> Bool) {
  @is_resaved = true
  for key in copy @keys {
    for column in @names.keys() {
      saved = Text(saved_form(@text(key, column)) else continue)
      if may_change(key, column) and rng.below(4) > 0 { @cells[(key, column)] = saved }
    }
  }
}

// Writes the table with its rows and columns in a random order.
fn Draft.shuffled(self, edit rng: random.Rng) -> Text {
  var keys = copy @keys, columns = @names.keys()
  rng.shuffle(edit keys)
  rng.shuffle(edit columns)
  @written(keys, columns)
}

fn Draft.written(self, keys: [Text], columns: [Text]) -> Text {
  header = columns.map(column => copy @names[column]).join(",")
  ([header] + keys.map(key => columns.map(column => @text(key, column)).join(","))).join("/")
}

// The rows p to s are never edited, so a renamed column can always be recognized.
fn starting_table() -> Draft {
  keys: List<Text> = ["s", "02", "r", "01", "q", "p"]
  names = ["s name", "true", "r name", "a name", "q name", "p name"]
  prices = ["3.50", "5000000000001", "4.50", "2.50", "5.50", "6"]
  var cells = Map<(Text, Text), Text>()
  for at, key in keys {
    cells[(key, "name")] = names[at]
    cells[(key, "price")] = prices[at]
  }

  Draft { keys, names: Map.of_pairs([("price", "price"), ("sku", "sku"), ("name", "name")]), cells }
}

// The original has the rows a and b, and the columns name and price. The others can be added.
table Row | key: Str {
  a       | "01"
  b       | "02"
  c       | "03"
  d       | "04"
}

type Column = name | price | note | unit

table Value | text: Str {
  blank     | ""
  one       | "1"
  padded    | " 1"
  decimal   | "1.0"
  short     | "2.5"
  long      | "5000000000001"
}

type Step = write(Row, Column, Value) | drop_row(Row) | drop_column(Column) | rename(Column, Bool)
type Steps = List<Step> where it.size <= 8

fn edited(steps: [Step]) -> Draft {
  var draft = starting_table()
  for step in steps {
    match step {
      :write(row, column, value) => {
        draft.keys.push_unique(row.key)
        if not draft.names.has(column.name) { draft.names[column.name] = column.name }
        draft.cells[(row.key, column.name)] = value.text
      }
      :drop_row(row) => draft.keys.retain(key => key != row.key)
      :drop_column(column) => draft.names.retain((id, _) => id != column.name)
      :rename(column, which) => if column is :name | :price and draft.names.has(column.name) {
        draft.names[column.name] = "{column.name} {which}"
      }
    }
  }

  draft
}

// Deleting one column and adding another gives the same file as renaming and rewriting the first.
fn Draft.has_replaced_a_column(self) -> Bool {
  original = starting_table()
  original.names.any((id, _) => not @names.has(id))
    and @names.any((id, _) => not original.names.has(id))
}

fn Draft.is_edit(self, key: Str, column: Str) -> Bool {
  text = @text(key, column)
  before = starting_table().text(key, column)
  @keys.has(key) and @names.has(column) and text != before and not @has_reformatted(text, before)
}

const key_order: List<Text> = ["s", "02", "r", "01", "q", "p", "03", "04"]
const column_order: List<Text> = ["price", "sku", "name", "note", "unit"]

fn model(ours: Draft, theirs: Draft) -> (Text, List<Text>) {
  (merged, asked) = merged_draft(ours, theirs)
  keys = key_order.filter(key => merged.keys.has(key))
  (merged.written(keys, column_order.filter(id => merged.names.has(id))), asked.sorted())
}

// Lists each side's edits, and applies them to the original one at a time.
fn merged_draft(ours: Draft, theirs: Draft) -> (Draft, List<Text>) {
  original = starting_table()
  var merged = copy original, asked = List<Text>()
  var edits = Map<(Text, Text), List<Text>>(), headings = Map<Text, List<Text>>()
  for draft in [ours, theirs] {
    for key in draft.keys { merged.keys.push_unique(key) }
    for column, heading in draft.names {
      merged.names[column] = column
      if heading != column { headings.get_or_insert(column, []).push_unique(heading) }
      for key in draft.keys {
        if draft.is_edit(key, column) {
          edits.get_or_insert((key, column), []).push_unique(draft.text(key, column))
        }
      }
    }
  }

  for (key, column), texts in edits {
    if texts is [text] {
      merged.cells[(key, column)] = text
    } else if theirs.has_reformatted(texts[1], texts[0]) {
      merged.cells[(key, column)] = texts[0]
    } else if ours.has_reformatted(texts[0], texts[1]) {
      merged.cells[(key, column)] = texts[1]
    } else {
      asked.push("cell {key} {column}")
    }
  }

  for column, names in headings {
    if names is [name] { merged.names[column] = name } else { asked.push("column  {column}") }
  }

  for key in original.keys {
    if ours.keys.has(key) and theirs.keys.has(key) { continue }
    may_be_rewritten = ours.keys.has(key) and ours.has_replaced_a_column()
      or theirs.keys.has(key) and theirs.has_replaced_a_column()
    if may_be_rewritten or edits.any((cell, _) => cell.0 == key) {
      asked.push("row {key} ")
    } else {
      merged.keys.retain(other => other != key)
    }
  }

  for column, _ in original.names {
    if ours.names.has(column) and theirs.names.has(column) { continue }
    if headings.has(column) or edits.any((cell, _) => cell.1 == column) {
      asked.push("column  {column}")
    } else {
      merged.names.retain((id, _) => id != column)
    }
  }

  (merged, asked)
}

// Compares the merged table with the original. `answered` has the key and the column of each cell
// that an answer chose, and the key alone of each row that one deleted.
fn model_list(
  merged: Draft,
  ours: Draft,
  theirs: Draft,
  answered: Set<(Text, Text)>,
) -> List<Text> {
  original = starting_table()
  var lines: List<Text> = ["change,key,column,original,merged,by"]
  for key in key_order {
    if merged.keys.has(key) and not original.keys.has(key) {
      lines.push("added,{key},,,,{credit(false, ours.keys.has(key), theirs.keys.has(key))}")
    } else if original.keys.has(key) and not merged.keys.has(key) {
      by = credit(answered.has((key, "")), not ours.keys.has(key), not theirs.keys.has(key))
      lines.push("deleted,{key},,,,{by}")
    } else if original.keys.has(key) {
      for column in column_order.filter(id => merged.names.has(id)) {
        (before, after) = (original.text(key, column), merged.text(key, column))
        if before == after { continue }
        by = credit(
          answered.has((key, column)),
          ours.is_edit(key, column),
          theirs.is_edit(key, column),
        )
        lines.push("changed,{key},{merged.names[column]},{before},{after},{by}")
      }
    }
  }

  lines
}

table credit(by_answer: Bool, by_us: Bool, by_them: Bool) -> Str {
  true  | _     | _     => "answer"
  false | true  | true  => "both"
  false | true  | false => "ours"
  false | false | true  => "theirs"
  false | false | false => "nobody"
}

// Answers most of the questions at random, in the program and in the model.
fn expect_listed_as_modeled(grid: Grid, ours: Draft, theirs: Draft, edit rng: random.Rng) {
  var merged = merged_draft(ours, theirs).0
  var answers = merge.Answers(), answered = Set<(Text, Text)>()
  for question in questions.all(grid) {
    if rng.below(4) == 0 { continue }
    facts = question.facts
    if question.conflict is :cell(_, _) | :name(_) {
      choice = rng.below(4)
      text = [facts.ours, facts.theirs, facts.original, "custom {facts.column}"][choice]
      answers[question.conflict] = if choice == 3 { :custom(text) } else { :text(text) }
      if facts.key == "" {
        merged.names[facts.column] = text
      } else {
        merged.cells[(facts.key, facts.column)] = text
      }
    } else if rng.below(2) == 0 {
      answers[question.conflict] = :keep
    } else {
      answers[question.conflict] = :delete
      merged.keys.retain(key => key != facts.key)
      merged.names.retain((id, _) => id != facts.column)
    }

    answered.add((facts.key, facts.column))
  }

  expect csv.rows(change_list.format(grid, answers), ',').map(line => line.join(","))
    == model_list(merged, ours, theirs, answered)
}

fn shuffled_grid(ours: Draft, theirs: Draft, edit rng: random.Rng) -> Grid {
  original = starting_table()
  grid_of(
    original.written(original.keys, original.names.keys()),
    ours.shuffled(edit rng),
    theirs.shuffled(edit rng),
    Side.all.filter(side => if side == :ours { ours.is_resaved } else { theirs.is_resaved }),
  )
}

fn expect_as_modeled(ours: Draft, theirs: Draft, edit rng: random.Rng) {
  grid = shuffled_grid(ours, theirs, edit rng)
  asked = questions.all(grid)
    .map(each => "{each.facts.problem.cut(' ').0} {each.facts.key} {each.facts.column}")
  expect (merged_text(grid), asked.sorted()) == model(ours, theirs)
  expect_listed_as_modeled(grid, ours, theirs, edit rng)
}

test "the merge agrees with a model that's told the renames" (one: Steps, other: Steps, seed: u64) {
  var rng = random.new(seed)
  expect_as_modeled(edited(one), edited(other), edit rng)
}

test "so does a merge of resaved copies" (one: Steps, other: Steps, side: Side?, seed: u64) {
  var rng = random.new(seed), ours = edited(one), theirs = edited(other)

  // The model finds a row by its first key, so one of the three tables has to keep that.
  original = starting_table()
  if side != :ours {
    theirs.resave(
      edit rng,
      (key, column) => column != "sku" or original.keys.has(key) or ours.keys.has(key),
    )
  }

  if side != :theirs {
    ours.resave(
      edit rng,
      (key, column) => column != "sku"
        or original.keys.has(key)
        or theirs.keys.has(key) and theirs.text(key, column) == key,
    )
  }

  expect_as_modeled(ours, theirs, edit rng)
}

test "reformatting untouched cells changes neither output" (one: Steps, other: Steps, seed: u64) {
  var rng = random.new(seed), ours = edited(one)
  original = starting_table()
  typed = edited(one)
  theirs = edited(other)
  ours.resave(edit rng, (_, _) => false)
  before = shuffled_grid(ours, theirs, edit rng)
  ours.resave(
    edit rng,
    (key, column) => original.keys.has(key)
      and typed.text(key, column) == original.text(key, column),
  )
  after = shuffled_grid(ours, theirs, edit rng)
  expect merged_text(after) == merged_text(before) and questions.all(after) == questions.all(before)
}

// What each side has done to the cell, row or column that a question names. It's worked out from
// the drafts, and not from the question's own account.
fn dispute(facts: questions.Facts, ours: Draft, theirs: Draft) -> List<Text> {
  original = starting_table()
  var parts: List<Text> = [facts.problem, facts.key, facts.column]
  for side, draft in [ours, theirs] {
    if facts.key == "" {
      parts.push("{side} calls it {draft.names.get(facts.column) else "nothing"}")
    }

    if facts.problem == "column renamed by both" { continue }
    for key in draft.keys.filter(key => facts.key == "" or key == facts.key) {
      for column in draft.names.keys().filter(id => facts.column == "" or id == facts.column) {
        text = draft.text(key, column)
        if text != original.text(key, column) { parts.push("{side} {key} {column} is {text}") }
      }
    }
  }

  parts.sorted()
}

// Generated steps seldom collide. These all touch the rows a and b, or the columns name and price.
fn colliding_drafts() -> List<Draft> {
  firsts: List<Step> = [
    :write(:a, :price, :blank),
    :write(:a, :price, :one),
    :write(:a, :price, :padded),
    :drop_row(:a),
    :drop_column(:price),
    :rename(:price, true),
    :rename(:price, false),
  ]

  seconds: List<Step> = [:write(:a, :name, :one), :write(:b, :price, :one), :drop_row(:b)]
  firsts.flat_map(first => [edited([first])] + seconds.map(second => edited([second, first])))
}

test "across colliding merges, two conflicts share an id exactly if they're the same dispute" {
  var rng = random.new(1), dispute_of = Map<Text, List<Text>>(), id_of = Map<List<Text>, Text>()
  drafts = colliding_drafts()
  original = starting_table()
  text = original.written(original.keys, original.names.keys())
  for ours in drafts {
    for theirs in drafts {
      grid = grid_of(text, ours.shuffled(edit rng), theirs.shuffled(edit rng))
      expect merged_text(grid) == model(ours, theirs).0
      for question in questions.all(grid) {
        what = dispute(question.facts, ours, theirs)
        expect dispute_of.get_or_insert(question.id, what) == what
        expect id_of.get_or_insert(what, question.id) == question.id
      }
    }
  }

  expect dispute_of.size > 30
}

test "across colliding merges, the list is the model's, however they're answered" {
  var rng = random.new(1)
  drafts = colliding_drafts()
  for ours in drafts {
    for theirs in drafts {
      expect_listed_as_modeled(shuffled_grid(ours, theirs, edit rng), ours, theirs, edit rng)
    }
  }
}

// Returns a small table with few names and texts, so that its columns are often alike, tied or
// swapped. With `source`, most columns are copied from that table, under any name.
fn confusing_table(edit rng: random.Rng, source: Draft?) -> Draft {
  var draft = Draft { keys: [], names: Map.of_pairs([("sku", "sku")]), cells: Map() }
  for key in ["a", "b", "c", "d", "e"] {
    if rng.below(5) > 0 { draft.keys.push(key) }
  }

  names: List<Text> = ["w", "x", "y", "z"]
  for name in names {
    if rng.below(3) == 0 { continue }
    draft.names[name] = name
    copied = names[rng.below(names.size)]
    for key in draft.keys {
      draft.cells[(key, name)] = if source is some(from) and rng.below(8) > 0 {
        from.text(key, copied)
      } else {
        ["", "1", "2", "3"][rng.below(4)]
      }
    }
  }

  draft
}

fn confusing_tables(edit rng: random.Rng) -> (Text, Draft, Draft) {
  original = confusing_table(edit rng, none)
  ours = confusing_table(edit rng, original)
  theirs = confusing_table(edit rng, original)
  (original.shuffled(edit rng), ours, theirs)
}

test "the order of a copy never shows, however confusing its columns are" (seed: u64) {
  var rng = random.new(seed)
  (original, ours, theirs) = confusing_tables(edit rng)
  first = grid_of(original, ours.shuffled(edit rng), theirs.shuffled(edit rng))
  second = grid_of(original, ours.shuffled(edit rng), theirs.shuffled(edit rng))
  mirrored = grid_of(original, theirs.shuffled(edit rng), ours.shuffled(edit rng))
  expect merged_text(first) == merged_text(second) and merged_text(first) == merged_text(mirrored)
  expect questions.all(first) == questions.all(second)
  expect change_list.format(first, Map()) == change_list.format(second, Map())
}

test "if one side only reorders, the merge is the other side's table" (seed: u64) {
  var rng = random.new(seed)
  original = confusing_table(edit rng, none)
  ours = confusing_table(edit rng, original)
  grid = grid_of(original.shuffled(edit rng), ours.shuffled(edit rng), original.shuffled(edit rng))
  expect conflicts.all(grid).is_empty()

  rows = merge.merged(grid, Map())
  key_at = rows[0].find("sku") else panic("the key column stays")
  keys = rows[1..].map(row => copy row[key_at])
  expect rows[0].sorted() == ours.names.keys().sorted() and keys.sorted() == ours.keys
  expect merged_text(grid) == ours.written(keys, rows[0])
}

test "reformatting never changes how confusing columns are matched" (seed: u64) {
  var rng = random.new(seed)
  (original, ours, theirs) = confusing_tables(edit rng)
  our_text = ours.shuffled(edit rng)
  their_text = theirs.shuffled(edit rng)
  plain = grid_of(original, our_text, their_text)
  resaved = grid_of(with_zeros(original), with_zeros(our_text), their_text, [:theirs])
  expect resaved.columns == plain.columns and conflicts.all(resaved) == conflicts.all(plain)
  expect merged_text(resaved).replace(".0", "") == merged_text(plain)
}

fn with_zeros(text: Str) -> Text {
  text.replace("1", "1.0").replace("2", "2.0").replace("3", "3.0")
}

test "every merge can be finished" (seed: u64) {
  var rng = random.new(seed)
  (original, ours, theirs) = confusing_tables(edit rng)
  grid = grid_of(original, ours.shuffled(edit rng), theirs.shuffled(edit rng))
  var answers = merge.Answers()
  for conflict in conflicts.all(grid) {
    answers[conflict] = match conflict {
      :row(_) | :column(_) => if rng.below(2) == 0 { :keep } else { :delete }
      :cell(_, _) => :text("settled")
      :name(c) => :text("name {c}")
    }
  }

  expect merged_text(grid, answers.into_list()) succeeds
  expect change_list.format(grid, answers) succeeds
}

// Adds a column that has text in few rows, or none. No other column has those texts.
fn Draft.add_remarks(edit self, edit rng: random.Rng) {
  @names["remarks"] = "remarks"
  for key in copy @keys {
    @cells[(key, "remarks")] = if rng.below(4) == 0 {
      ["recalled", "new"][rng.below(2)]
    } else {
      ""
    }
  }
}

test "a column that all three tables have merges the same with no name" (seed: u64) {
  var rng = random.new(seed), original = confusing_table(edit rng, none)
  var ours = confusing_table(edit rng, original), theirs = confusing_table(edit rng, original)
  original.add_remarks(edit rng)
  ours.add_remarks(edit rng)
  theirs.add_remarks(edit rng)

  // With no text in the original, the column would be left out as a stray one.
  original.keys.push_unique("a")
  original.cells[("a", "remarks")] = "recalled"

  texts = (original.shuffled(edit rng), ours.shuffled(edit rng), theirs.shuffled(edit rng))
  named = grid_of(texts.0, texts.1, texts.2)
  unnamed = grid_of(without_name(texts.0), without_name(texts.1), without_name(texts.2))
  expect merged_text(unnamed) == without_name(merged_text(named))
  expect conflicts.all(unnamed) == conflicts.all(named)
  expect differences.all(unnamed, Map()) == differences.all(named, Map())
}

fn without_name(text: Str) -> Text { text.replace("remarks", "") }

test "no column counts as deleted while the copy has its heading, even a blank one" (seed: u64) {
  var rng = random.new(seed)
  (original, ours, theirs) = confusing_tables(edit rng)
  (our_text, their_text) = (ours.shuffled(edit rng), theirs.shuffled(edit rng))
  grid = grid_of(original.replace("w", ""), our_text.replace("w", ""), their_text.replace("w", ""))
  for column in grid.columns {
    name = if column.label == "" { "w" } else { column.label[..] }
    expect not (column.is_deleted_by(:ours) and ours.names.has(name))
    expect not (column.is_deleted_by(:theirs) and theirs.names.has(name))
  }
}

fn ids(original: Draft, ours: Draft, theirs: Draft, edit rng: random.Rng) -> Set<Text> {
  grid = grid_of(original.shuffled(edit rng), ours.shuffled(edit rng), theirs.shuffled(edit rng))
  Set.of(questions.all(grid).map(question => copy question.id))
}

fn Draft.sorted_text(self) -> Text { @written(@keys.sorted(), @names.keys().sorted()) }

// Changes the table in one small way, which may happen to leave it as it was.
fn Draft.disturb(edit self, edit rng: random.Rng) {
  keys: List<Text> = ["a", "b", "c", "d", "e"]
  names: List<Text> = ["w", "x", "y", "z"]
  one = (copy keys[rng.below(5)], copy names[rng.below(4)])
  other = (copy keys[rng.below(5)], copy names[rng.below(4)])
  texts = (@text(one.0, one.1), @text(other.0, other.1))
  match rng.below(6) {
    0 => @keys.push_unique(one.0)
    1 => @keys.retain(key => key != one.0)
    2 => @names[one.1] = one.1.upper_ascii()
    3 => @names.retain((id, _) => id != one.1)
    4 => @cells[one] = "9"
    else => {
      @cells[one] = texts.1
      @cells[other] = texts.0
    }
  }
}

test "two originals share every id if they differ only in order, and otherwise none" (seed: u64) {
  var rng = random.new(seed)
  original = confusing_table(edit rng, none)
  ours = confusing_table(edit rng, original)
  theirs = confusing_table(edit rng, original)
  first = ids(original, ours, theirs, edit rng)
  expect ids(original, ours, theirs, edit rng) == first

  var other = copy original
  other.disturb(edit rng)
  if other.sorted_text() != original.sorted_text() {
    expect not ids(other, ours, theirs, edit rng).has_any(first)
  }
}
