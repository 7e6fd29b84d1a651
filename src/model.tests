// Compares generated merges with a separate model: the merged rows, the questions and their ids,
// and the list of changes.
import csv
import random
import ./change_list
import ./drafts { Draft, Step, Steps, edited, shuffled_grid, starting_table }
import ./grid { Grid, Side }
import ./merge
import ./questions
import ./samples { grid_of, merged_text }

const key_order: List<Text> = ["s", "02", "r", "01", "q", "p", "03", "04"]
const column_order: List<Text> = ["price", "sku", "name", "note", "unit"]

// Deleting one column and adding another gives the same file as renaming and rewriting the first.
fn Draft.has_replaced_a_column(self) -> Bool {
  original = starting_table()
  original.names.any((id, _) => not @names.has(id))
    and @names.any((id, _) => not original.names.has(id))
}

fn Draft.is_edit(self, key: Str, column: Str) -> Bool {
  text = @text(key, column)
  before = starting_table().text(key, column)
  @keys.has(key) and @names.has(column) and text != before and not @has_reformatted(text, before)
}

fn model(ours: Draft, theirs: Draft) -> (Text, List<Text>) {
  (merged, asked) = merged_draft(ours, theirs)
  keys = key_order.filter(key => merged.keys.has(key))
  (merged.written(keys, column_order.filter(id => merged.names.has(id))), asked.sorted())
}

// Lists each side's edits, and applies them to the original one at a time.
fn merged_draft(ours: Draft, theirs: Draft) -> (Draft, List<Text>) {
  original = starting_table()
  var merged = copy original, asked = List<Text>()
  var edits = Map<(Text, Text), List<Text>>(), headings = Map<Text, List<Text>>()
  for draft in [ours, theirs] {
    for key in draft.keys { merged.keys.push_unique(key) }
    for column, heading in draft.names {
      merged.names[column] = column
      if heading != column { headings.get_or_insert(column, []).push_unique(heading) }
      for key in draft.keys {
        if draft.is_edit(key, column) {
          edits.get_or_insert((key, column), []).push_unique(draft.text(key, column))
        }
      }
    }
  }

  for (key, column), texts in edits {
    if texts is [text] {
      merged.cells[(key, column)] = text
    } else if theirs.has_reformatted(texts[1], texts[0]) {
      merged.cells[(key, column)] = texts[0]
    } else if ours.has_reformatted(texts[0], texts[1]) {
      merged.cells[(key, column)] = texts[1]
    } else {
      asked.push("cell {key} {column}")
    }
  }

  for column, names in headings {
    if names is [name] { merged.names[column] = name } else { asked.push("column  {column}") }
  }

  for key in original.keys {
    if ours.keys.has(key) and theirs.keys.has(key) { continue }
    may_be_rewritten = ours.keys.has(key) and ours.has_replaced_a_column()
      or theirs.keys.has(key) and theirs.has_replaced_a_column()
    if may_be_rewritten or edits.any((cell, _) => cell.0 == key) {
      asked.push("row {key} ")
    } else {
      merged.keys.retain(other => other != key)
    }
  }

  for column, _ in original.names {
    if ours.names.has(column) and theirs.names.has(column) { continue }
    if headings.has(column) or edits.any((cell, _) => cell.1 == column) {
      asked.push("column  {column}")
    } else {
      merged.names.retain((id, _) => id != column)
    }
  }

  (merged, asked)
}

// Compares the merged table with the original. `answered` has the key and the column of each cell
// that an answer chose, and the key alone of each row that one deleted.
fn model_list(
  merged: Draft,
  ours: Draft,
  theirs: Draft,
  answered: Set<(Text, Text)>,
) -> List<Text> {
  original = starting_table()
  var lines: List<Text> = ["change,key,column,original,merged,by"]
  for key in key_order {
    if merged.keys.has(key) and not original.keys.has(key) {
      lines.push("added,{key},,,,{credit(false, ours.keys.has(key), theirs.keys.has(key))}")
    } else if original.keys.has(key) and not merged.keys.has(key) {
      by = credit(answered.has((key, "")), not ours.keys.has(key), not theirs.keys.has(key))
      lines.push("deleted,{key},,,,{by}")
    } else if original.keys.has(key) {
      for column in column_order.filter(id => merged.names.has(id)) {
        (before, after) = (original.text(key, column), merged.text(key, column))
        if before == after { continue }
        by = credit(
          answered.has((key, column)),
          ours.is_edit(key, column),
          theirs.is_edit(key, column),
        )
        lines.push("changed,{key},{merged.names[column]},{before},{after},{by}")
      }
    }
  }

  lines
}

table credit(by_answer: Bool, by_us: Bool, by_them: Bool) -> Str {
  true  | _     | _     => "answer"
  false | true  | true  => "both"
  false | true  | false => "ours"
  false | false | true  => "theirs"
  false | false | false => "nobody"
}

// What each side has done to the cell, row or column that a question names. It's worked out from
// the drafts, and not from the question's own account.
fn dispute(facts: questions.Facts, ours: Draft, theirs: Draft) -> List<Text> {
  original = starting_table()
  var parts: List<Text> = [facts.problem, facts.key, facts.column]
  for side, draft in [ours, theirs] {
    if facts.key == "" {
      parts.push("{side} calls it {draft.names.get(facts.column) else "nothing"}")
    }

    if facts.problem == "column renamed by both" { continue }
    for key in draft.keys.filter(key => facts.key == "" or key == facts.key) {
      for column in draft.names.keys().filter(id => facts.column == "" or id == facts.column) {
        text = draft.text(key, column)
        if text != original.text(key, column) { parts.push("{side} {key} {column} is {text}") }
      }
    }
  }

  parts.sorted()
}

fn expect_as_modeled(ours: Draft, theirs: Draft, edit rng: random.Rng) {
  grid = shuffled_grid(ours, theirs, edit rng)
  asked = questions.all(grid)
    .map(each => "{each.facts.problem.cut(' ').0} {each.facts.key} {each.facts.column}")
  expect (merged_text(grid), asked.sorted()) == model(ours, theirs)
  expect_listed_as_modeled(grid, ours, theirs, edit rng)
}

// Answers most of the questions at random, in the program and in the model.
fn expect_listed_as_modeled(grid: Grid, ours: Draft, theirs: Draft, edit rng: random.Rng) {
  var merged = merged_draft(ours, theirs).0
  var answers = merge.Answers(), answered = Set<(Text, Text)>()
  for question in questions.all(grid) {
    if rng.below(4) == 0 { continue }
    facts = question.facts
    if question.conflict is :cell(_, _) | :name(_) {
      choice = rng.below(4)
      text = [facts.ours, facts.theirs, facts.original, "custom {facts.column}"][choice]
      answers[question.conflict] = if choice == 3 { :custom(text) } else { :text(text) }
      if facts.key == "" {
        merged.names[facts.column] = text
      } else {
        merged.cells[(facts.key, facts.column)] = text
      }
    } else if rng.below(2) == 0 {
      answers[question.conflict] = :keep
    } else {
      answers[question.conflict] = :delete
      merged.keys.retain(key => key != facts.key)
      merged.names.retain((id, _) => id != facts.column)
    }

    answered.add((facts.key, facts.column))
  }

  expect csv.rows(change_list.format(grid, answers), ',').map(line => line.join(","))
    == model_list(merged, ours, theirs, answered)
}

// Generated steps seldom collide. These all touch the rows a and b, or the columns name and price.
fn colliding_drafts() -> List<Draft> {
  firsts: List<Step> = [
    :write(:a, :price, :blank),
    :write(:a, :price, :one),
    :write(:a, :price, :padded),
    :drop_row(:a),
    :drop_column(:price),
    :rename(:price, true),
    :rename(:price, false),
  ]

  seconds: List<Step> = [:write(:a, :name, :one), :write(:b, :price, :one), :drop_row(:b)]
  firsts.flat_map(first => [edited([first])] + seconds.map(second => edited([second, first])))
}

test "the merge agrees with a model that's told the renames" (one: Steps, other: Steps, seed: u64) {
  var rng = random.new(seed)
  expect_as_modeled(edited(one), edited(other), edit rng)
}

test "so does a merge of resaved copies" (one: Steps, other: Steps, side: Side?, seed: u64) {
  var rng = random.new(seed), ours = edited(one), theirs = edited(other)

  // The model finds a row by its first key, so one of the three tables has to keep that.
  original = starting_table()
  if side != :ours {
    theirs.resave(
      edit rng,
      (key, column) => column != "sku" or original.keys.has(key) or ours.keys.has(key),
    )
  }

  if side != :theirs {
    ours.resave(
      edit rng,
      (key, column) => column != "sku"
        or original.keys.has(key)
        or theirs.keys.has(key) and theirs.text(key, column) == key,
    )
  }

  expect_as_modeled(ours, theirs, edit rng)
}

test "across colliding merges, the list is the model's, however they're answered" {
  var rng = random.new(1)
  drafts = colliding_drafts()
  for ours in drafts {
    for theirs in drafts {
      expect_listed_as_modeled(shuffled_grid(ours, theirs, edit rng), ours, theirs, edit rng)
    }
  }
}

test "across colliding merges, two conflicts share an id exactly if they're the same dispute" {
  var rng = random.new(1), dispute_of = Map<Text, List<Text>>(), id_of = Map<List<Text>, Text>()
  drafts = colliding_drafts()
  original = starting_table()
  text = original.written(original.keys, original.names.keys())
  for ours in drafts {
    for theirs in drafts {
      grid = grid_of(text, ours.shuffled(edit rng), theirs.shuffled(edit rng))
      expect merged_text(grid) == model(ours, theirs).0
      for question in questions.all(grid) {
        what = dispute(question.facts, ours, theirs)
        expect dispute_of.get_or_insert(question.id, what) == what
        expect id_of.get_or_insert(what, question.id) == question.id
      }
    }
  }

  expect dispute_of.size > 30
}
