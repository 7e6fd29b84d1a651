// Generates edited copies of a table, for model.tests and properties.tests.
import random
import ./grid { Grid, Side }
import ./samples { grid_of }

// A table whose columns keep their identity, so that the model knows what the program must infer.
pub data Draft {
  keys: List<Text>,
  names: Map<Text, Text>,  // Each column's identity, with its heading.
  cells: Map<(Text, Text), Text>,
  is_resaved: Bool = false,
}

pub fn Draft.text(self, key: Str, column: Str) -> Text {
  @cells.get((key, column)) else if column == "sku" { key } else { "" }
}

// What a spreadsheet makes of each text that these tests use, if it changes it.
table saved_form(text: Str) -> Str? {
  "01" or "1.0"   => "1"
  "02"            => "2"
  "03"            => "3"
  "04"            => "4"
  "2.50"          => "2.5"
  "3.50"          => "3.5"
  "4.50"          => "4.5"
  "5.50"          => "5.5"
  "true"          => "TRUE"
  "5000000000001" => "5E+12"
  else            => none
}

pub fn Draft.has_reformatted(self, text: Str, source: Str) -> Bool {
  @is_resaved and saved_form(source) == text
}

// Reformats most of the cells for which `may_change` is true of the key and the column.
pub fn Draft.resave(edit self, edit rng: random.Rng, may_change: fn(Str, Str) -> Bool) {
  @is_resaved = true
  for key in copy @keys {
    for column in @names.keys() {
      saved = Text(saved_form(@text(key, column)) else continue)
      if may_change(key, column) and rng.below(4) > 0 { @cells[(key, column)] = saved }
    }
  }
}

// Writes the table with its rows and columns in a random order.
pub fn Draft.shuffled(self, edit rng: random.Rng) -> Text {
  var keys = copy @keys, columns = @names.keys()
  rng.shuffle(edit keys)
  rng.shuffle(edit columns)
  @written(keys, columns)
}

pub fn Draft.written(self, keys: [Text], columns: [Text]) -> Text {
  header = columns.map(column => copy @names[column]).join(",")
  ([header] + keys.map(key => columns.map(column => @text(key, column)).join(","))).join("/")
}

// The rows p to s are never edited, so a renamed column can always be recognized.
pub fn starting_table() -> Draft {
  keys: List<Text> = ["s", "02", "r", "01", "q", "p"]
  names = ["s name", "true", "r name", "a name", "q name", "p name"]
  prices = ["3.50", "5000000000001", "4.50", "2.50", "5.50", "6"]
  var cells = Map<(Text, Text), Text>()
  for at, key in keys {
    cells[(key, "name")] = names[at]
    cells[(key, "price")] = prices[at]
  }

  Draft { keys, names: Map.of_pairs([("price", "price"), ("sku", "sku"), ("name", "name")]), cells }
}

// The original has the rows a and b, and the columns name and price. The others can be added.
pub table Row | key: Str {
  a           | "01"
  b           | "02"
  c           | "03"
  d           | "04"
}

pub type Column = name | price | note | unit

pub table Value | text: Str {
  blank         | ""
  one           | "1"
  padded        | " 1"
  decimal       | "1.0"
  short         | "2.5"
  long          | "5000000000001"
}

pub type Step =
  | write(Row, Column, Value)
  | drop_row(Row)
  | drop_column(Column)
  | rename(Column, Bool)

pub type Steps = List<Step> where it.size <= 8

pub fn edited(steps: [Step]) -> Draft {
  var draft = starting_table()
  for step in steps {
    match step {
      :write(row, column, value) => {
        draft.keys.push_unique(row.key)
        if not draft.names.has(column.name) { draft.names[column.name] = column.name }
        draft.cells[(row.key, column.name)] = value.text
      }
      :drop_row(row) => draft.keys.retain(key => key != row.key)
      :drop_column(column) => draft.names.retain((id, _) => id != column.name)
      :rename(column, which) => if column is :name | :price and draft.names.has(column.name) {
        draft.names[column.name] = "{column.name} {which}"
      }
    }
  }

  draft
}

pub fn shuffled_grid(ours: Draft, theirs: Draft, edit rng: random.Rng) -> Grid {
  original = starting_table()
  grid_of(
    original.written(original.keys, original.names.keys()),
    ours.shuffled(edit rng),
    theirs.shuffled(edit rng),
    Side.all.filter(side => if side == :ours { ours.is_resaved } else { theirs.is_resaved }),
  )
}
