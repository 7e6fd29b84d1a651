import ./questions
import ./samples { grid_of }

// This has a conflict over a name, one over a cell and one over a row, in that order.
fn disputed() -> Grid {
  grid_of("sku,price/a,1/b,2/c,3/d,4", "sku,x/a,=5/c,3/d,4", "sku,y/a,007/b,9/c,3/d,4")
}

// Fills in one line of the file, and reads the file back.
fn fill(at: Size, choice: Str, custom: Str = "") -> List<Answer> {
  grid = disputed()
  asked = questions.all(grid)
  typed = Map.of_pairs([(copy asked[at].id, Reply { line: 0, choice, custom })])
  answers(grid, asked, parse(format(asked, typed, Style {}))).values()
}

test "a new file has no answers, and guards the tables' formulas" {
  grid = disputed()
  asked = questions.all(grid)
  text = format(asked, Map(), Style {})
  expect csv.rows(text, ',')[2][1..] == [
    "cell changed by both",
    "a",
    "price",
    "1",
    "'=5",
    "007",
    "ours/theirs/original/custom",
    "",
    "",
  ]
  expect lists_exactly(parse(text), asked) and not lists_exactly(parse(text), asked[1..])
  expect answers(grid, asked, parse(text)).is_empty()
}

test "each choice gives its exact text" {
  expect fill(0, "theirs") == [:text("y")]
  expect fill(1, "ours") == [:text("=5")]
  expect fill(1, " Theirs ") == [:text("007")]
  expect fill(1, "original") == [:text("1")]
  expect fill(1, "custom") == [:custom("")]
  expect fill(1, "custom", "'90s") == [:custom("'90s")]
}

test "any custom text survives the file's being written again" (custom: Text) {
  expect fill(1, "custom", custom) == [:custom(custom)]
}

test "a deletion is answered by what to do, or by whose side to take" {
  expect fill(2, each("keep", "theirs")) == [:keep]
  expect fill(2, each("delete", "ours")) == [:delete]
}

test "an unclear answer is refused" {
  expect fill(1, "keep") fails Problem {
    message: `line 3: the choice is "keep", but it has to be one of ours/theirs/original/custom`,
  }

  expect fill(2, "original") fails Problem {
    message: `line 4: the choice is "original", but it has to be one of keep/delete`,
  }

  expect fill(1, each("", "ours"), "6") fails Problem {
    message: `line 3: there's a custom text, but the choice isn't "custom"`,
  }

  expect fill(0, "custom", " ") fails Problem { message: "line 2: a column's name can't be blank" }
}

test "a line for another conflict is refused only if it has an answer" {
  grid = disputed()
  asked = questions.all(grid)
  expect answers(grid, asked, parse("custom;choice;id\n;;id-0\n")).is_empty()
  expect answers(grid, asked, parse("custom;choice;id\n;ours;id-0\n")) fails Problem { .. }
}

test "two answers to one conflict are refused" {
  expect parse("id,choice,custom\nid-0,ours,\nid-0,theirs,\n") fails Problem { .. }
}

test "a conflict file is recognized, whatever an editor has done to it" {
  asked = questions.all(disputed())
  style = Style {
    separator: each(sheet.Separator.all).byte,
    has_byte_order_mark: each(true, false),
  }

  text = format(asked, Map(), style)
  expect may_hold_answers(text)
  expect may_hold_answers("My answers\n\n{text}a short row\n\"an open quote")
  expect may_hold_answers(concat([text, [0xe9]]))
  expect may_hold_answers("\"custom\";\"choice\";\"id\"\r\n;ours;\"{asked[0].id}\"\r\n")
}

test may_hold_answers {
  ""                                  => false
  "id,choice,custom\n"                => false
  "id,choice,custom\nid-7,ours,\nid-" => false
  "id,choice,custom\nid-7,,\nid-0123456789abcdef,ours," => true
  "id,name\nid-0123456789abcdef,choice\nid-1,custom\n" => false
}

// A failure here would be a panic in `format`, which checks its own work.
test "no text in a table or a reply disturbs the lines around it" (
  texts: List<(Text, Text, Text)>,
  crlf: Bool,
) {
  style = Style {
    separator: each(sheet.Separator.all).byte,
    line_ending: if crlf { :crlf } else { :lf },
    has_byte_order_mark: crlf,
  }

  var asked = List<Question>(), replies = Replies()
  for at, (cell, choice, custom) in texts {
    facts = questions.Facts { problem: "a", key: cell, column: cell, ours: "={cell}", theirs: cell }
    asked.push(Question { conflict: :row(at), id: "id-{at}", facts })
    replies["id-{at}"] = Reply { line: 0, choice, custom }
  }

  expect parse(format(asked, replies, style))
      .map((_, reply) => (copy reply.choice, copy reply.custom))
    == texts.map(typed => (copy typed.1, copy typed.2))
}
