test "cells keep their exact text" {
  sheet = parse("sku,note\n007,\" a, \"\"b\"\"\r\nc \"\n8, 1.50 \n")
  expect sheet.names == ["sku", "note"]
  expect sheet.rows == [["007", " a, \"b\"\r\nc "], ["8", " 1.50 "]]
  expect sheet.lines == [2, 4]
}

test "the header decides the style" {
  expect parse("a,b\n1;2;3,4\n").style == Style {}
  expect parse("a\n1;2\n").style == Style {}
  expect parse("a,b;c\n").style == Style {}
  expect parse("\"a,x\"\t\"b\"\n").style == Style { separator: '\t' }
  expect parse("\u{feff}\"a\nx\";b\r\n1,5;2\r\n").style
    == Style { separator: ';', line_ending: :crlf, has_byte_order_mark: true }
}

test "empty rows, and empty columns with no name, are left out" {
  sheet = parse(",,,,\nsku,,note,,\n\n1,x,,,\n,,,,\n")
  expect sheet.names == ["sku", "", "note"]
  expect sheet.rows == [["1", "x", ""]]
  expect sheet.has_blank_column and not parse("sku,,note\n1,x,\n").has_blank_column
}

fn refusal(bytes: [u8]) -> Text {
  _ = parse(bytes) catch problem { return problem.message() }
  "accepted"
}

test "a file that could be misread is refused" {
  expect refusal("") == "it has no header row"
  expect refusal(['a', 0xe9]) == "it isn't UTF-8 text. Save it as \"CSV UTF-8\""
  expect refusal("a,b,a\n") == "two columns are named \"a\""
  expect refusal("a,b\n1,2\n3\n") == "line 3: the row has 1 cell, but the header has 2"
  expect refusal("a,b\n1,2,3\n") == "line 2: the row has 3 cells, but the header has 2"
  expect refusal("a,b\n1,\"2\n") == "line 2: a quote isn't closed"
}

test "what's written reads back the same" (cells: List<Text>, crlf: Bool, has_mark: Bool) {
  style = Style {
    separator: each(Separator.all).byte,
    line_ending: if crlf { :crlf } else { :lf },
    has_byte_order_mark: has_mark,
  }

  header: List<List<Text>> = [["key", "text"]]
  rows: List<List<Text>> = cells.map(cell => ["k", cell])
  sheet = parse(style.format(header + rows))
  expect sheet.rows == rows and sheet.style == style
}

// The proof of `parse` says what's read from a file, but not that any file is accepted.
test "any table is accepted, however its cells are quoted" (cells: List<(Text, Bool)>) {
  var text = "key,text"
  for (cell, is_quoted) in cells {
    must_quote = cell.bytes.any(byte => byte is ',' | '"' | '\r' | '\n')
    quoted = "\"" + cell.replace("\"", "\"\"") + "\""
    text.add("\r\nk," + if is_quoted or must_quote { quoted } else { cell })
  }

  expect parse(text).rows.map(row => copy row[1]) == cells.map(pair => copy pair.0)
}
