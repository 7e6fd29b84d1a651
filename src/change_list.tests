import ./keyed
import ./samples { grid_of }
import ./sheet { Style }

const products = "sku,name,price/a,Pen,1/b,Ink,2/c,Pad,3"

// The lines below the header, however they're quoted.
fn lines_of(grid: Grid, answers: Answers = Map()) -> List<Text> {
  csv.rows(format(grid, answers), ',')[1..].map(line => line.join("|"))
}

test "with no differences, there's only the header" {
  expect format(grid_of(products, products, products), Map())
    == "change,key,column,original,merged,by\n"
}

test "a row's line has just its key, and a cell's has both of its texts" {
  ours = "sku,name,price,note/d,Cap,4,x/c,,3,/a,Pen,1,y"
  expect lines_of(grid_of(products, ours, products)) == [
    "changed|a|note||y|ours",
    "deleted|b||||ours",
    "changed|c|name|Pad||ours",
    "added|d||||ours",
  ]
}

test "a cell goes by the merged table's heading, even a disputed one" {
  ours = products.replace("price", "cost").replace("2", "9")
  expect lines_of(grid_of(products, ours, products)) == ["changed|b|cost|2|9|ours"]

  disputed = grid_of(products, ours, products.replace("price", "eur"))
  var answers = Answers()
  expect lines_of(disputed, answers) == ["changed|b|price|2|9|ours"]
  answers[:name(2)] = :text("net")
  expect lines_of(disputed, answers) == ["changed|b|net|2|9|ours"]
}

test "a key, a heading and both texts are guarded against running as formulas" {
  original = "sku,@n,m/=a,+x,1"
  expect lines_of(grid_of(original, "sku,@n,m/=a,-y,-1.5", original))
    == ["changed|'=a|'@n|'+x|'-y|ours", "changed|'=a|m|1|-1.5|ours"]
}

fn one_cell_table(style: Style, text: Str) -> keyed.Table {
  keyed.by_name(sheet.parse(style.format([["sku", "name"], ["a", text]])), "sku")
}

test "the list has the original's style, and any text reads back" (text: Text, crlf: Bool) {
  style = Style {
    separator: each(sheet.Separator.all).byte,
    line_ending: if crlf { :crlf } else { :lf },
    has_byte_order_mark: each(true, false),
  }

  edited = "{text}\r\n\n{text}"
  grid = Grid(
    one_cell_table(style, text),
    one_cell_table(Style {}, edited),
    one_cell_table(Style {}, text),
  )

  written = format(grid, Map())
  listed = sheet.parse(written)
  expect listed.style == style and written.ends_with("\r\n") == crlf
  expect listed.rows.map(line => line.map(cell => csv.unescape_formula(cell)))
    == [["changed", "a", "name", text, edited, "ours"]]
}
