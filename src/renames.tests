import random
import ./samples { copy_of, sheet_of, table_of }
import ./sheet

// The original's names for the copy's columns.
fn names(original: Str, edited: Str) -> Text {
  original_names(table_of(original), table_of(edited), []).join(",")
}

// A table with one column beside its key, which has a row for each letter. A dot is an empty cell.
fn column(name: Str, letters: Str) -> Text {
  var text = "sku,{name}"
  for at, letter in letters.char_list() { text.add("/{at},{letter}".replace(".", "")) }
  text
}

fn is_renamed(old_cells: Str, new_cells: Str) -> Bool {
  names(column("old", old_cells), column("new", new_cells)) == "sku,old"
}

test is_renamed {
  "a", "a"                   => false
  "ab", "ab"                 => true
  "a", "b"                   => false
  "abcd", "abcd"             => true
  "abcd", "abXY"             => true
  "abcde", "abXYZ"           => false
  "abcd", "bcda"             => false
  "yyyy", "yyyy"             => false
  "yyynn", "yyyyn"           => true
  "ynnnnnnnnn", "nnnnnnnnny" => false
  "ynynynyn", "yynnyynn"     => false
  "ab........", "abc......." => true
  "ab........", "........cd" => false
  "....", "...."             => false
  "", ""                     => false
}

const products = "sku,name,price/a,Pen,1/b,Ink,2/c,Pad,3"

test "a rename is found among sorted, edited, added and deleted rows" {
  expect names(products, "cost,sku,title/9,d,Cap/3,c,Pads/1,a,Pen") == "price,sku,name"
}

test "a column that keeps its name is the same column, even if it's rewritten" {
  expect names(products, "sku,name,price/a,Pen,7/b,Ink,8/c,Pad,9") == "sku,name,price"
  expect names(products, "sku,backup,price/a,1,1/b,2,2/c,3,9") == "sku,backup,price"
  expect names(products, "sku,backup,price/a,1,7/b,2,8/c,3,9") == "sku,backup,price"
  expect names(products, "sku,name/a,1/b,2/c,3") == "sku,name"
}

test "swapped and passed-on names follow the contents" {
  expect names(products, products.replace("name,price", "price,name")) == "sku,name,price"
  expect names(products, products.replace("name,price", "title,name")) == "sku,name,price"
}

test "swapping some cells isn't swapping the headings" {
  expect names("sku,x,y/a,1,2", "sku,x,y/a,2,1") == "sku,x,y"
  expect names("sku,x,y/a,y,n/b,n,y/c,y,n", "sku,x,y/a,n,y/b,y,n/c,n,y") == "sku,x,y"
  expect names("{products}/d,Cap,4", "sku,name,price/a,1,Pen/b,2,Ink/c,3,Pad/d,Cap,4")
    == "sku,name,price"

  // Rows in which the two columns agree have no text that moved.
  agreeing = "sku,x,y/a,1,1/b,2,2/c,3,3/d,4,4"
  expect names("{agreeing}/e,5,6", "{agreeing}/e,6,5") == "sku,x,y"
}

test "editing a column doesn't hide the rename of its twin" {
  twins = "sku,net,gross/a,1,1/b,2,2/c,3,3/d,4,4"
  expect names(twins, "sku,net,G/a,1,1/b,2,2/c,3,3/d,9,4") == "sku,net,gross"
}

test "a chain of names that ends in a new column isn't followed" {
  expect names(products, "sku,title,name,price/a,Pen,1,x/b,Ink,2,y/c,Pad,3,z")
    == "sku,title,name,price"
}

test "similar columns each get their best match, and a tie gets none" {
  prices = "sku,net,gross/a,1,1/b,2,2/c,3,4"
  expect names(prices, "sku,G,N/a,1,1/b,2,2/c,4,3") == "sku,gross,net"
  expect names(prices, "sku,X/a,1/b,2/c,9") == "sku,X"
  expect names(products, "sku,X,Y/a,1,1/b,2,2/c,3,3") == "sku,X,Y"
}

// Returns four columns of twelve rows, which may agree with each other anywhere from seldom to
// always.
fn related_columns(edit rng: random.Rng) -> List<List<Text>> {
  var columns = List<List<Text>>()
  for c in 0..4 {
    odds = rng.below(8)
    var cells = List<Text>()
    for r in 0..12 {
      cells.push(if rng.below(12) < odds { "{r}.{c}" } else { "{r}" })
    }

    columns.push(cells)
  }

  columns
}

fn with_headings(headings: [Text], columns: [List<Text>]) -> Table {
  var text = "sku,{headings.join(",")}"
  for r in 0..columns[0].size {
    text.add("/k{r},{columns.map(cells => copy cells[r]).join(",")}")
  }

  table_of(text)
}

fn are_well_apart(one: [Text], other: [Text]) -> Bool {
  one.count(cell => not other.has(cell)) >= 3
}

test "however the headings are changed, no column is taken for another's rename" (seed: u64) {
  var rng = random.new(seed)
  columns = related_columns(edit rng)
  old_names: List<Text> = ["w", "x", "y", "z"]
  var pool = old_names + ["p", "q"]
  rng.shuffle(edit pool)
  new_names = pool[..4]
  found =
    original_names(with_headings(old_names, columns), with_headings(new_names, columns), [])[1..]

  // A column that's in doubt may go by its heading. Otherwise it's matched with its own contents.
  for c, name in found {
    expect name == new_names[c]
      or old_names.find(name) is some(source) and columns[source] == columns[c]
  }

  // There's no doubt if any two columns differ in three rows.
  if columns.all(one => columns.count(other => are_well_apart(one, other)) == columns.size - 1) {
    expect found == old_names
  }
}

test "a column can be ruled out as renamed" {
  edited = table_of(products.replace("name,price", "title,cost"))
  expect original_names(table_of(products), edited, ["price"]) == ["sku", "name", "cost"]
}

fn keys(edited: Str) -> List<Size> {
  key_candidates(table_of(products), sheet.parse(edited.replace("/", "\n")))
}

test "the key column is found by its name, or else by its keys" {
  expect keys("code,sku/a,x/b,y") == [1]
  expect keys("title,code/Pad,c/Cap,d/Pen,a") == [1]
  expect keys("code,again/a,a/b,b") == [0, 1]
  expect keys("code/a/x/y") == []
  expect keys("name/a/b/c") == []
}

fn resaved_names(original: Str, resaved: Str) -> Text {
  first = table_of(original)
  original_names(first, copy_of(first, resaved, true), []).join(",")
}

test "a reformatted column is recognized in a resaved copy, and in no other" {
  original = "sku,price/a,1.20/b,4.00/c,2.50"
  reformatted = "sku,cost/a,1.2/b,4/c,2.5"
  expect resaved_names(original, reformatted) == "sku,price"
  expect names(original, reformatted) == "sku,cost"
  expect resaved_names(reformatted, original) == "sku,price"
}

test "a column is recognized even if rounding has made its cells alike" {
  expect resaved_names(
    "sku,ean/a,4006381333931/b,4006381333948/c,4006381333955",
    "sku,barcode/a,4.00638E+12/b,4.00638E+12/c,4.00638E+12",
  ) == "sku,ean"
}

test "reformatting doesn't change what chance explains" {
  var patterns = List<Text>()
  for n in 0..32 { patterns.push(n.to_radix(2, 5)) }
  old_cells = each("00000", "00001", "00011")
  for new_cells in patterns {
    original = column("old", old_cells).replace(",0", ",true").replace(",1", ",false")
    resaved = column("new", new_cells).replace(",0", ",TRUE").replace(",1", ",FALSE")
    expect (resaved_names(original, resaved) == "sku,old") == is_renamed(old_cells, new_cells)
  }
}

test "swapped headings are followed through reformatting" {
  agreeing = each("", "/d,4.0,4.0/e,5.0,5.0/f,6.0,6.0/g,7.0,7.0/h,8.0,8.0")
  rows = "/a,1.0,1.50/b,2.0,2.50/c,3.0,3.50{agreeing}"
  resaved = "sku,y,x" + rows.replace(".0", "").replace("50", "5")
  expect resaved_names("sku,x,y{rows}", resaved) == "sku,x,y"
}

test "a reformatted text that stayed under its heading shows that none were swapped" {
  expect resaved_names("sku,x,y/a,1,p/b,2,q/c,3,r/d,04,s", "sku,x,y/a,p,1/b,q,2/c,r,3/d,4,t")
    == "sku,x,y"
}

test "a renamed key column is found by its reformatted keys" {
  original = table_of("sku/01/02/03")
  expect key_candidates(original, sheet_of("count,code/1,3/1,2/1,1", true)) == [1]
  expect key_candidates(original, sheet_of("count,code/1,3/1,2/1,1", false)) == []

  // It's found even if its keys are in doubt, so that the refusal can name them.
  expect key_candidates(table_of("sku/07/007"), sheet_of("code/7/7", true)) == [0]
}
