import ./grid { Grid }
import ./questions { Question }
import ./samples { grid_of, sheet_of }

const products = "sku,name,price/a,Pen,1/b,Ink,2"

fn only_question(ours: Str, theirs: Str) -> Question {
  [only] = questions.all(grid_of(products, ours, theirs)) else panic("there's one conflict")
  only
}

fn only_id(original: Str, key: Str = "sku") -> Text {
  first = keyed.by_name(sheet_of(original), key)
  ours = keyed.by_name(sheet_of("sku,code,n/a,a,1"), key)
  theirs = keyed.by_name(sheet_of("sku,code,n/a,a,2"), key)
  [only] = questions.all(Grid(first, ours, theirs)) else panic("there's one conflict")
  only.id
}

test "an id lasts as long as the same texts are in dispute" {
  biro = products.replace("Pen", "Biro")
  quill = products.replace("Pen", "Quill")
  id = only_question(biro, quill).id
  expect only_question("price,name,sku/9,Ink,b/1,Biro,a", quill).id == id
  expect only_question(quill, biro).id != id
  expect only_question(biro, products.replace("Pen", "Quill ")).id != id
}

test "an id depends on the original's cells and key column, and not on how it's written" {
  id = only_id("sku,code,n/a,a,0/b,b,12")
  expect only_id("\u{feff}n;\"sku\";code;\r/12;b;b;\r/;;;\r/0;a;\"a\";\r/") == id
  expect only_id("sku,code,n/a,a,0/b,b1,2") != id
  expect only_id("sku,code,n/a,a,0/b,b,12", key: "code") != id
}

test "an id covers the edits that are too many to show" {
  var longer = copy products
  for n in 10..21 { longer.add("/k{n},Cap,{n}") }
  one = only_question("sku,name/a,Pen/b,Ink", longer)
  other = only_question("sku,name/a,Pen/b,Ink", longer + "0")
  expect one.facts.theirs.ends_with("k19: (empty) -> 19; and 1 more")
  expect one.facts == other.facts and one.id != other.id
}

test is_id {
  "id-0123456789abcdef"  => true
  "id-0123456789abcde"   => false
  "id-0123456789abcdef " => false
  "id-0123456789abcdeg"  => false
  "0123456789abcdef"     => false
  ""                     => false
}
