// Most of these check the conflicts along with the merged table.
import ./samples { grid_of, merged_text }

// The merged table and its conflicts, which have to be the same whichever copy is called ours.
// With `is_resaved`, the `other` copy went through a spreadsheet.
fn outcome(
  original: Str,
  one: Str,
  other: Str,
  is_resaved: Bool = false,
) -> (Text, List<Conflict>) {
  grid = grid_of(original, one, other, if is_resaved { [:theirs] } else { [] })
  mirrored = grid_of(original, other, one, if is_resaved { [:ours] } else { [] })
  expect merged_text(grid) == merged_text(mirrored)
    and conflicts.all(grid) == conflicts.all(mirrored)
  (merged_text(grid), conflicts.all(grid))
}

const products = "sku,name,price/a,Pen,1/b,Ink,2"

test "reordering isn't an edit" {
  expect outcome(products, "price,sku,name/2,b,Ink/1,a,Pen", products) == (products, [])
  expect outcome(products, "price,sku,name/2,b,Ink/1,a,Pen", "sku,name/a,Pen")
    == ("sku,name/a,Pen", [])
}

test "edits to different cells of a row combine, with their exact text" {
  expect outcome(products, "sku,name,price/a, pen ,1/b,,2", "sku,name,price/b,Ink,2/a,Pen,1.0")
    == ("sku,name,price/a, pen ,1.0/b,,2", [])
}

test "two edits to one cell collide unless they're the same" {
  expect outcome(products, "sku,name,price/a,Pen,5/b,Ink,6", "sku,name,price/a,Pen,5/b,Ink,")
    == ("sku,name,price/a,Pen,5/b,Ink,2", [:cell(1, 2)])
}

test "a row that both added is merged cell by cell" {
  expect outcome(products, "{products}/c,Pad,/d,Cap,4", "{products}/d,Cap,5/c,,3")
    == ("{products}/c,Pad,3/d,Cap,", [:cell(3, 2)])
}

test "a column that both added is merged cell by cell" {
  expect outcome("sku/a/b", "sku,note/a,x/b,y", "sku,note/a,/b,z")
    == ("sku,note/a,x/b,", [:cell(1, 1)])
}

test "a deleted row goes if the other side left it alone or deleted it too" {
  without_b = "sku,name,price/a,Pen,1"
  expect outcome(products, without_b, products) == (without_b, [])
  expect outcome(products, without_b, without_b) == (without_b, [])
  expect outcome(products, without_b, "sku,name,price,note/a,Pen,1,x/b,Ink,2,")
    == ("sku,name,price,note/a,Pen,1,x", [])
}

test "a deleted row conflicts with any change to it" {
  changed = each(
    "sku,name,price/a,Pen,1/b,Ink,3",
    "sku,name,price/a,Pen,1/b,,2",
    "sku,name,price/a,Pen,1/b,Ink ,2",
    "sku,name,price,note/a,Pen,1,/b,Ink,2,x",
  )

  expect outcome(products, "sku,name,price/a,Pen,1", changed) == (changed, [:row(1)])
}

test "a deleted row conflicts even with a change in a column that was deleted with it" {
  changed = "sku,name,price/a,Pen,1/b,Ink,3"
  expect outcome(products, "sku,name/a,Pen", changed) == (changed, [:column(2), :row(1)])
}

test "a deleted row conflicts with swapping two of its cells" {
  swapped = "sku,name,price/a,1,Pen/b,2,Ink"
  expect outcome(products, "sku,name,price/a,Pen,1", swapped) == (swapped, [:row(1)])
}

test "a deleted row conflicts with new text or an emptied cell, even if a rename is missed" {
  original = "sku,n,p/A,a,1/B,b,2/C,c,3"
  without_b = "sku,n,p/A,a,1/C,c,3"
  expect outcome(original, "sku,n,q/A,a,9/B,b,8/C,c,3", without_b).1 == [:row(1)]
  expect outcome(original, "sku,n,q/A,a,1/B,b,/C,c,3", without_b).1 == [:row(1)]
  expect outcome(original, "sku,n,q/A,a,9/B,b,/C,c,3", without_b)
    == ("sku,n,q/A,a,9/B,b,/C,c,3", [:row(1)])
}

test "a deleted row conflicts with emptying a column's only text" {
  (heading, new_heading) = each(("note", "remark"), ("", ""))
  original = "sku,{heading}/a,/b,recalled/c,"
  expect outcome(original, "sku,{new_heading}/a,/b,/c,", "sku,{heading}/a,/c,").1 == [:row(1)]
}

const remarked = "sku,n,/a,1,x/b,2,y/c,3,"

test "a column with no name stays once it's emptied, and goes if it's deleted" {
  emptied = "sku,n,/a,1,/b,2,/c,3,"
  expect outcome(remarked, each(emptied, ",,n,sku/,,1,a/,,2,b/,,3,c"), remarked) == (emptied, [])
  deleted = "sku,n/a,1/b,2/c,3"
  expect outcome(remarked, deleted, remarked) == (deleted, [])
  expect outcome(remarked, deleted, emptied) == (emptied, [:column(2)])
  expect outcome(remarked, deleted, "sku,n,/b,2,y/c,3,").1 == [:row(0)]
}

test "a blank column is a stray if the original has none to match, or it was given a name" {
  expect outcome(products, "sku,name,price,/a,Pen,1,/b,Ink,2,", products) == (products, [])
  expect outcome("sku,/a,", "sku,/a,", "sku,/a,") == ("sku/a", [])
  expect outcome(remarked, "sku,n,note,/a,1,x,/b,2,y,/c,3,,", "{remarked}z")
    == ("sku,n,note/a,1,x/b,2,y/c,3,z", [])
}

test "replacing a column doesn't change a row that's empty in both" {
  expect outcome("sku,p/a,1/b,", "sku,q/a,9/b,", "sku,p/a,1") == ("sku,q/a,9", [])
}

test "a deleted column conflicts with a new row that fills it in" {
  without_price = "sku,name/a,Pen/b,Ink"
  expect outcome(products, without_price, "{products}/c,Pad,3")
    == ("{products}/c,Pad,3", [:column(2)])
  expect outcome(products, without_price, "{products}/c,Pad,") == ("{without_price}/c,Pad", [])
}

test "tables with no rows merge" {
  expect outcome("sku,name", "sku,name/a,Pen", "sku,name") == ("sku,name/a,Pen", [])
  expect outcome(products, "sku,name,price", products) == ("sku,name,price", [])
}

test "an edit follows its column to a new name" {
  expect outcome(
    products,
    "cost,sku,name/2,b,Ink/1,a,Pen",
    "sku,name,price/a,Pen,5/b,Ink,2/c,Pad,3",
  ) == ("sku,name,cost/a,Pen,5/b,Ink,2/c,Pad,3", [])
}

test "an edit follows a heading that was passed along, even between columns that mostly agree" {
  rest = "b,2,2/c,3,3/d,4,4/e,5,5/f,6,7/g,8,9/h,10,11"
  header = each("sku,old price,price", "sku,new price,price")
  expect outcome(
    "sku,price,new price/a,1,1/{rest}",
    "{header}/a,1,1/{rest}",
    "sku,price,new price/a,1,99/{rest}",
  ) == ("{header}/a,1,99/{rest}", [])
}

test "an edit doesn't land in a new column just because both say yes throughout" {
  active = "sku,active/a,yes/b,yes/c,yes"
  expect outcome(active, active.replace("active", "taxable"), active.replace("b,yes", "b,no"))
    == ("sku,active,taxable/a,yes,yes/b,no,yes/c,yes,yes", [:column(1)])

  // A row that only one of the tables has is no evidence either.
  expect outcome("{active}/d,no", "sku,taxable/a,yes/b,yes/c,yes/e,no", "{active}/d,no/f,no").1
    == [:column(1)]
}

fn with_header(header: Str) -> Text { products.replace("sku,name,price", header) }

test "two new names collide unless they're the same" {
  expect outcome(products, with_header("sku,title,cost"), with_header("sku,title,eur"))
    == (with_header("sku,title,price"), [:name(2)])
}

test "a deleted column conflicts with renaming it, but a deleted row doesn't" {
  cost = with_header("sku,name,cost")
  expect outcome(products, "sku,name/a,Pen/b,Ink", cost) == (cost, [:column(2)])
  expect outcome(products, "sku,name,price/a,Pen,1", cost) == ("sku,name,cost/a,Pen,1", [])
}

test "two columns never get the same name" {
  expect outcome(products, with_header("sku,x,price"), with_header("sku,name,x"))
    == (products, [:name(1), :name(2)])
  expect outcome(
    "{products}/c,Pad,3",
    with_header("sku,price,name") + "/c,Pad,3",
    with_header("sku,title,price") + "/c,Pad,3",
  ) == ("{products}/c,Pad,3", [:name(1), :name(2)])
  with_cost = "sku,name,price,cost/a,Pen,1,7/b,Ink,2,8"
  expect outcome(products, with_header("sku,name,cost"), with_cost) == (with_cost, [:name(2)])
}

test "an answer settles a row or a column" {
  changed = "sku,name,price/a,Pen,1/b,Ink,3"
  grid = grid_of(products, "sku,name/a,Pen", changed)
  expect merged_text(grid, [(:row(1), :keep), (:column(2), :keep)]) == changed
  expect merged_text(grid, [(:row(1), :delete)]) == "sku,name,price/a,Pen,1"
  expect merged_text(grid, [(:column(2), :delete)]) == "sku,name/a,Pen/b,Ink"
}

test "an answer settles a cell or a name" {
  grid = grid_of(products, "sku,name,x/a,Pen,5/b,Ink,2", "sku,name,y/a,Pen,6/b,Ink,2")
  expect merged_text(grid, [(:cell(0, 2), :text("")), (:name(2), :text("z"))])
    == "sku,name,z/a,Pen,/b,Ink,2"
  expect merged_text(grid, [(:name(2), :text("name"))]) fails RepeatedName { name: "name" }
}

test "an answer can't change what isn't in dispute" {
  grid = grid_of(products, products, "sku,name,price/a,Pen,5")
  expect merged_text(grid, [(:row(0), :delete), (:row(1), :keep), (:cell(0, 2), :text("9"))])
    == "sku,name,price/a,Pen,5"
}

const stock = "sku,price,sold/a,1.20,true/b,4.00,false"
const resaved_stock = "sku,price,sold/a,1.2,TRUE/b,4,FALSE"

test "reformatting doesn't collide with an edit, or with deleting its row or column" {
  other = each(stock, stock.replace("1.20", "1.25"), "sku,price,sold/a,1.20,true", "sku/a/b")
  expect outcome(stock, other, resaved_stock, is_resaved: true) == (other, [])
}

test "a resaved copy's own edit arrives as it's saved, and collides as any other does" {
  edited = resaved_stock.replace("b,4", "b,4.0")
  expect outcome(stock, stock, edited, is_resaved: true) == (stock.replace("4.00", "4.0"), [])
  expect outcome(stock, stock.replace("4.00", "5"), edited, is_resaved: true)
    == (stock, [:cell(1, 1)])
  expect outcome(stock, "sku,price,sold/a,1.20,true", edited, is_resaved: true).1 == [:row(1)]
  expect outcome(stock, "sku,sold/a,true/b,false", edited, is_resaved: true).1 == [:column(1)]
}

test "only a copy that's named has its reformatting left out" {
  expect outcome(stock, resaved_stock, stock, is_resaved: true) == (resaved_stock, [])
}

test "the decimal mark is the resaved copy's" {
  original = "sku|x|y/a|1.20|1,20"
  expect outcome(original, original, "sku;x;y/a;1.2;1,2", is_resaved: true).0
    == "sku,x,y/a,1.2,1,20"
  expect outcome(original, original, "sku|x|y/a|1.2|1,2", is_resaved: true).0
    == "sku,x,y/a,1.20,1,2"
}

test "a heading is never a reformatting" {
  expect outcome("sku,01/a,x/b,y", "sku,01/a,x/b,y", "sku,1/a,x/b,y", is_resaved: true).0
    == "sku,1/a,x/b,y"
}

test "two changes agree if the resaved one is a reformatting of the other" {
  typed = stock.replace("1.20", "1.30") + "/c,2.50,True"
  saved = resaved_stock.replace("1.2", "1.3") + "/c,2.5,TRUE"
  expect outcome(stock, typed, saved, is_resaved: true) == (typed, [])
  expect merged_text(grid_of(stock, typed, saved, [:ours, :theirs])) == typed
  expect merged_text(grid_of(stock, saved, typed, [:ours, :theirs])) == typed
}

test "two changes collide if the resaved one isn't a reformatting, even of the same number" {
  (plain, resaved) = each(("1.3", "1.30"), ("1.300", "1.30"))
  expect outcome(
    stock,
    stock.replace("1.20", plain),
    stock.replace("1.20", resaved),
    is_resaved: true,
  ) == (stock, [:cell(0, 1)])
}

test "a change to how a number is written arrives, past the other copy's reformatting" {
  expect outcome("sku,n/a,7", "sku,n/a,007", "sku,n/a,7", is_resaved: true) == ("sku,n/a,007", [])
  expect outcome("sku,n/a,07", "sku,n/a,007", "sku,n/a,7", is_resaved: true) == ("sku,n/a,007", [])
  expect outcome("sku,n/a,07", "sku,n/a,7", "sku,n/a,7", is_resaved: true) == ("sku,n/a,7", [])
}
