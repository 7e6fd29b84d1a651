import ./conflicts { Conflict }
import ./merge { Answer }
import ./samples { grid_of }

const products = "sku,name,price/a,Pen,1/b,Ink,2"

// Each difference as a row's key, what happened to it or which column changed, and who did it.
fn listed(grid: Grid, given: [(Conflict, Answer)] = []) -> List<Text> {
  all(grid, Map.of_pairs(given)).map(difference => {
    what = match difference.change {
      :added => "added"
      :deleted => "deleted"
      :changed(c) => grid.columns[c].label[..]
    }

    "{grid.rows[difference.row].label} {what} {difference.by.name}"
  })
}

test "each difference is by the side that made it, or by both" {
  (edited, lines) = each(
    ("sku,name,price/b,,2/a,Biro,5", "a name */a price */b name *"),
    ("sku,name,price/d,Cap,4/b,Ink,2/c,,", "a deleted */c added */d added *"),
    ("note,sku,name,price/x,a,Pen,5/,b,Ink,2", "a price */a note *"),
  )

  expect listed(grid_of(products, edited, products)).join("/") == lines.replace("*", "ours")
  expect listed(grid_of(products, products, edited)).join("/") == lines.replace("*", "theirs")
  expect listed(grid_of(products, edited, edited)).join("/") == lines.replace("*", "both")
}

test "moving, renaming or deleting a column is no difference" {
  expect listed(grid_of(products, "cost,sku,name/2,b,Ink/1,a,Pen", "sku,price/a,1/b,2")) == []
  expect listed(grid_of("sku", "sku,note", "sku")) == []
}

test "a disputed cell differs only once an answer gives it another text" {
  grid = grid_of(products, products.replace("1", "5"), products.replace("1", "6"))
  expect listed(grid) == [] and listed(grid, [(:cell(0, 2), :text("1"))]) == []
  expect listed(grid, [(:cell(0, 2), :text(each("5", "6", "")))]) == ["a price answer"]
}

test "an edit to a disputed row or column is its maker's, until an answer deletes it" {
  over_row = grid_of(products, "sku,name,price/a,Pen,1", products.replace("2", "3"))
  expect listed(over_row) == ["b price theirs"]
  expect listed(over_row, [(:row(1), :keep)]) == ["b price theirs"]
  expect listed(over_row, [(:row(1), :delete)]) == ["b deleted answer"]

  over_column = grid_of(products, products.replace("2", "3"), "sku,name/a,Pen/b,Ink")
  expect listed(over_column) == ["b price ours"]
  expect listed(over_column, [(:column(2), :keep)]) == ["b price ours"]
  expect listed(over_column, [(:column(2), :delete)]) == []
}

test "a row that both added is by both, whatever an answer puts in it" {
  grid = grid_of(products, "{products}/c,Pad,3", "{products}/c,Pad,4")
  expect listed(grid) == ["c added both"]
  expect listed(grid, [(:cell(2, 2), :text("4"))]) == ["c added both"]
}

test "an answer to what isn't in dispute gets no credit" {
  grid = grid_of(products, products, "sku,name,price/a,Pen,5")
  expect listed(grid, [(:row(1), :delete), (:cell(0, 2), :text("9"))])
    == ["a price theirs", "b deleted theirs"]
}

test "reformatting is no difference, and takes no credit for the other side's edit" {
  stock = "sku,price,sold/a,1.20,true/b,4.00,false"
  expect listed(grid_of(stock, stock, "sku,price,sold/a,1.2,TRUE/b,4,FALSE", [:theirs])) == []
  expect listed(grid_of("sku,n/01,07", "sku,n/01,7", "sku,n/1,7", [:theirs])) == ["01 n ours"]
  expect listed(grid_of("sku,n/01,07", "sku,n/01,08/02,", "sku,n/1,8/2,", [:theirs]))
    == ["01 n both", "02 added both"]
}
