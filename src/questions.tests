import ./samples { grid_of }

const products = "sku,name,price/a,Pen,1/b,Ink,2"

fn asked(ours: Str, theirs: Str) -> List<Text> {
  all(grid_of(products, ours, theirs)).map(each => each.facts.cells().join("|"))
}

test "each kind of conflict shows what both sides did" {
  expect asked(products.replace("Pen", "Biro"), products.replace("Pen", ""))
    == ["cell changed by both|a|name|Pen|Biro|"]
  expect asked("sku,name,price/a,Pen,1", "sku,name,price,note/a,Pen,1,/b,Ink,3,low")
    == ["row deleted and changed|b|||(deleted)|price: 2 -> 3; note: (empty) -> low"]
  expect asked("sku,name,price/a,Pen,1", "sku,name,cost/a,Pen,7/b,Ink,")
    == ["row deleted and changed|b|||(deleted)|price: 2 -> (emptied, or deleted with its column)"]
  expect asked("sku,name,cost/a,Pen,1/b,Ink,", "sku,name/a,Pen/b,Ink")
    == ["column deleted and changed||price||(heading): price -> cost; b: 2 -> (empty)|(deleted)"]
  expect asked(products.replace("price", "cost"), products.replace("price", "eur"))
    == ["column renamed by both||price|price|cost|eur"]
  expect asked(products.replace("price", "cost"), "sku,name,price,cost/a,Pen,1,7/b,Ink,2,8")
    == ["column's new name is taken||price|price|cost|price"]
}
