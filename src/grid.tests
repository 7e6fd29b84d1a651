import ./samples { grid_of }

test "rows are matched by key, and new ones follow in sorted order" {
  expect grid_of("sku/m/c", "sku/z/c/m/b", "sku/b/a/c").rows == [
    Line { label: "m", original: 0, ours: 2, theirs: none },
    Line { label: "c", original: 1, ours: 1, theirs: 2 },
    Line { label: "a", original: none, ours: none, theirs: 1 },
    Line { label: "b", original: none, ours: 3, theirs: 0 },
    Line { label: "z", original: none, ours: 0, theirs: none },
  ]
}

test "a cell is found wherever its row and column have moved" {
  grid = grid_of("sku,price/a,1/b,2", "price,note,sku/2,,b/9,new,a", "sku/a/b")
  [a, b] = grid.rows else panic("there are two rows")
  [_, price, note] = grid.columns else panic("there are three columns")
  expect grid.edited_text(:ours, a, price) == "9"
  expect grid.edited_text(:ours, a, note) == "new"
  expect grid.edited_text(:ours, b, price) is none
  expect grid.edited_text(:ours, b, note) is none
  expect grid.edited_text(:theirs, a, price) is none
  expect price.is_deleted_by(:theirs) and not note.is_deleted_by(:theirs)
}
