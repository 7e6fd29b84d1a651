import ./samples { grid_of }

fn is_suggested(edited: Str) -> Bool {
  original = "sku,price/01,1.20/1.0,true/1,x"
  grid = grid_of(original, original, edited)
  expect changes(grid, :ours).size == 1
  changes(grid, :theirs).any(line => line.ends_with("--resaved theirs"))
}

test is_suggested {
  "sku,price/01,1.20/1.0,true/1,x" => false
  "sku,price/01,1.2"               => true
  "sku,price/1.0,TRUE"             => true
  "sku,price/01,1.200/2,1.2"       => false
  "sku;price/01;1.2"               => false
  "sku,price/1,x/2,y"              => false
}

test "a new key is enough for a suggestion, if it's a reformatting of the original's" {
  expect changes(grid_of("sku/07", "sku/7", "sku/007"), :ours)[1..]
    == ["looks reformatted. If a spreadsheet did that, run this again with --resaved ours"]
  expect changes(grid_of("sku/07", "sku/7", "sku/007"), :theirs).size == 1
}
