import ./samples { grid_of }

const codes = "sku,ean/01,4006381333931/02,x/03,y"
const rounded_codes = "sku,ean/1,4.00638E+12/2,5E+12/3,y"

// The key and the heading of each cell that's warned of.
fn warnings(grid: Grid, given: [(Conflict, Answer)] = []) -> List<Text> {
  answers = Map.of_pairs(given)
  find(grid, answers, merge.merged(grid, answers)).map(cell => "{cell.key} {cell.heading}")
}

test "a resaved copy's rounded change is warned of once, by its merged key and heading" {
  renamed_codes = codes.replace("ean", "barcode")
  expect warnings(grid_of(codes, renamed_codes, rounded_codes, [:theirs])) == ["02 barcode"]
  expect warnings(grid_of(codes, rounded_codes, codes, [:ours])) == ["02 ean"]
  expect warnings(grid_of(codes, rounded_codes, rounded_codes, [:ours, :theirs])) == ["02 ean"]
}

test "there's no warning for a text that a spreadsheet didn't bring to the merged table" {
  typed = codes.replace("x", "5E+12")
  expect warnings(grid_of(codes, typed, codes, [:theirs])) == []
  expect warnings(grid_of(typed, typed, rounded_codes, [:theirs])) == []
  whole = codes.replace("x", "5000000000001")
  expect warnings(grid_of(codes, whole, rounded_codes, [:theirs])) == []
}

test "a disputed change is warned of just while it's in the merged table" {
  over_cell = grid_of(codes, codes.replace("x", "z"), rounded_codes, [:theirs])
  expect warnings(over_cell) == [] and warnings(over_cell, [(:cell(1, 1), :text("z"))]) == []
  expect warnings(over_cell, [(:cell(1, 1), :text("5E+12"))]) == ["02 ean"]

  (deleting, conflict) = each(("sku,ean/03,y", Conflict.row(1)), ("sku/02", Conflict.column(1)))
  over_line = grid_of(codes, deleting, rounded_codes, [:theirs])
  expect warnings(over_line) == ["02 ean"] and warnings(over_line, [(conflict, :delete)]) == []
}

test "a rounded custom answer is warned of once, even if a resaved copy has that text too" {
  grid = grid_of(codes, codes.replace("x", "z"), rounded_codes, [:theirs])
  expect warnings(grid, [(:cell(1, 1), :custom(each("5E+12", "1.5E+12", "1,5E+12")))]) == ["02 ean"]
  expect warnings(grid, [(:cell(1, 1), :custom(each("", "1E+5", "5000000000001")))]) == []
}

test "there's no warning for a custom heading, or for choosing a text that wasn't resaved" {
  ours = codes.replace("ean", "gtin").replace("x", "5E+12")
  grid = grid_of(codes, ours, codes.replace("ean", "barcode").replace("x", "z"))
  expect conflicts.all(grid) == [:name(1), :cell(1, 1)]
  expect warnings(grid, [(:name(1), :custom("5E+12")), (:cell(1, 1), :text("5E+12"))]) == []
}
