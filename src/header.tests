import ./keyed
import ./samples { sheet_of, table_of }

// Takes the copy's first column as its key column.
fn sign(original: Str, edited: Str, is_resaved: Bool = false) -> Misplaced? {
  first = table_of(original)
  misplacement(first, keyed.by_position(sheet_of(edited, is_resaved), 0, first.row_of))
}

test sign {
  "sku/A/B", "code/A/B/C"            => none
  "sku/A/B", "A/B"                   => :product_on_top("A")
  "sku/A/B", "title/sku/A/B"         => :among_rows(2)
  "sku/A/B", "sku/A/B/sku"           => :among_rows(4)
  "sku/A/sku", "sku/sku/A"           => none
  "sku/A/sku", "code/sku/A"          => none
  "sku,n/A,x/B,y", "code,A/B,sku"    => none
  "sku,n/A,x/B,y", "sku,n,m/A,n,sku" => none
}

test "a heading is only a reformatted key in a resaved copy" {
  expect sign("sku/07/08", "7/8", true) == :product_on_top("7")
  expect sign("sku/07/08", "7/08", false) is none
}

test "a header among the rows is noticed, even if another column has passed for the key" {
  original = table_of("sku,a,b/a,d,c")
  expect misplacement(original, keyed.by_position(sheet_of("a,d,c/sku,a,b"), 1)) == :among_rows(2)
}
