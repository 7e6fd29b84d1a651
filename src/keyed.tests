import ./sheet

fn refusal(text: Str) -> Text {
  parsed = sheet.parse(text) catch _ { panic("the test's sheet is valid") }
  _ = by_name(parsed, "sku") catch problem { return problem.message() }
  "accepted"
}

test "keys are compared by their exact text" {
  products = by_name(sheet.parse("name,sku\nx,7\nx,007\nx,a\nx,A\nx,a \n"), "sku")
  expect products.row_of.into_list() == [("7", 0), ("007", 1), ("a", 2), ("A", 3), ("a ", 4)]
}

test "a key column has to tell every row apart" {
  expect refusal("SKU,name\n") == `there's no column "sku". It has "SKU", "name"`
  expect refusal("sku,name\n1,x\n ,y\n") == "line 3: the row has no key"
  expect refusal("sku,name\n1,x\n\n2,y\n1,x\n") == `line 5: the key "1" is on line 2 too`
}
