import ./samples { copy_of, table_of }
import ./sheet

fn refusal(text: Str) -> Text {
  parsed = sheet.parse(text) catch _ { panic("the test's sheet is valid") }
  _ = by_name(parsed, "sku") catch problem { return problem.message() }
  "accepted"
}

test "keys are compared by their exact text" {
  products = by_name(sheet.parse("name,sku\nx,7\nx,007\nx,a\nx,A\nx,a \n"), "sku")
  expect products.row_of.into_list() == [("7", 0), ("007", 1), ("a", 2), ("A", 3), ("a ", 4)]
}

test "a key column has to tell every row apart" {
  expect refusal("SKU,name\n") == `there's no column "sku". It has "SKU", "name"`
  expect refusal("sku,name\n1,x\n ,y\n") == "line 3: the row has no key"
  expect refusal("sku,name\n1,x\n\n2,y\n1,x\n") == `line 5: the key "1" is on line 2 too`
}

// What the keys of a resaved copy stand for, or why it's refused.
fn matched(original: Str, resaved: Str, other: Str) -> Text {
  first = table_of("sku/{original}")
  edited = match_new_keys(
    copy_of(first, "sku/{resaved}", true),
    first,
    table_of("sku/{other}"),
  ) catch failure {
    return match failure {
      BadKey(problem) => problem.message()
      else => panic("the test's sheets are valid")
    }
  }

  edited.row_of.keys().join("/")
}

test matched {
  "007/1.50/true/x", "x/TRUE/1.5/7/8", "" => "x/true/1.50/007/8"
  "7", "007", ""                          => "007"
  "007", "007/7", ""                      => "007/7"
  "007/7", "7/007", ""                    => "7/007"
  "007/07", "7/07", ""                    => "007/07"
  "1", "1/8/9", "1/008/09"                => "1/008/09"
  "1", "008", "8"                         => "008"
  "1", "8/008", "008"                     => "8/008"
  "007", "7", "007/7/07"                  => "007"
  "7", "7", "7/007"                       => "7"
  "5E+12", "5E+12/1E+5", ""               => "5E+12/1E+5"
  "04006381333931", "4006381333931", ""   => "04006381333931"
}

test "a key that could stand for two is refused, even if it's repeated" {
  expect matched("007/7", each("7", "7/7"), "")
    == `line 2: the key "7" could stand for "007" or "7"`
  expect matched("x/07/007", "x/7", "") == `line 3: the key "7" could stand for "007" or "07"`
  expect matched("1", "8", "8/08") == `line 2: the key "8" could stand for "08" or "8"`
  expect matched("4006381333931/4006381333948", "4.00638E+12/4.00638E+12", "")
    == `line 2: the key "4.00638E+12" could stand for "4006381333931" or "4006381333948"`
  expect matched("007", "7/7", "") == `line 3: the key "7" is on line 2 too`
}

test "a rounded key that the original lacks is refused" {
  (original, other) = each(("1", ""), ("1", "5000000000001"), ("1", "5E+12"), ("5000000000001", ""))
  expect matched(original, "5E+12", other)
    == `line 2: the key "5E+12" was rounded, so its digits are lost`
}

test "the keys of a copy that isn't resaved stand for themselves" {
  expect copy_of(table_of("sku/007/07"), "sku/7/5E+12", false).row_of.keys() == ["7", "5E+12"]
}
