fn saved_as(original: Str) -> Text { reformattings(original, :point).join(" ") }

test saved_as {
  "007"             => "7"
  "0.50"            => "0.5"
  "4.00"            => "4"
  "+01.200"         => "1.2"
  "-00.10"          => "-0.1"
  "-0.0"            => "-0"
  "000"             => "0"
  "100.0"           => "100"
  "4006381333931"   => "4.00638E+12"
  "5000000000001"   => "5E+12"
  "4006384999999"   => "4.00638E+12"
  "4006385000000"   => "4.00639E+12"
  "-4006385000000"  => "-4.00639E+12"
  "999999500000"    => "1E+12"
  "100000000000"    => "1E+11"
  "012345678905"    => "12345678905"
  "+0123456789050"  => "123456789050 1.23457E+11"
  "4006381333931.0" => "4006381333931"
  "true"            => "TRUE"
  "fAlSe"           => "FALSE"
}

test "any other text is left as it is" {
  expect saved_as(each("7", "0", "100", "-1.5", "99999999999", "4006381333931.5", "TRUE")) == ""
  expect saved_as(each("", "+", "-", "4.", ".50", "+-07", "-+07", "1.0.0", "1,50", "1e3")) == ""
  expect saved_as(each(" 07", "07 ", "٠٧", "2027-01-07", "yes", "true ", "4.00638E+12")) == ""
}

test "a reformatting goes all the way, and in one direction" {
  expect is_reformatting("1.2", "1.200", :point)
  expect not is_reformatting("1.20", "1.200", :point)
  expect not is_reformatting("007", "7", :point)
  expect not is_reformatting("true", "TRUE", :point)
}

test "a text's reformattings differ from it, and from each other" (number: u64, mark: Mark) {
  ending = each("", "000000000000", ".0", ",50")
  for text in ["{each("", "0", "+", "-0")}{number}{ending}", "true", "TRUE", "False"] {
    forms = [copy text] + reformattings(text, mark)
    expect Set.of(forms).size == forms.size
  }
}

test "the mark can be a comma" {
  expect reformattings("01,20", :comma) == ["1,2"]
  expect reformattings("4006381333931", :comma) == ["4,00638E+12"]
  expect reformattings("1.200", :comma).is_empty()
  expect is_rounded("4,00638E+12", :comma) and not is_rounded("4.00638E+12", :comma)
}

test "a number may have any length" {
  expect saved_as("0" + "9".repeat(1000)) == "{"9".repeat(1000)} 1E+1000"
  expect is_rounded("1E+{"9".repeat(30)}", :point)
}

test "the rounded form is just what rounding gives" {
  expect is_rounded(each("4.00638E+12", "5E+12", "-1.5E+11", "1E+100"), :point)
  expect not is_rounded(each("1E+10", "1E+5", "1E+012", "1E+", "1E++12", "1e+12", "1E12"), :point)
  expect not is_rounded(each("1.50E+12", "4.006381E+12", "12E+12", "0.5E+12", "+5E+12"), :point)
}

// Takes one needless character off at a time, until there's none.
fn slowly_shortened(number: Str) -> Text {
  if number.strip_prefix("-") is some(rest) { return "-{slowly_shortened(rest)}" }
  if number.starts_with("+") or number.starts_with("0") and number.get(1)?.is_digit() == true {
    slowly_shortened(number[1..])
  } else if number.has('.') and (number.ends_with("0") or number.ends_with(".")) {
    slowly_shortened(number[..number.size - 1])
  } else {
    number
  }
}

test "every small number is shortened as it would be by hand" {
  var digits = List<Text>()
  for width in 1..=3 {
    for n in 0..3.pow(width) { digits.push(n.to_radix(3, width)) }
  }

  sign = each("", "+", "-")
  for whole in digits {
    for number in ["{sign}{whole}"] + digits.map(fraction => "{sign}{whole}.{fraction}") {
      short = slowly_shortened(number)
      expect saved_as(number) == if short == number { "" } else { short }
    }
  }
}

type Long = Int where 100_000_000_000 <= it < 1_000_000_000_000_000

test "a rounded number is the nearest one with six figures" (number: Long) {
  [text] = reformattings("{number}", :point) else panic("it's rounded, and can't be shortened")
  unit = 10.pow("{number}".size - 6)
  expect is_rounded(text, :point)
  expect text.to_float() == F64((number + unit / 2) / unit * unit)
}
