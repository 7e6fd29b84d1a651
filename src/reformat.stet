// The ways in which a spreadsheet rewrites a cell as it saves.

const min_rounded_digits = 12
const rounded_figures = 6

pub table Mark | character: Ascii {
  point        | '.'
  comma        | ','
}

// Returns each other text that a spreadsheet with this decimal mark may save for a cell. No two
// are the same, which overlap.stet relies on.
pub fn reformattings(original: Str, mark: Mark) -> List<Text> {
  var found = List<Text>()
  if parse_number(original, mark) is some(number) {
    if number.is_padded { found.push(number.shortened(mark)) }
    if not number.has_mark and number.whole.size >= min_rounded_digits {
      found.push(number.rounded(mark))
    }
  } else if original.equals_no_case_ascii("true") or original.equals_no_case_ascii("false") {
    capitals = original.upper_ascii()
    if capitals != original { found.push(capitals) }
  }

  found
}

pub fn is_reformatting(text: Str, original: Str, mark: Mark) -> Bool {
  reformattings(original, mark).any(saved => saved == text)
}

// True if rounding some number gives this text, as with 4.00638E+12.
pub fn is_rounded(text: Str, mark: Mark) -> Bool {
  (leading, some(exponent)) = text.cut_text("E+") else return false
  number = parse_number(leading, mark) else return false
  not number.is_padded
    and number.whole.size == 1
    and number.whole != "0"
    and number.fraction.size < rounded_figures
    and is_digits(exponent)
    and not exponent.starts_with("0")
    and (exponent.size > 2 or exponent.to_int() is some(power) and power >= min_rounded_digits - 1)
}

// A number's parts, without their needless zeros.
type Number {
  minus: Str,  // This is empty unless the number has a minus sign.
  whole: Str,
  fraction: Str,
  has_mark: Bool,
  is_padded: Bool,  // It was written with a plus sign or a needless zero.
}

fn parse_number(text: Str, mark: Mark) -> Number? {
  unsigned = text.strip_prefix("-") else text.trim_prefix("+")
  (before_mark, after_mark) = unsigned.cut(mark.character)
  if not is_digits(before_mark) or after_mark is some(digits) and not is_digits(digits) {
    return none
  }

  significant = before_mark.trim_start_chars("0")
  whole = if significant.is_empty() { "0" } else { significant }
  decimals = after_mark else ""
  Number {
    minus: if text.starts_with("-") { "-" } else { "" },
    whole,
    fraction: decimals.trim_end_chars("0"),
    has_mark: after_mark is not none,
    is_padded: text.starts_with("+") or whole != before_mark or decimals.ends_with("0"),
  }
}

fn is_digits(text: Str) -> Bool {
  not text.is_empty() and text.bytes.all(byte => byte.is_digit())
}

fn Number.shortened(self, mark: Mark) -> Text { @minus + with_mark(@whole, @fraction, mark) }

fn Number.rounded(self, mark: Mark) -> Text {
  leading = @whole.first_bytes(rounded_figures + 1).to_int() else panic("they're a few digits")
  figures = "{(leading + 5) / 10}"

  // Rounding up from 999999.5 gives one figure more.
  exponent = @whole.size - 1 + figures.size - rounded_figures
  "{@minus}{with_mark(figures[..1], figures[1..].trim_end_chars("0"), mark)}E+{exponent}"
}

fn with_mark(whole: Str, fraction: Str, mark: Mark) -> Text {
  if fraction.is_empty() { whole } else { "{whole}{Char(mark.character)}{fraction}" }
}
