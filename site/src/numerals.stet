// Reads a cell as a number, with whichever marks its country has for decimals and thousands.
import unicode

// What a comma marks, in all the numbers of one paste.
pub type Comma = thousands | decimals

pub fn parse_number(cell: Str, comma: Comma) -> F64? {
  plain = cell.replace("−", "-").replace(",", if comma == :decimals { "." } else { "" })
  number = try plain.to_float()
  if number.is_nan() { none } else { number }
}

// Whether a cell has a comma that can't be marking thousands, as in 3,5 or 0,125.
pub fn has_decimal_comma(cell: Str) -> Bool {
  (whole, fraction) = cell.cut('.')
  (whole.has(',') and not is_in_thousands(whole, ',')) or fraction?.has(',') == true
}

// Whether this is a whole number with its thousands marked, as -12,500 is by a comma.
pub fn is_in_thousands(number: Str, mark: Ascii) -> Bool {
  (first, some(rest)) = number.cut(mark) else return false
  first.replace("−", "-").to_int() is some(-999..=-1 | 1..=999)
    and rest.split(mark).all(group => group.size == 3 and group.parse_digits(10) is not none)
}

// Whether a cell is a number, or one that can't be read, such as $120, 12% and 1 200.
pub fn could_be_number(cell: Str) -> Bool {
  // The capitals in US$ or R$ are part of the sign.
  signed = if cell.cut('$') is (before, some(after)) {
    unicode.split_suffix_where(before, unicode.is_upper).0 + after
  } else {
    "{cell}"
  }

  undressed = unicode.split_where(signed, is_dressing).join("")
  bare = without_brackets(undressed) else undressed
  parse_number(bare, :thousands) is not none or is_in_thousands(bare.cut(',').0, '.')
}

// What a spreadsheet may put beside a number, or between its thousands.
fn is_dressing(char: Char) -> Bool {
  unicode.category(char) is :currency_symbol | :space_separator or "%％٪'’".contains("{char}")
}

// Takes the brackets off (1, 2), but not off (cm), (kg).
pub fn without_brackets(line: Str) -> Str? {
  inside = try line.strip_prefix("(")?.strip_suffix(")")
  if inside.cut('(').0.has(')') { none } else { inside }
}

// A number's digits, without its marks, its exponent or the zeros at either end.
pub fn significant_digits(cell: Str) -> Text {
  digits = unicode.split_where(cell.lower_ascii().cut('e').0, char => not char.is_digit()).join("")
  unicode.trim_where(digits, char => char == '0')
}
