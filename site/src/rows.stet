// Splits a paste into rows, and each row into cells.
import csv
import unicode
import ./numerals { without_brackets }

// A line is split at the first of these that it has.
pub const separators: [csv.Separator; 3] = ['\t', ';', ',']

// `line` is just as it was pasted. A row that has no separator was split at its spaces.
pub data Row { line_number: Int, line: Str, separator: csv.Separator?, cells: List<Text> }

// Lines that have nothing in their cells are left out.
pub fn split_rows(text: Str) -> List<Row> {
  var rows = List<Row>()
  for index, line in text.lines() {
    trimmed = unicode.trim(line)
    separator = separators.first_where(byte => trimmed.has(byte))
    cells = split_cells(trimmed, separator)
    if cells.all(cell => cell.is_empty()) { continue }
    rows.push(Row { line_number: index + 1, line, separator, cells })
  }

  rows
}

pub fn Row.text(self) -> Str { unicode.trim(@line) }

pub fn split_cells(line: Str, separator: csv.Separator?) -> List<Text> {
  bare = without_brackets(line) else line
  byte = separator else return bare.words().list().map(word => "{word}")

  // A stray quote, as in a heading that gives inches, is taken as it is.
  rows = csv.rows(bare, byte) catch _ {
    [bare.split_text("{Char(byte)}").list().map(cell => "{cell}")]
  }

  rows.flatten().map(cell => "{unicode.trim(cell)}")
}
