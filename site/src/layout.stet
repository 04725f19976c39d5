// What a whole paste says about how to read each of its rows. By itself, a line of 1,500 or 1 500
// could be a pair or one number, and a cell of 1,500 could be fifteen hundred or one and a half.
import csv
import ./heading { Heading }
import ./numerals { Comma, has_decimal_comma, is_in_thousands, parse_number }
import ./rows { Row, separators }

// The heading is kept apart from the rows below it. Its names may have any marks in them, and pairs
// may have been typed under it in another way, so it's only a guide to what a tab means.
pub type Layout {
  in_heading: csv.Separator?,
  in_rows: List<csv.Separator>,
  pub readonly comma: Comma,
}

// `rows` are those below the heading.
pub fn Layout.of(heading: Heading?, rows: [Row]) -> Layout {
  in_rows = separators.filter(separator => rows.any(row => row.separator == separator))

  // Files are separated by semicolons in places where the comma is the decimal point.
  has_decimal_commas = in_rows.has(';') or rows.any(row => row.cells.any(has_decimal_comma))
  Layout {
    in_heading: heading?.separator,
    in_rows,
    comma: if has_decimal_commas { :decimals } else { :thousands },
  }
}

// Whether a row is really one cell beside an empty one, though it may have been split in two.
pub fn Layout.is_one_cell(self, row: Row) -> Bool {
  if row.separator == '\t' { return false }

  // Where tabs separate the columns, one at the end of a line isn't just an indent.
  if row.line.has('\t') and (@in_heading == '\t' or @in_rows.has('\t')) { return true }

  // Where tabs or semicolons do, a line of just 1,500 is one number.
  (@in_rows.has('\t') or @in_rows.has(';')) and parse_number(row.text(), :thousands) is not none
}

// If decimals are written with both commas and points, either may really be marking thousands.
// This returns the first cell that could then be read in two ways, with its line's number.
pub fn Layout.unclear_cell(self, rows: [Row]) -> (Int, Text)? {
  if @comma == :thousands { return none }
  marks: [Ascii; 2] = [',', '.']
  if not marks.all(mark => rows.any(row => row.cells.any(cell => cell.has(mark)))) { return none }
  for row in rows {
    for cell in row.cells {
      if marks.any(mark => is_in_thousands(cell, mark)) { return (row.line_number, cell) }
    }
  }

  none
}
