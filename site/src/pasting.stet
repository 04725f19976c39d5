// Reads pairs of numbers as people paste them, from a spreadsheet, a CSV file or a textbook.
import csv
import unicode
import ./dataset { Dataset }
import ./dots { Dot, Scales, max_coordinate, max_dots, min_dots }
import ./grid { on_grid, scale_for }
import ./numerals {
  Comma, could_be_number, has_decimal_comma, is_in_thousands, parse_number, significant_digits,
  without_brackets,
}
import ./paste_problem { Problem }

const max_name_bytes = 40

// A line is split at the first of these that it has.
const separators: [csv.Separator; 3] = ['\t', ';', ',']

// A row that has no separator was split at its spaces. `text` has been trimmed, and `had_tab` is
// about the line before that.
type Row {
  line_number: Int,
  text: Text,
  had_tab: Bool,
  separator: csv.Separator?,
  cells: List<Text>,
}

pub fn read_pairs(text: Str) -> Dataset fails Problem {
  var rows = split_rows(text)

  // Where tabs separate the columns, a line that only has them at its ends has an empty cell.
  // Elsewhere it's just indented.
  has_tabbed_columns = rows.any(row => row.separator == '\t')
  (x_name, y_name) = take_heading(edit rows) else ("x", "y")

  // Files are separated by semicolons in places where the comma is the decimal point.
  has_decimal_commas = rows.any(row => row.separator == ';' or row.cells.any(has_decimal_comma))
  comma: Comma = if has_decimal_commas { :decimals } else { :thousands }

  // Among such rows, a line of just 1,500 is one number beside an empty cell.
  has_tabs_or_semicolons = rows.any(row => row.separator is some('\t' | ';'))

  var xs = List<F64>(), ys = List<F64>()
  for row in rows {
    is_one_number = has_tabs_or_semicolons and parse_number(row.text, :thousands) is not none
    is_one_cell = has_tabbed_columns and row.had_tab and row.separator != '\t'
    if is_one_number or is_one_cell { fail Problem.not_a_pair(row.line_number) }
    [x, y] = row.cells else fail Problem.not_a_pair(row.line_number)
    xs.push(read_number(x, row.line_number, comma))
    ys.push(read_number(y, row.line_number, comma))
  }

  if has_decimal_commas { refuse_unclear_marks(rows) }
  if rows.size < min_dots { fail Problem.too_few(rows.size) }
  if rows.size > max_dots { fail Problem.too_many(rows.size) }
  scales = Scales { x: scale_for(xs), y: scale_for(ys) }
  dots = List.filled_by(xs.size, i => Dot {
    x: on_grid(xs[i], scales.x.decimals()),
    y: on_grid(ys[i], scales.y.decimals()),
  })

  dataset = Dataset { x_name, y_name, scales, dots }
  if dataset.cloud() is not none { return dataset }
  if not (varies(rows, 0, xs) and varies(rows, 1, ys)) { fail Problem.no_spread }
  fail Problem.too_little_spread(if x_has_spread(dataset) { y_name } else { x_name })
}

// Numbers with very many digits can differ, and still be read as the same float.
fn varies(rows: [Row], column: Size, numbers: [F64]) -> Bool {
  numbers.min() != numbers.max()
    or Set.of(rows.map(row => significant_digits(row.cells[column]))).size > 1
}

// Whether x could be plotted against itself.
fn x_has_spread(dataset: Dataset) -> Bool {
  scales = Scales { x: dataset.scales.x, y: dataset.scales.x }
  dots = dataset.dots.map(dot => Dot { x: dot.x, y: dot.x })
  Dataset { ..dataset, scales, dots }.cloud() is not none
}

fn split_rows(text: Str) -> List<Row> {
  var rows = List<Row>()
  for index, line in text.lines() {
    trimmed = unicode.trim(line)
    separator = separators.first_where(byte => trimmed.has(byte))
    cells = split_cells(trimmed, separator)
    if cells.all(cell => cell.is_empty()) { continue }
    rows.push(Row {
      line_number: index + 1,
      text: trimmed,
      had_tab: line.has('\t'),
      separator,
      cells,
    })
  }

  rows
}

fn split_cells(line: Str, separator: csv.Separator?) -> List<Text> {
  bare = without_brackets(line) else line
  byte = separator else return bare.words().list().map(word => "{word}")

  // A stray quote, as in a heading that gives inches, is taken as it is.
  rows = csv.rows(bare, byte) catch _ {
    [bare.split_text("{Char(byte)}").list().map(cell => "{cell}")]
  }

  rows.flatten().map(cell => "{unicode.trim(cell)}")
}

// The first row names the columns if neither of its cells could be a number. One that can't be
// read has to be refused, since taking it for a name would lose a pair.
fn take_heading(edit rows: List<Row>) -> (Text, Text)? {
  first = try rows.first()

  // A name may have a semicolon in it, so the row below is a better guide to the separator.
  like_next = if rows.get(1)?.separator is some(byte) { split_cells(first.text, byte) } else { [] }
  [x, y] = (if like_next.size == 2 { like_next } else { first.cells }) else return none
  if [x, y].any(cell => cell.is_empty() or could_be_number(cell)) { return none }
  names = (shortened(x), shortened(y))
  _ = rows.remove(0)
  names
}

fn shortened(name: Str) -> Text {
  if name.size <= max_name_bytes { name } else { "{name.first_bytes(max_name_bytes)}…" }
}

// If decimals are written with both commas and points, either may really be marking thousands.
fn refuse_unclear_marks(rows: [Row]) fails Problem {
  marks: [Ascii; 2] = [',', '.']
  if not marks.all(mark => rows.any(row => row.cells.any(cell => cell.has(mark)))) { return }
  for row in rows {
    for cell in row.cells {
      if marks.any(mark => is_in_thousands(cell, mark)) {
        fail Problem.unclear(row.line_number, cell)
      }
    }
  }
}

fn read_number(cell: Str, line_number: Int, comma: Comma) -> F64 fails Problem {
  if cell.is_empty() { fail Problem.not_a_pair(line_number) }
  number = parse_number(cell, comma) else fail Problem.not_a_number(line_number, cell)
  if number.abs().round() > F64(max_coordinate) { fail Problem.too_large(line_number) }
  number
}
