// Reads pairs of numbers as people paste them, from a spreadsheet, a CSV file or a textbook.
import ./dataset { Dataset }
import ./dots { Dot, Scales, max_coordinate, max_dots, min_dots }
import ./figures { Totals }
import ./grid { on_grid, scale_for }
import ./heading { heading_of }
import ./layout { Layout }
import ./numerals { Comma, parse_number, significant_digits }
import ./paste_problem { Problem }
import ./rows { Row, split_rows }

pub fn read_pairs(text: Str) -> Dataset fails Problem {
  all_rows = split_rows(text)
  heading = heading_of(all_rows)
  rows = if heading is none { all_rows[..] } else { all_rows[1..] }
  (xs, ys) = read_columns(rows, Layout.of(heading, rows))
  if rows.size < min_dots { fail Problem.too_few(rows.size) }
  if rows.size > max_dots { fail Problem.too_many(rows.size) }

  scales = Scales { x: scale_for(xs), y: scale_for(ys) }
  dots = List.filled_by(xs.size, i => Dot {
    x: on_grid(xs[i], scales.x.grid_decimals()),
    y: on_grid(ys[i], scales.y.grid_decimals()),
  })

  (x_name, y_name) = (heading?.x_name else "x", heading?.y_name else "y")
  dataset = Dataset { x_name, y_name, scales, dots }
  if dataset.cloud() is not none { return dataset }

  // A spread shows as zero.
  if not (varies(rows, 0, xs) and varies(rows, 1, ys)) { fail Problem.no_spread }
  does_x_spread_show = Totals.of(dots).spread_x(scales) > 0
  fail Problem.too_little_spread(if does_x_spread_show { y_name } else { x_name })
}

// Each row gives one number to each column, or the paste is refused.
fn read_columns(rows: [Row], layout: Layout) -> (List<F64>, List<F64>) fails Problem {
  var xs = List<F64>(), ys = List<F64>()
  for row in rows {
    if layout.is_one_cell(row) { fail Problem.not_a_pair(row.line_number) }
    [x, y] = row.cells else fail Problem.not_a_pair(row.line_number)
    xs.push(read_number(x, row.line_number, layout.comma))
    ys.push(read_number(y, row.line_number, layout.comma))
  }

  if layout.unclear_cell(rows) is some((line_number, cell)) {
    fail Problem.unclear(line_number, cell)
  }

  (xs, ys)
}

fn read_number(cell: Str, line_number: Int, comma: Comma) -> F64 fails Problem {
  if cell.is_empty() { fail Problem.not_a_pair(line_number) }
  number = parse_number(cell, comma) else fail Problem.not_a_number(line_number, cell)
  if number.abs().round() > F64(max_coordinate) { fail Problem.too_large(line_number) }
  number
}

// Numbers with very many digits can differ, and still be read as the same float.
fn varies(rows: [Row], column: Size, numbers: [F64]) -> Bool {
  numbers.min() != numbers.max()
    or Set.of(rows.map(row => significant_digits(row.cells[column]))).size > 1
}
