// Tells whether a paste's first row names its columns.
import csv
import ./numerals { could_be_number }
import ./rows { Row, split_cells }

const max_name_bytes = 40

pub data Heading { x_name: Text, y_name: Text, separator: csv.Separator? }

// The first row is a heading if neither of its cells could be a number. One that can't be read,
// such as $120, has to be refused, since taking it for a name would lose a pair.
pub fn heading_of(rows: [Row]) -> Heading? {
  first = try rows.first()

  // A name may have a semicolon in it, so the row below is a better guide to the separator.
  like_next = if rows.get(1)?.separator is some(byte) {
    split_cells(first.text(), byte)
  } else {
    []
  }

  [x, y] = (if like_next.size == 2 { like_next } else { first.cells }) else return none
  if [x, y].any(cell => cell.is_empty() or could_be_number(cell)) { return none }
  Heading { x_name: shortened(x), y_name: shortened(y), separator: first.separator }
}

fn shortened(name: Str) -> Text {
  if name.size <= max_name_bytes { name } else { "{name.first_bytes(max_name_bytes)}…" }
}
