import ./helpers { cloud_of, sample_cloud }

// The own decimals of a column, whose numbers are separated by spaces.
fn own_of(column: Str) -> Int {
  words = column.words().list()
  across = own_decimals(cloud_of(List.filled_by(3, i => "{words[i]} {i}").join("\n")))
  up = own_decimals(cloud_of(List.filled_by(3, i => "{i} {words[i]}").join("\n")))
  expect across == FileDecimals { x: up.y, y: 0 } and up.x == 0
  across.x
}

test own_of {
  "1.5 2.25 3"                  => 2
  "1.0 2.0 30.0"                => 0
  "100 2000 30000"              => 0
  "0 -0.125 4"                  => 3
  "0.381100 1.524400 3.429900"  => 4
  "1 2 3.123456789"             => 9
  "1e-12 2e-12 3e-12"           => 12
  "999999999999 0 -99999999999" => 0
}

expect own_decimals(sample_cloud(:sleep)) == FileDecimals { x: 2, y: 1 }
