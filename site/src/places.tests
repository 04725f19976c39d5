import ./paste_problem { Problem }
import ./pasting { read_pairs }
import ./writing { decimal_text, named_figures }

fn figures(text: Str) -> List<Text>? fails Problem {
  cloud = try read_pairs(text).cloud()
  named_figures(cloud.figures, cloud.scales).map(figure => figure.text)
}

test "the figures have digits to suit the size of the spread" {
  expect figures("0.001 10000\n0.002 30000\n0.003 20000")
    == ["0.00200", "20000", "0.00100", "10000", "0.500"]
}

// The spread that's displayed for a column, whose numbers are separated by spaces.
fn shown_spread(column: Str) -> Text? fails Problem {
  lines = column.words().list().map(word => "{word} {word}")
  shown = try (figures(lines.join("\n")) catch :too_little_spread(_) { none })
  expect shown[2] == shown[3]
  shown[2]
}

test shown_spread {
  "0.3 1.3 2.3"                            => "1.00"
  "0 0.999999 1.999998"                    => "1.000"
  "0.1 0.2 0.3"                            => "0.100"
  "0 0.099999 0.199998"                    => "0.1000"
  "0 999.999 1999.998"                     => "1000.00"
  "0.3 1000.3 2000.3"                      => "1000"
  // The figures have no more places than the grid has decimals.
  "1e-12 2e-12 3e-12"                      => "0.000000000001"
  "9999999997 9999999998 9999999999"       => "1.00"
  "99999999997 99999999998 99999999999"    => "1.0"
  "999999999997 999999999998 999999999999" => "1"
  // This spread would show as 0.
  "1e11 1e11 1e11 1e11 100000000001"       => none
}

test "the places change just at a power of ten, wherever the column lies" (middle: i32) {
  // These count millionths. Three evenly spaced numbers have their spacing as their spread.
  (edge, places_below, places_from) = each(
    (1_000, 6, 5),
    (100_000, 4, 3),
    (1_000_000, 3, 2),
    (10_000_000, 2, 2),
    (1_000_000_000, 2, 0),
  )
  for (spread, places) in [(edge - 1, places_below), (edge, places_from), (edge + 1, places_from)] {
    lines = [-1, 0, 1].map(side => "{decimal_text(middle + side * spread, 6)} {side}")
    expect read_pairs(lines.join("\n")).scales.x.places == places
  }
}
