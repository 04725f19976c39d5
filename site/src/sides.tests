import ./dots { max_coordinate }

// A number's nearer side and its other one, when they're ten grid lines apart.
fn sides_of(number: Coordinate) -> (Int, Int) {
  (gaps, saved) = (Gaps { x: 10, y: 1 }, Dot { x: number, y: 7 })
  nearer = gaps.nearer_sides(saved)
  other = gaps.other_sides(nearer, saved)
  expect nearer.y == 7 and other.y == 7 and gaps.other_sides(other, saved) == nearer
  (nearer.x, other.x)
}

test sides_of {
  14              => (10, 20)
  15              => (20, 10)
  -15             => (-10, -20)
  -16             => (-20, -10)
  20              => (20, 20)
  max_coordinate  => (999_999_999_990, 999_999_999_990)
  -max_coordinate => (-999_999_999_990, -999_999_999_990)
}
