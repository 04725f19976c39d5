// Chooses how many places a column's figures show. This is all in whole numbers, since floats
// would make the spread of 0.3, 1.3 and 2.3 a little less than one.
import ./dots { Coordinate, Places }
import ./exact { floor_root_of_ratio }

// Whether the sample standard deviation is at least `least`.
spec fn spread_reaches(column: [Coordinate], least: Int) -> Bool {
  n = column.size
  n * column.sum(it => it * it) - column.sum() * column.sum() >= n * (n - 1) * least * least
}

// Figures have two places, none if the spread is in the thousands, and for a spread below one,
// enough to show three of its digits. They never have more than the grid has. The column is counted
// in grid lines, so with 3 `grid_decimals`, 1300 means 1.3.
pub fn places_for(column: [Coordinate], grid_decimals: Places) -> Places {
  require column.size >= 2
  spec one = 10.power(grid_decimals)
  claim result <= grid_decimals
  claim if spread_reaches(column, 1_000 * one) {
    result == 0
  } else if spread_reaches(column, one) {
    result == min(2, grid_decimals)
  } else {
    last_digit = 10.power(grid_decimals - result)
    (spread_reaches(column, 100 * last_digit) or result == grid_decimals)
      and not spread_reaches(column, 1_000 * last_digit)
  }

  spread = whole_spread(column)
  if spread >= 1_000 * 10.pow(grid_decimals) { return 0 }
  var places: Places = min(2, grid_decimals)
  while places < grid_decimals and spread < 100 * 10.pow(grid_decimals - places) { places += 1 }

  places
}

// The spread, rounded down.
fn whole_spread(column: [Coordinate]) -> i128 {
  require column.size >= 2
  claim every least: Size { (result >= least) == spread_reaches(column, least) }

  n = column.size
  var sum: i128 = 0, squares: i128 = 0
  for number in column {
    sum += number
    squares += i128(number) * number
  }

  floor_root_of_ratio(squares * n - sum * sum, i128(n) * (n - 1))
}
