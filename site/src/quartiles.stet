// What the five figures leave free to differ: each column's extremes and quartiles.
import ./dots { Coordinate, Step }
import ./figures { is_nearest, mean }

// Each counts the last digit that's displayed, as a mean does.
pub data Quartiles { least: Int, lower: Int, median: Int, upper: Int, greatest: Int }

// A spreadsheet's QUARTILE.INC, times four to keep it whole. It goes `quarters` fourths of the way
// from the first number to the last, and in a straight line between two neighbors.
spec fn quadrupled_quartile(ascending: [Coordinate], quarters: Int) -> Int {
  require ascending.size >= 1, 0 <= quarters <= 4

  way = quarters * (ascending.size - 1)
  (below, above) = (ascending[way / 4], ascending[(way + 3) / 4])
  4 * below + way % 4 * (above - below)
}

pub spec fn are_quartiles_of(quartiles: Quartiles, column: [Coordinate], step: Step) -> Bool {
  ascending = column.sorted()
  column.size >= 1
    and is_nearest(quartiles.least, quadrupled_quartile(ascending, 0), 4 * step)
    and is_nearest(quartiles.lower, quadrupled_quartile(ascending, 1), 4 * step)
    and is_nearest(quartiles.median, quadrupled_quartile(ascending, 2), 4 * step)
    and is_nearest(quartiles.upper, quadrupled_quartile(ascending, 3), 4 * step)
    and is_nearest(quartiles.greatest, quadrupled_quartile(ascending, 4), 4 * step)
}

pub fn Quartiles.of(column: [Coordinate], step: Step) -> Quartiles {
  require column.size >= 1
  claim are_quartiles_of(result, column, step)

  // No number is beyond the extremes that are shown, by more than their rounding.
  claim every number in column {
    (2 * result.least - 1) * step <= 2 * number <= (2 * result.greatest + 1) * step
  }

  ascending = column.sorted()
  Quartiles {
    least: quartile(ascending, 0, step),
    lower: quartile(ascending, 1, step),
    median: quartile(ascending, 2, step),
    upper: quartile(ascending, 3, step),
    greatest: quartile(ascending, 4, step),
  }
}

// A quartile is a mean of four, in which the nearer of two neighbors is counted more often.
fn quartile(ascending: [Coordinate], quarters: Int, step: Step) -> Int {
  require ascending.size >= 1, 0 <= quarters <= 4
  claim is_nearest(result, quadrupled_quartile(ascending, quarters), 4 * step)

  way = quarters * (ascending.size - 1)
  (index, part) = (way / 4, way % 4)
  next = if part == 0 { index } else { index + 1 }
  mean((4 - part) * ascending[index] + part * ascending[next], 4, step)
}

pub fn Quartiles.in_order(self) -> List<Int> { [@least, @lower, @median, @upper, @greatest] }
