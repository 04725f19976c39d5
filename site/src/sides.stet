// The ways to round a number to a file's decimals. It has a side below it and a side above, unless
// it needs no rounding or one of those is off the grid.
import ./dots { Coordinate, Dot, Scales }
import ./file_decimals { FileDecimals, last_digit }

// How many grid lines there are between a number's two sides, in each column.
pub data Gaps { x: Int, y: Int }

pub fn Gaps.of(scales: Scales, decimals: FileDecimals) -> Gaps {
  Gaps { x: last_digit(scales.x, decimals.x), y: last_digit(scales.y, decimals.y) }
}

pub fn Gaps.nearer_sides(self, saved: Dot) -> Dot {
  Dot { x: nearer_side(saved.x, @x), y: nearer_side(saved.y, @y) }
}

// `rounded` is a rounding of `saved`. A number that has no other side stays where it is.
pub fn Gaps.other_sides(self, rounded: Dot, saved: Dot) -> Dot {
  Dot { x: other_side(rounded.x, saved.x, @x), y: other_side(rounded.y, saved.y, @y) }
}

// How far a number is along the way from the side below it to the side above, from 0 to 1.
pub fn share_of_gap(saved: Coordinate, gap: Int) -> F64 { F64(saved.floor_mod(gap)) / F64(gap) }

fn nearer_side(saved: Coordinate, gap: Int) -> Coordinate {
  below = saved - saved.floor_mod(gap)
  (nearer, farther) = if share_of_gap(saved, gap) < 0.5 {
    (below, below + gap)
  } else {
    (below + gap, below)
  }

  Coordinate.of(nearer) else farther
}

fn other_side(rounded: Coordinate, saved: Coordinate, gap: Int) -> Coordinate {
  if rounded == saved { return rounded }
  Coordinate.of(if rounded < saved { rounded + gap } else { rounded - gap }) else rounded
}
