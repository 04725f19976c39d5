// Dots lie on a fine grid of whole numbers, so that their sums are exact however often they move.
//
// A column has three counts of digits after the point. Its *places* are what its figures show, its
// *grid decimals* are what its dots have, and its *file decimals* are what a download gives them.
import json { Json }

// Up to these limits, every product that the five figures need fits in an i128.
pub const max_coordinate = 999_999_999_999
pub const max_dots = 2_000

// With fewer grid lines than this to a spread, a small move may be rounded away.
pub const fine_grid = 250

// A move takes three dots.
pub const min_dots = 3

pub type Coordinate = Int where -max_coordinate <= it <= max_coordinate
pub data Dot is Json { x: Coordinate, y: Coordinate }

pub type Places = Int where 0 <= it <= 12
pub type Step = Int where 1 <= it <= 1_000_000_000_000

// How one axis is written. Its figures show `places` decimals, and their last digit is worth `step`
// grid lines, which is a power of ten. With 2 places and a step of 1,000, 5426310 means 54.2631.
pub data Scale is Json { places: Places, step: Step }
pub data Scales is Json { x: Scale, y: Scale }

// This is only false if a saved scale has been damaged.
pub fn Scale.is_decimal(self) -> Bool {
  claim result == any zeros in 0..=12 { @step == 10.power(zeros) }

  for zeros in 0..=12 {
    if @step == 10.pow(zeros) { return true }
  }

  false
}

pub fn Scale.grid_decimals(self) -> Int { @places + @step.ilog10() }

pub fn Scale.value(self, coordinate: Coordinate) -> F64 {
  F64.from_decimal(coordinate, -@grid_decimals())
}
