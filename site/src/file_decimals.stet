// How many decimals a downloaded file gives each column.
import ./cloud { Cloud }
import ./dots { Coordinate, Dot, Scale, Scales }

pub data FileDecimals { x: Int, y: Int }

// These write every dot just as it's saved.
pub fn FileDecimals.of_grid(scales: Scales) -> FileDecimals {
  FileDecimals { x: scales.x.grid_decimals(), y: scales.y.grid_decimals() }
}

// How many grid lines the last of so many decimals is worth.
pub fn last_digit(scale: Scale, decimals: Int) -> Int {
  require 0 <= decimals <= scale.grid_decimals()
  claim result == 10.power(scale.grid_decimals() - decimals), result >= 1

  10.pow(scale.grid_decimals() - decimals)
}

spec fn is_exact(number: Coordinate, scale: Scale, decimals: Int) -> Bool {
  0 <= decimals <= scale.grid_decimals()
    and number % 10.power(scale.grid_decimals() - decimals) == 0
}

// Whether these decimals write every dot exactly.
pub spec fn are_exact(dots: [Dot], scales: Scales, decimals: FileDecimals) -> Bool {
  every dot in dots {
    is_exact(dot.x, scales.x, decimals.x) and is_exact(dot.y, scales.y, decimals.y)
  }
}

// More decimals only add zeros.
pub proof fn more_are_exact(dots: [Dot], scales: Scales, fewer: FileDecimals, more: FileDecimals) {
  require are_exact(dots, scales, fewer)
  require fewer.x <= more.x <= scales.x.grid_decimals(),
    fewer.y <= more.y <= scales.y.grid_decimals()
  claim are_exact(dots, scales, more)

  prove every dot in dots {
    is_exact(dot.x, scales.x, more.x) and is_exact(dot.y, scales.y, more.y)
  } by {
    stays_exact(dot.x, scales.x, fewer.x, more.x)

    // The other column goes the same way.
    stays_exact(dot.y, scales.y, fewer.y, more.y)
  }
}

proof fn stays_exact(number: Coordinate, scale: Scale, fewer: Int, more: Int) {
  require is_exact(number, scale, fewer), fewer <= more <= scale.grid_decimals()
  claim is_exact(number, scale, more)

  power_of_sum(10, more - fewer, scale.grid_decimals() - more)
}

// The fewest decimals that write each column exactly.
pub fn own_decimals(cloud: Cloud) -> FileDecimals {
  claim are_exact(cloud.dots, cloud.scales, result)
  claim not are_exact(cloud.dots, cloud.scales, FileDecimals { x: result.x - 1, y: result.y })
  claim not are_exact(cloud.dots, cloud.scales, FileDecimals { x: result.x, y: result.y - 1 })

  FileDecimals {
    x: fewest_for(cloud.dots.map(dot => dot.x), cloud.scales.x),
    y: fewest_for(cloud.dots.map(dot => dot.y), cloud.scales.y),
  }
}

fn fewest_for(column: [Coordinate], scale: Scale) -> Int {
  var decimals = scale.grid_decimals()
  while decimals > 0 {
    digit = last_digit(scale, decimals - 1)
    if column.any(number => number % digit != 0) { break }
    decimals -= 1
  }

  decimals
}
