// Tries every rounding of a few dots, for the searches to be compared with.
import ./cloud { Cloud }
import ./dots { Coordinate, Dot, Scales }

// Every way to round a column to whole numbers that keeps its mean and spread.
fn ways_for(column: [Coordinate], cloud: Cloud, is_x: Bool) -> List<List<Coordinate>> {
  scale = if is_x { cloud.scales.x } else { cloud.scales.y }
  wanted = if is_x {
    (cloud.figures.mean_x, cloud.figures.spread_x)
  } else {
    (cloud.figures.mean_y, cloud.figures.spread_y)
  }

  one = 10.pow(scale.grid_decimals())
  var ways = List<List<Coordinate>>()
  for bits in 0..(1 << column.size) {
    way: List<Coordinate> = List.filled_by(column.size, i => {
      one * (if (bits >> i) & 1 == 1 { column[i].ceil_div(one) } else { column[i].floor_div(one) })
    })

    twice =
      Cloud.of(way.map(it => Dot { x: it, y: it }), Scales { x: scale, y: scale }) else continue
    if (twice.figures.mean_x, twice.figures.spread_x) == wanted { ways.push(way) }
  }

  ways
}

// Whether some rounding to whole numbers keeps the five figures, and is wanted.
pub fn has_a_way(cloud: Cloud, is_wanted: fn(Cloud) -> Bool) -> Bool {
  ys = ways_for(cloud.dots.map(dot => dot.y), cloud, false)
  ways_for(cloud.dots.map(dot => dot.x), cloud, true).any(x => ys.any(y => {
    cloud.rearranged(List.filled_by(x.size, i => Dot { x: x[i], y: y[i] })) is some(way)
      and is_wanted(way)
  }))
}
