// The plot's own coordinates, in which the means are at the origin, each spread is one unit long
// and y points up. They follow from the figures, so every arrangement of a cloud shares them.
import vectors { Vec2, vec2 }
import ./cloud { Cloud }
import ./dots { Coordinate, Dot, Scale, fine_grid }
import ./writing { decimal_text }

pub type Point = Vec2<F64>

pub data Axis { mean: Int, spread: Int, scale: Scale }
pub data Plane { x: Axis, y: Axis, correlation: F64 }

pub fn Plane.of(cloud: Cloud) -> Plane {
  figures = cloud.figures
  Plane {
    x: Axis { mean: figures.mean_x, spread: figures.spread_x, scale: cloud.scales.x },
    y: Axis { mean: figures.mean_y, spread: figures.spread_y, scale: cloud.scales.y },
    correlation: F64(figures.correlation) / 1000.0,
  }
}

pub fn Plane.point(self, dot: Dot) -> Point { vec2(@x.position(dot.x), @y.position(dot.y)) }

// The nearest dot on the grid, or none if the point is beyond its edge.
pub fn Plane.dot(self, point: Point) -> Dot? {
  Dot { x: try @x.coordinate(point.x), y: try @y.coordinate(point.y) }
}

// Whether the grid's lines are too far apart for the dots to creep.
pub fn Plane.is_coarse(self) -> Bool {
  [@x, @y].any(axis => axis.spread * axis.scale.step < fine_grid)
}

fn Axis.coordinate(self, position: F64) -> Coordinate? {
  exact = (F64(@mean) + position * F64(@spread)) * F64(@scale.step)
  Coordinate.of(try exact.round().to_int())
}

fn Axis.position(self, coordinate: Int) -> F64 {
  (F64(coordinate) / F64(@scale.step) - F64(@mean)) / F64(@spread)
}

pub fn points_of(cloud: Cloud) -> List<Point> {
  plane = Plane.of(cloud)
  cloud.dots.map(dot => plane.point(dot))
}

// How far the plot extends on each side of the means, unless something lies beyond that.
pub const usual_reach = 2.5

pub fn reach_for(points: [Point]) -> F64 {
  farthest = points.map(point => point.max_abs_component()).max() else 0.0
  max(usual_reach, farthest * 1.06)
}

pub data Tick { key label: Text, position: F64 }

// The round numbers to mark on an axis, leaving out any that would crowd a corner.
pub fn Axis.ticks(self, reach: F64) -> List<Tick> {
  half_span = (F64(@spread) * reach * 0.84).to_int() else panic("a plot's span fits in an Int")
  gap = round_gap(half_span / 4)
  places = max(@scale.places - gap.ilog10(), 0)
  var ticks = List<Tick>()
  for multiple in (@mean - half_span).ceil_div(gap)..=(@mean + half_span).floor_div(gap) {
    value = multiple * gap
    label = decimal_text(value / 10.pow(@scale.places - places), places)
    ticks.push(Tick { label, position: F64(value - @mean) / F64(@spread) })
  }

  ticks
}

// The first of 1, 2, 5, 10, 20, 50 and so on that's at least `least`.
fn round_gap(least: Int) -> Int {
  power = 10.pow(max(least, 1).ilog10())
  [power, 2 * power, 5 * power].first_where(gap => gap >= least) else (10 * power)
}

test "ticks fall on round numbers, and have only the decimals that they need" {
  axis = Axis { mean: 25, spread: 50, scale: Scale { places: 2, step: 1_000 } }
  expect axis.ticks(2.5).map(tick => (tick.label, tick.position))
    == [("-0.5", -1.5), ("0.0", -0.5), ("0.5", 0.5), ("1.0", 1.5)]
  expect axis.position(100_000) == 1.5
}

expect reach_for([vec2(1.0, -2.0)]) == 2.5
expect reach_for([vec2(1.0, -9.0)]) > 9.0
