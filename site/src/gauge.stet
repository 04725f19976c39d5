// Tells a search roughly how far some rounded dots are from having a cloud's five figures.
import vectors { vec2 }
import ./cloud { Cloud }
import ./dots { Dot }
import ./plane { Plane, Point }
import ./sides { Gaps }

// This is in nudges, and keeps a column that's right from being given up lightly.
const cost_of_a_wrong_column = 1.5

// The sums from which the figures follow, in the plot's coordinates.
pub data Sums { x: F64 = 0.0, y: F64 = 0.0, xx: F64 = 0.0, yy: F64 = 0.0, xy: F64 = 0.0 }

// This writes in place, since making a record at every step would slow a search in a browser.
pub fn Sums.set_to_swapped(edit self, before: Sums, gone: Point, added: Point) {
  @x = before.x + added.x - gone.x
  @y = before.y + added.y - gone.y
  @xx = before.xx + added.x * added.x - gone.x * gone.x
  @yy = before.yy + added.y * added.y - gone.y * gone.y
  @xy = before.xy + added.x * added.y - gone.x * gone.y
}

// `slack` is how far a column's mean or spread can stray and still show the same digits, and
// `nudge` is about how far one change of side takes it.
pub type Gauge { pub readonly plane: Plane, count: F64, slack: Point, nudge: Point }

pub fn Gauge.new(cloud: Cloud, gaps: Gaps) -> Gauge {
  (plane, count) = (Plane.of(cloud), F64(cloud.dots.size))
  spreads = vec2(F64(plane.x.spread), F64(plane.y.spread))
  steps = vec2(F64(cloud.scales.x.step), F64(cloud.scales.y.step))
  Gauge {
    plane,
    count,
    slack: vec2(0.5, 0.5).over(spreads),
    nudge: vec2(F64(gaps.x), F64(gaps.y)).over(spreads.times(steps)) / count,
  }
}

pub fn Gauge.sums_of(self, dots: [Dot]) -> Sums {
  var sums = Sums {}
  for dot in dots {
    sums.set_to_swapped(copy sums, vec2(0.0, 0.0), @plane.point(dot))
  }

  sums
}

// How far the figures are from showing their digits, in nudges.
pub fn Gauge.miss(self, sums: Sums) -> F64 {
  (mean_x, mean_y) = (sums.x / @count, sums.y / @count)
  spread_x = (max(sums.xx - sums.x * mean_x, 1e-9) / (@count - 1.0)).sqrt()
  spread_y = (max(sums.yy - sums.y * mean_y, 1e-9) / (@count - 1.0)).sqrt()
  correlation = (sums.xy - sums.x * mean_y) / (@count - 1.0) / spread_x / spread_y
  column_miss(mean_x, spread_x, @slack.x, @nudge.x)
    + column_miss(mean_y, spread_y, @slack.y, @nudge.y)
    + excess(correlation - @plane.correlation, 0.0005, max(@nudge.x, @nudge.y))
}

fn column_miss(mean: F64, spread: F64, slack: F64, nudge: F64) -> F64 {
  miss = excess(mean, slack, nudge) + excess(spread - 1.0, slack, nudge)
  if miss > 0.0 { miss + cost_of_a_wrong_column } else { 0.0 }
}

// A hair is let off, since a figure may have to lie on the very edge of its digits.
fn excess(error: F64, slack: F64, nudge: F64) -> F64 {
  max((error.abs() - slack) / nudge - 0.001, 0.0)
}
