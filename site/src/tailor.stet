// Shifts and stretches a doodle until dots on its lines would have the cloud's figures. On the
// plot, that means a center at the origin, spreads of one, and the cloud's correlation.
import vectors { vec2 }
import ./doodle { Doodle }
import ./plane { Point }

// No direction is stretched over five times as much as the one across it. Beyond that, the wobble
// in a straight line would fill the plot, or a dolphin would be squashed into a line that the dots
// could be said to fit.
const max_distortion = 5.0

// At this much crowding, dots are three times as close in two corners as in the other two.
const max_crowding = 0.5

// With fewer dots than this, full crowding would leave gaps in the sparse corners.
const plenty_of_dots = 200.0

// `spots` has a place on the doodle for each dot.
pub data Pattern { doodle: Doodle, spots: List<Point> }

// Crowding the dots accounts for as much of the correlation as it can, since that leaves the shape
// alone. If the doodle `may_lean`, a diagonal stretch accounts for the rest.
pub fn tailor(drawn: Doodle, dot_count: Size, correlation: F64, may_lean: Bool) -> Pattern {
  // The spots are spaced on a rough fitting, so that the stretch doesn't leave them uneven.
  rough = Moments.of(drawn.even_spots(400))
  fitted = drawn.map(point => rough.standardize(point))
  limit = max_crowding * min(F64(dot_count) / plenty_of_dots, 1.0).powi(2)
  crowding = crowding_for(fitted, correlation).clamp(-limit, limit)
  spots = crowded_spots(fitted, dot_count, crowding).map(spot => rough.restore(spot))

  moments = Moments.of(spots)
  upright = Pattern { doodle: drawn, spots }.map(point => moments.standardize(point))
  if not may_lean { return upright }
  upright.map(point => lean(point, moments.correlation, correlation))
}

fn Pattern.map(self, change: fn(Point) -> Point) -> Pattern {
  Pattern { doodle: @doodle.map(change), spots: @spots.map(spot => change(spot)) }
}

// Positive crowding favors the top right and the bottom left, which raises the correlation.
fn crowded_spots(doodle: Doodle, count: Size, crowding: F64) -> List<Point> {
  doodle.spots(count, point => 1.0 + crowding * (2.0 * point.x * point.y).tanh())
}

fn crowding_for(doodle: Doodle, correlation: F64) -> F64 {
  var low = -max_crowding, high = max_crowding
  for _ in 0..8 {
    middle = (low + high) / 2.0
    reached = Moments.of(crowded_spots(doodle, 400, middle)).correlation
    if reached < correlation { low = middle } else { high = middle }
  }

  (low + high) / 2.0
}

// Stretches along the two diagonals, so as to change one correlation into another while both
// spreads stay at one.
fn lean(point: Point, from: F64, to: F64) -> Point {
  ratio = (elongation(to) / elongation(from)).clamp(1.0 / max_distortion, max_distortion)
  across = (2.0 / (ratio * ratio * (1.0 + from) + 1.0 - from)).sqrt()
  rising = (point.x + point.y) / 2.0 * across * ratio
  falling = (point.x - point.y) / 2.0 * across
  vec2(rising + falling, rising - falling)
}

// How much longer a cloud is along the rising diagonal than along the falling one.
fn elongation(correlation: F64) -> F64 {
  short_of_a_line = correlation.clamp(-0.9999, 0.9999)
  ((1.0 + short_of_a_line) / (1.0 - short_of_a_line)).sqrt()
}

type Moments { center: Point, spread: Point, correlation: F64 }

fn Moments.of(points: [Point]) -> Moments {
  count = F64(points.size)
  center = vec2(points.sum(point => point.x), points.sum(point => point.y)) / count
  offsets = points.map(point => point - center)
  xx = offsets.sum(offset => offset.x * offset.x) / (count - 1.0)
  yy = offsets.sum(offset => offset.y * offset.y) / (count - 1.0)
  xy = offsets.sum(offset => offset.x * offset.y) / (count - 1.0)

  // A thin shape counts as thicker than it is, which limits how far it's stretched.
  least = max(max(xx, yy).sqrt() / max_distortion, 1e-6)
  spread = vec2(max(xx.sqrt(), least), max(yy.sqrt(), least))
  Moments { center, spread, correlation: xy / (spread.x * spread.y) }
}

fn Moments.standardize(self, point: Point) -> Point { (point - @center).over(@spread) }
fn Moments.restore(self, point: Point) -> Point { point.times(@spread) + @center }
