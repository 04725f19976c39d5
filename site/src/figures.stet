// The five summary figures, rounded exactly to the digits that the page shows.
import ./dots { Dot, Scales, Step }
import ./exact { divide_product, is_nearest_root, nearest_root, only_one_root }

// Each figure counts its last displayed digit, so a mean of 54.26 is 5426. A spread is a sample
// standard deviation, and the correlation is Pearson's, in thousandths.
pub data Figures { mean_x: Int, mean_y: Int, spread_x: Int, spread_y: Int, correlation: Int }

// The sums from which the figures follow.
pub data Totals {
  count: Int = 0,
  x: i128 = 0,
  y: i128 = 0,
  xx: i128 = 0,
  yy: i128 = 0,
  xy: i128 = 0,
}

// The same sums for claims, where numbers have no limit.
pub spec data Sums { count: Int, x: Int, y: Int, xx: Int, yy: Int, xy: Int }

pub spec fn Totals.sums(self) -> Sums {
  Sums { count: @count, x: @x, y: @y, xx: @xx, yy: @yy, xy: @xy }
}

pub spec fn sums_of(dots: [Dot]) -> Sums {
  Sums {
    count: dots.size,
    x: dots.sum(dot => dot.x),
    y: dots.sum(dot => dot.y),
    xx: dots.sum(dot => dot.x * dot.x),
    yy: dots.sum(dot => dot.y * dot.y),
    xy: dots.sum(dot => dot.x * dot.y),
  }
}

// Whether someone who worked out all five figures from these dots would get these digits. The rules
// are stated by this, and it calls none of the page's own code.
pub spec fn are_figures_of(figures: Figures, dots: [Dot], scales: Scales) -> Bool {
  describes(figures, sums_of(dots), scales)
}

// The textbook's formulas, multiplied out: each figure is within half a digit of its true value.
pub spec fn describes(figures: Figures, sums: Sums, scales: Scales) -> Bool {
  opaque
  n = sums.count
  (step_x, step_y) = (scales.x.step, scales.y.step)
  xx = n * sums.xx - sums.x * sums.x
  yy = n * sums.yy - sums.y * sums.y
  xy = n * sums.xy - sums.x * sums.y
  strength = if xy < 0 { -figures.correlation } else { figures.correlation }

  n >= 2
    and xx > 0
    and yy > 0
    and is_nearest(figures.mean_x, sums.x, n * step_x)
    and is_nearest(figures.mean_y, sums.y, n * step_y)
    and is_nearest_root(figures.spread_x, xx, n * (n - 1) * step_x * step_x)
    and is_nearest_root(figures.spread_y, yy, n * (n - 1) * step_y * step_y)
    and is_nearest_root(strength, 1_000_000 * xy * xy, xx * yy)
}

// A half rounds away from zero.
pub spec fn is_nearest(whole: Int, top: Int, bottom: Int) -> Bool {
  excess = 2 * (whole * bottom - top)
  if top >= 0 { -bottom < excess <= bottom } else { -bottom <= excess < bottom }
}

// The rounding leaves no choice, even at a half.
proof fn only_one_answer(one: Figures, other: Figures, sums: Sums, scales: Scales) {
  require describes(one, sums, scales), describes(other, sums, scales)

  about describes(one, sums, scales), describes(other, sums, scales)
  claim one == other

  n = sums.count
  (xx, yy) = (n * sums.xx - sums.x * sums.x, n * sums.yy - sums.y * sums.y)
  xy = n * sums.xy - sums.x * sums.y
  only_one_nearest(one.mean_x, other.mean_x, sums.x, n * scales.x.step)
  only_one_nearest(one.mean_y, other.mean_y, sums.y, n * scales.y.step)
  only_one_root(one.spread_x, other.spread_x, xx, n * (n - 1) * scales.x.step * scales.x.step)
  only_one_root(one.spread_y, other.spread_y, yy, n * (n - 1) * scales.y.step * scales.y.step)
  if xy < 0 {
    only_one_root(-one.correlation, -other.correlation, 1_000_000 * xy * xy, xx * yy)
  } else {
    only_one_root(one.correlation, other.correlation, 1_000_000 * xy * xy, xx * yy)
  }
}

proof fn only_one_nearest(one: Int, other: Int, top: Int, bottom: Int) {
  require is_nearest(one, top, bottom), is_nearest(other, top, bottom)
  claim one == other
}

pub fn Totals.of(dots: [Dot]) -> Totals {
  claim result.sums() == sums_of(dots)

  var totals = Totals { count: dots.size }
  for dot in dots { totals.swap(Dot { x: 0, y: 0 }, dot) }

  totals
}

pub fn Totals.swap(edit self, gone: Dot, added: Dot) {
  @x += added.x - gone.x
  @y += added.y - gone.y
  @xx += i128(added.x) * added.x - i128(gone.x) * gone.x
  @yy += i128(added.y) * added.y - i128(gone.y) * gone.y
  @xy += i128(added.x) * added.y - i128(gone.x) * gone.y
}

// Returns none if either column has one value throughout, since there's then no correlation.
pub fn Totals.figures(self, scales: Scales) -> Figures? {
  claim if result is some(figures) { describes(figures, @sums(), scales) }
  claim every figures: Figures { (result == figures) == describes(figures, @sums(), scales) }
  claim (result is none) == (@count < 2 or @count * @xx <= @x * @x or @count * @yy <= @y * @y)

  // These are the sums of squares and products about the means, times the number of dots.
  xx = @xx * @count - @x * @x
  yy = @yy * @count - @y * @y
  xy = @xy * @count - @x * @y
  if @count < 2 or xx <= 0 or yy <= 0 { return none }
  Figures {
    mean_x: mean(@x, @count, scales.x.step),
    mean_y: mean(@y, @count, scales.y.step),
    spread_x: spread(xx, @count, scales.x.step),
    spread_y: spread(yy, @count, scales.y.step),
    correlation: if xy < 0 { -strength(-xy, xx, yy) } else { strength(xy, xx, yy) },
  }
}

// This figure can be had even when the others can't, since it doesn't depend on y.
pub fn Totals.spread_x(self, scales: Scales) -> Int {
  spread(@xx * @count - @x * @x, @count, scales.x.step)
}

pub fn mean(sum: i128, count: Int, step: Step) -> Int {
  require count >= 1
  claim is_nearest(result, sum, count * step)

  Int(sum.div_round(i128(count) * step, :half_up) else panic("the divisor is positive"))
}

fn spread(squares: i128, count: Int, step: Step) -> Int {
  require squares >= 0, count >= 2
  claim is_nearest_root(result, squares, count * (count - 1) * step * step)

  nearest_root(4 * squares, i128(count) * (count - 1) * step * step)
}

// The size of the correlation, in thousandths.
fn strength(xy: i128, xx: i128, yy: i128) -> Int {
  require xy >= 0, xx >= 1, yy >= 1
  claim is_nearest_root(result, 1_000_000 * xy * xy, xx * yy)

  // The square of xy may not fit in an i128, so this divides by one factor at a time.
  (partly_divided, _) = divide_product(xy, 4_000_000 * xy, xx)
  nearest_root(partly_divided, yy)
}
