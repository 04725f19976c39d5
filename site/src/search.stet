// What both searches for a rounding keep as they go: the dots so far, how far those are from having
// the saved figures, and how much work has been done.
import ./cloud { Cloud }
import ./dots { Dot }
import ./gauge { Gauge, Sums }
import ./plane { Point }
import ./sides { Gaps }

// `miss` is in nudges (see Gauge).
pub type Search {
  saved: read Cloud,
  gauge: Gauge,
  pub readonly dots: List<Dot>,
  sums: Sums,
  miss: F64,
  // What those two would be after the move that was tried last.
  tried_sums: Sums = Sums {},
  tried_miss: F64 = 0.0,
  pub readonly steps: Int = 0,
}

// `start` is a rounding of `saved`.
pub fn Search.new(saved: Cloud, gaps: Gaps, take start: List<Dot>) -> Search {
  gauge = Gauge(saved, gaps)
  sums = gauge.sums_of(start)
  Search { saved, gauge, dots: start, sums, miss: gauge.miss(sums) }
}

pub fn Search.point(self, dot: Dot) -> Point { @gauge.plane.point(dot) }

pub fn Search.count_step(edit self) { @steps += 1 }

// Returns how many nudges nearer to the figures it would be to move a dot.
pub fn Search.try_move(edit self, from: Point, to: Point) -> F64 {
  @tried_sums.set_to_swapped(@sums, from, to)
  @tried_miss = @gauge.miss(@tried_sums)
  @miss - @tried_miss
}

// Makes the move that was tried last.
pub fn Search.make_move(edit self, index: Size, to: Dot) {
  @dots[index] = to
  swap(edit @sums, edit @tried_sums)
  @miss = @tried_miss
}

// The dots as a cloud, if they've come to have the figures.
pub fn Search.answer(edit self) -> Cloud? {
  if @miss > 0.0 { return none }

  // The gauge is only a guide, and the exact check costs about a step for each dot.
  @steps += @dots.size
  rearranged_with_no_new_half(@saved, @dots)
}

// A spreadsheet's floats may take a mean of exactly 7.055 either way, so no rounding may put one on
// a half. If it's there already, that may be the only mean that so few decimals can have.
pub fn rearranged_with_no_new_half(saved: Cloud, dots: [Dot]) -> Cloud? {
  kept = try saved.rearranged(dots)
  (before, after) = (means_on_a_half(saved), means_on_a_half(kept))
  if (after.0 and not before.0) or (after.1 and not before.1) { none } else { kept }
}

fn means_on_a_half(cloud: Cloud) -> (Bool, Bool) {
  (x, y) = (cloud.dots.size * cloud.scales.x.step, cloud.dots.size * cloud.scales.y.step)
  (
    2 * cloud.dots.sum(dot => Int(dot.x)).floor_mod(x) == x,
    2 * cloud.dots.sum(dot => Int(dot.y)).floor_mod(y) == y,
  )
}
