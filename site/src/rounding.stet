// Looks for a way to round a cloud to fewer decimals that keeps its five figures.
//
// Taking each number to its nearer side often does. If it doesn't, this wanders among the other
// ways, changing one number's side at a time, and prefers the changes that bring the figures back.
import random { Rng }
import ./cloud { Cloud }
import ./decimals { Decimals }
import ./dots { Coordinate, Dot }
import ./gauge { Gauge }
import ./sides { Gaps, share_of_gap }

// There may be no way, and there are too many to try them all.
const most_steps = 100_000

// The search begins with the numbers that are nearest to halfway, since changing their side blurs
// a picture least, and it takes in another after so many steps.
const first_choices = 8
const steps_per_choice = 16

// The setback that a step may usually make, in nudges (see Gauge). It was tuned against trying
// every way on small clouds.
const usual_setback = 0.7

// A number that can go either way. `other` is the side that it isn't on at present.
type Choice { index: Size, is_x: Bool, other: Coordinate, from_halfway: F64 }

type Search { dots: List<Dot>, choices: List<Choice>, rng: Rng }

// Returns none if no way was found. The same arguments always give the same dots.
pub fn rounded(saved: Cloud, decimals: Decimals) -> Cloud? {
  gaps = Gaps.of(saved.scales, decimals)
  nearest = saved.dots.map(dot => gaps.nearer_sides(dot))
  if accepted(saved, nearest) is some(kept) { return kept }
  var search = Search {
    dots: nearest,
    choices: choices_for(nearest, saved.dots, gaps),
    rng: random.new(0),
  }

  search.wander(saved, Gauge(saved, gaps))
}

// A spreadsheet's floats may take a mean of exactly 7.055 either way, so no rounding may put one on
// a half. If it's there already, that may be the only mean that so few decimals can have.
pub fn accepted(cloud: Cloud, dots: [Dot]) -> Cloud? {
  kept = try cloud.rearranged(dots)
  (before, after) = (means_on_a_half(cloud), means_on_a_half(kept))
  if (after.0 and not before.0) or (after.1 and not before.1) { none } else { kept }
}

fn means_on_a_half(cloud: Cloud) -> (Bool, Bool) {
  (x, y) = (cloud.dots.size * cloud.scales.x.step, cloud.dots.size * cloud.scales.y.step)
  (
    2 * cloud.dots.sum(dot => Int(dot.x)).floor_mod(x) == x,
    2 * cloud.dots.sum(dot => Int(dot.y)).floor_mod(y) == y,
  )
}

// Those that are nearest to halfway come first.
fn choices_for(nearest: [Dot], saved: [Dot], gaps: Gaps) -> List<Choice> {
  var choices = List<Choice>()
  for index, dot in nearest {
    other = gaps.other_sides(dot, saved[index])
    if other.x != dot.x {
      from_halfway = (share_of_gap(saved[index].x, gaps.x) - 0.5).abs()
      choices.push(Choice { index, is_x: true, other: other.x, from_halfway })
    }

    if other.y != dot.y {
      from_halfway = (share_of_gap(saved[index].y, gaps.y) - 0.5).abs()
      choices.push(Choice { index, is_x: false, other: other.y, from_halfway })
    }
  }

  choices.sort_by(choice => choice.from_halfway)
  choices
}

fn Search.wander(edit self, cloud: Cloud, gauge: Gauge) -> Cloud? {
  var sums = gauge.sums_of(@dots)
  var miss = gauge.miss(sums), steps = 0
  while steps < most_steps and not @choices.is_empty() {
    steps += 1
    at = @rng.below(min(first_choices + steps / steps_per_choice, @choices.size))
    Choice { index, is_x, other, .. } = @choices[at]
    dot = copy @dots[index]
    moved = if is_x { Dot { x: other, y: dot.y } } else { Dot { x: dot.x, y: other } }
    next = sums.swapped(gauge.plane.point(dot), gauge.plane.point(moved))
    next_miss = gauge.miss(next)
    if not @rng.chance(((miss - next_miss) / usual_setback).exp()) { continue }

    @choices[at].other = if is_x { dot.x } else { dot.y }
    @dots[index] = moved
    (sums, miss) = (next, next_miss)
    if miss > 0.0 { continue }

    // The gauge is only a guide, and the exact check costs about a step for each dot.
    if accepted(cloud, @dots) is some(kept) { return kept }
    steps += @dots.size
  }

  none
}
