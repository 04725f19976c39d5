// Looks for a rounding of a picture that keeps its fit as well as its figures.
//
// A dot can be rounded to any corner of the cell that it lies in. This moves one dot at a time to
// another corner, and prefers the moves that bring the fit and the figures back.
import random
import ./cloud { Cloud }
import ./decimals { Decimals }
import ./dots { Dot }
import ./gauge { Gauge }
import ./picture { Exhibit }
import ./rounding { accepted }
import ./sides { Gaps }
import ./tally { Goal, Tally, footprints }

// There may be no way, and a sheet has to open promptly.
const most_steps = 400_000

// The search grows stricter through a round, and then loosens again to get out of any dead end.
const round_steps_per_dot = 1_000

// How much a setback is minded, from the start of a round to its end. These were tuned against a
// search ten times as long, on 8 to 2,000 dots.
fn cost_of_a_nudge(progress: F64) -> F64 { 0.3 + 1.2 * progress }
fn cost_of_a_dot(progress: F64) -> F64 { 2.0 + 4.0 * progress }

// `start` is a rounding of the picture to these decimals. Returns none if no way was found, and the
// same arguments always give the same dots.
pub fn refitted(start: Cloud, exhibit: Exhibit, decimals: Decimals) -> Cloud? {
  saved = exhibit.cloud
  gaps = Gaps.of(saved.scales, decimals)
  (gauge, goal) = (Gauge(saved, gaps), Goal.of(exhibit.fit))

  // Each dot has four corners in these lists, and starts at its first.
  corners = List
    .filled_by(
      start.dots.size,
      i => corners_of(start.dots[i], gaps.other_sides(start.dots[i], saved.dots[i])),
    )
    .flatten()
  points = corners.map(corner => gauge.plane.point(corner))
  prints = footprints(points, exhibit.picture.doodle)
  if not goal.is_in_reach(prints, 4) { return none }

  var chosen = List.filled_by(start.dots.size, i => 4 * i), tally = Tally()
  for corner in chosen { tally.add(prints[corner]) }

  var sums = gauge.sums_of(start.dots), rng = random.new(0), steps = 0
  var figures_miss = gauge.miss(sums), fit_miss = goal.miss(tally)
  round_steps = min(round_steps_per_dot * chosen.size, most_steps)
  while steps < most_steps {
    steps += 1
    move = rng.below(3 * chosen.size)
    index = move / 3
    from = copy chosen[index]
    to = 4 * index + (from + 1 + move % 3) % 4
    next_sums = sums.swapped(points[from], points[to])
    tally.swap(prints[from], prints[to])
    (next_figures_miss, next_fit_miss) = (gauge.miss(next_sums), goal.miss(tally))
    progress = F64(steps % round_steps) / F64(round_steps)
    gain = (figures_miss - next_figures_miss) * cost_of_a_nudge(progress)
      + (fit_miss - next_fit_miss) * cost_of_a_dot(progress)
    if not rng.chance(gain.exp()) {
      tally.swap(prints[to], prints[from])
      continue
    }

    chosen[index] = to
    (sums, figures_miss, fit_miss) = (next_sums, next_figures_miss, next_fit_miss)
    if figures_miss > 0.0 or fit_miss > 0.0 { continue }

    // The gauge is only a guide, and the exact check costs about a step for each dot.
    if accepted(saved, chosen.map(corner => corners[corner])) is some(kept) { return kept }
    steps += chosen.size
  }

  none
}

// Some are the same, if a number has no other side.
fn corners_of(one: Dot, opposite: Dot) -> List<Dot> {
  [one, Dot { x: opposite.x, y: one.y }, Dot { x: one.x, y: opposite.y }, opposite]
}
