// Looks for a rounding of a picture that keeps its fit as well as its figures.
//
// A dot can be rounded to any corner of the cell that it lies in. This moves one dot at a time to
// another corner, and prefers the moves that bring the fit and the figures back.
import random
import ./cloud { Cloud }
import ./dots { Dot }
import ./file_decimals { FileDecimals }
import ./picture { Exhibit }
import ./plane { Plane, Point }
import ./search { Search }
import ./sides { Gaps }
import ./tally { Footprint, Goal, Tally, footprints }

// There may be no way, and a sheet has to open promptly.
const most_steps = 400_000

// The search grows stricter through a round, and then loosens again to get out of any dead end.
const round_steps_per_dot = 1_000

// How much a setback is minded, from the start of a round to its end. These were tuned against a
// search ten times as long, on 8 to 2,000 dots.
fn cost_of_a_nudge(progress: F64) -> F64 { 0.3 + 1.2 * progress }
fn cost_of_a_dot(progress: F64) -> F64 { 2.0 + 4.0 * progress }

// A place that a dot can be rounded to, and what it adds to the fit there.
type Corner { dot: Dot, point: Point, footprint: Footprint }

const corners_per_cell = 4
const other_corners = corners_per_cell - 1

// `corners` has those of each dot's cell in turn, which is quicker than a list for each cell.
// `current` says which of its own corners each dot is at.
type Cells { corners: List<Corner>, current: List<Size> }

fn Cells.corner(self, index: Size, number: Size) -> read Corner {
  @corners[corners_per_cell * index + number]
}

// `start` is a rounding of the picture to these decimals. Returns none if no way was found, and the
// same arguments always give the same dots.
pub fn refitted(start: Cloud, exhibit: Exhibit, decimals: FileDecimals) -> Cloud? {
  gaps = Gaps.of(exhibit.cloud.scales, decimals)
  cells = Cells.around(start, exhibit, gaps)
  goal = Goal.of(exhibit.fit)
  if not cells.could_reach(goal) { return none }
  wander(Search(exhibit.cloud, gaps, copy start.dots), cells, goal)
}

// Each dot begins at its first corner, which is where `start` has it.
fn Cells.around(start: Cloud, exhibit: Exhibit, gaps: Gaps) -> Cells {
  var dots = List<Dot>()
  for i, dot in start.dots {
    // Some of these are the same, if a number has no other side.
    other = gaps.other_sides(dot, exhibit.cloud.dots[i])
    dots.extend([dot, Dot { x: other.x, y: dot.y }, Dot { x: dot.x, y: other.y }, other])
  }

  plane = Plane.of(exhibit.cloud)
  points = dots.map(dot => plane.point(dot))
  var corners = List<Corner>()
  for i, footprint in take footprints(points, exhibit.picture.doodle) {
    corners.push(Corner { dot: dots[i], point: points[i], footprint })
  }

  Cells { corners, current: List.filled(start.dots.size, 0) }
}

// Whether there would be enough of a fit if each dot were at all of its corners at once.
fn Cells.could_reach(self, goal: Goal) -> Bool {
  var everywhere = Tally()
  for corner in @corners { everywhere.add(corner.footprint) }

  most_dots = @corners.chunks(corners_per_cell)
    .list()
    .count(cell => cell.any(corner => corner.footprint.is_on_line))
  goal.has_enough(most_dots, everywhere.spots_covered)
}

fn wander(take search: Search, take cells: Cells, goal: Goal) -> Cloud? {
  var tally = Tally()
  for index, number in cells.current { tally.add(cells.corner(index, number).footprint) }

  var fit_miss = goal.miss(tally), rng = random.new(0)
  round_steps = min(round_steps_per_dot * search.dots.size, most_steps)
  while search.steps < most_steps {
    search.count_step()

    // One draw picks both a dot and how many corners to go on from the one that it's at.
    draw = rng.below(other_corners * search.dots.size)
    index = draw / other_corners
    next = (cells.current[index] + 1 + draw % other_corners) % corners_per_cell
    from = cells.corner(index, cells.current[index])
    to = cells.corner(index, next)

    figures_gain = search.try_move(from.point, to.point)
    tally.swap(from.footprint, to.footprint)
    next_fit_miss = goal.miss(tally)
    progress = F64(search.steps % round_steps) / F64(round_steps)
    gain = figures_gain * cost_of_a_nudge(progress)
      + (fit_miss - next_fit_miss) * cost_of_a_dot(progress)
    if not rng.chance(gain.exp()) {
      tally.swap(to.footprint, from.footprint)
      continue
    }

    search.make_move(index, to.dot)
    cells.current[index] = next
    fit_miss = next_fit_miss
    if fit_miss == 0.0 and search.answer() is some(kept) { return kept }
  }

  none
}
