// Proposes the small, compensating moves that bring dots to their goals.
//
// Any three dots lie on an ellipse around their center, a third of a turn apart. Sliding all three
// along it by the same angle leaves their sums, their sums of squares and their sum of products as
// they were. So only rounding to the grid can disturb a figure, and the cloud refuses a move if it
// does.
import random { Rng }
import ./cloud { Cloud, Move, Shift, holds_still }
import ./dots { Coordinate, Dot }
import ./plane { Plane, Point, points_of, reach_for }

// The farthest that a move takes a dot at first, as a share of the plot's reach. That's under a
// pixel.
const first_stride_share = 0.0015

// In a thin cloud, most of each slide is wasted along its length. So strides lengthen as the rounds
// go by, up to this many times, or such a cloud would take too long to watch.
const most_haste = 6.0

// Checking more moves than this would slow the frames, so a larger cloud takes longer strides.
const most_moves_a_round = 400

// A dot that's this near to its goal has arrived, as far as the eye can tell.
const arrived = 0.004

// The herd gives up once this many rounds have gone by without getting 1% nearer.
const patience = 30

// Dots that are nearly in a line can go on gaining a little for a long time, so it stops here
// anyway.
const most_rounds = 600

pub type Herd {
  // The dot at each index heads for the goal at that index.
  goals: List<Point>,
  rng: Rng,
  best_distance: F64 = F64.infinity(),
  rounds: Int = 0,
  idle_rounds: Int = 0,
  pub readonly accepted: Int = 0,
  pub readonly refused: Int = 0,
}

pub fn Herd.new(cloud: Cloud, take goals: List<Point>) -> Herd {
  require goals.size == cloud.dots.size

  var herd = Herd { goals, rng: random.new(1) }
  herd.trade_goals(points_of(cloud), 300)
  herd
}

pub fn Herd.is_settled(self) -> Bool { @idle_rounds >= patience or @rounds >= most_rounds }

// Tries a batch of moves. Dots that are far from their goals lead more of them, or an
// outlier would take minutes to come in.
pub fn Herd.play_round(edit self, edit cloud: Cloud) {
  claim holds_still(old cloud, cloud)

  points = points_of(cloud)
  @trade_goals(points, 10)
  squared_gaps = List.filled_by(points.size, i => (@goals[i] - points[i]).length_squared())
  @note_progress(squared_gaps)
  if @is_settled() { return }

  @rounds += 1
  moves = F64(min(points.size, most_moves_a_round))
  stride = stride_share_in(@rounds, points.size) * reach_for(points)
  total = squared_gaps.sum()
  for leader, squared_gap in squared_gaps {
    turns = (moves * squared_gap / total + @rng.float()).to_int_clamped(0, points.size)
    for _ in 0..turns {
      move = @propose(cloud, leader, stride) else continue
      if cloud.try_move(move) { @accepted += 1 } else { @refused += 1 }
    }
  }
}

// The farthest that a move takes a dot in this round, as a share of the plot's reach.
fn stride_share_in(round: Int, dot_count: Size) -> F64 {
  haste = min(1.0 + (F64(round) / 200.0).powi(2), most_haste)
  first_stride_share * haste * max(F64(dot_count) / F64(most_moves_a_round), 1.0)
}

// Lets pairs of dots swap goals wherever that shortens their journeys.
fn Herd.trade_goals(edit self, points: [Point], passes: Int) {
  for _ in 0..passes {
    offset = @rng.below(points.size)
    for one in 0..points.size {
      other = (one + offset) % points.size
      are_crossing = (points[one] - points[other]).dot(@goals[one] - @goals[other]) < 0.0
      if are_crossing { @goals.swap(one, other) }
    }
  }
}

fn Herd.note_progress(edit self, squared_gaps: [F64]) {
  distance = squared_gaps.sum().sqrt()
  if squared_gaps.all(squared_gap => squared_gap < arrived * arrived) {
    @idle_rounds = patience
  } else if distance < 0.99 * @best_distance {
    @best_distance = distance
    @idle_rounds = 0
  } else {
    @idle_rounds += 1
  }
}

// Returns none if the move would take a dot off the grid.
fn Herd.propose(edit self, cloud: Cloud, leader: Size, stride: F64) -> Move? {
  (i, j, k) = @trio_with(leader)
  (a, b, c) = (cloud.dots[i], cloud.dots[j], cloud.dots[k])
  plane = Plane.of(cloud)
  slid = slide(
    [plane.point(a), plane.point(b), plane.point(c)],
    [@goals[i], @goals[j], @goals[k]],
    stride,
  )
  first = try plane.dot(slid[0])
  second = try plane.dot(slid[1])

  // The third dot takes up the others' rounding, so the means don't drift at all.
  third = Dot {
    x: try Coordinate.of(a.x + b.x + c.x - first.x - second.x),
    y: try Coordinate.of(a.y + b.y + c.y - first.y - second.y),
  }

  Move {
    first: Shift { index: i, to: first },
    second: Shift { index: j, to: second },
    third: Shift { index: k, to: third },
  }
}

fn Herd.trio_with(edit self, leader: Size) -> (Size, Size, Size) {
  loop {
    (second, third) = (@rng.below(@goals.size), @rng.below(@goals.size))
    if leader != second and second != third and leader != third { return (leader, second, third) }
  }
}

// Slides three points along their ellipse, by at most a stride, to be nearer to their goals.
fn slide(points: [Point; 3], goals: [Point; 3], stride: F64) -> [Point; 3] {
  [a, b, c] = points
  center = (a + b + c) / 3.0
  outward = [a - center, b - center, c - center]
  root_three = 3.0.sqrt()
  onward = [(b - c) / root_three, (c - a) / root_three, (a - b) / root_three]

  best_angle = pull(goals, onward).atan2(pull(goals, outward))
  top_speed = (outward[0].length_squared() + onward[0].length_squared()).sqrt()
  angle = best_angle.clamp(-stride / top_speed, stride / top_speed)
  (cos, sin) = (angle.cos(), angle.sin())
  [
    center + outward[0] * cos + onward[0] * sin,
    center + outward[1] * cos + onward[1] * sin,
    center + outward[2] * cos + onward[2] * sin,
  ]
}

fn pull(goals: [Point; 3], directions: [Point; 3]) -> F64 {
  goals[0].dot(directions[0]) + goals[1].dot(directions[1]) + goals[2].dot(directions[2])
}
