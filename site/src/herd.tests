import vectors { vec2 }
import ./helpers { cloud_of, sample_cloud }
import ./stencils { Stencil }
import ./tailor { tailor }

fn herd_toward(stencil: Stencil, cloud: Cloud) -> Herd {
  Herd(cloud, tailor(stencil.doodle(), cloud.dots.size, Plane.of(cloud).correlation, true).spots)
}

// Plays until the herd settles, and returns how far the farthest dot then is from its goal.
fn settle(edit herd: Herd, edit cloud: Cloud) -> F64 {
  for _ in 0..1_500 {
    if not herd.is_settled() { herd.play_round(edit cloud) }
  }

  expect herd.is_settled()
  points = points_of(cloud)
  List.filled_by(points.size, i => (points[i] - herd.goals[i]).length()).max() else 0.0
}

test "the dots reach the dolphin, and summing them afresh gives the same figures" {
  var cloud = sample_cloud(:sleep)
  var herd = herd_toward(:dolphin, cloud)
  expect settle(edit herd, edit cloud) < 0.03
  expect sample_cloud(:sleep).rearranged(cloud.dots) is not none
}

test "no move takes a dot farther than a stride" {
  cloud = sample_cloud(:sleep)
  plane = Plane.of(cloud)
  var herd = herd_toward(:star, cloud)
  for leader in 0..300 {
    move = herd.propose(cloud, leader, 0.02) else panic("these dots are far from the grid's edge")
    for shift in [move.first, move.second, move.third] {
      expect (plane.point(shift.to) - plane.point(cloud.dots[shift.index])).length() < 0.0201
    }
  }
}

test "awkward data reaches its goals" {
  outlier = "1,2\n2,1\n3,3\n2,4\n".repeat(20) + "90,3"
  fewest = "0,0\n1,0\n0,1"
  huge = "0,1e11\n1e11,0\n-1e11,3\n5,-1e11\n".repeat(5)
  tiny = "0,1e-8\n1e-8,0\n-1e-8,0\n0,-1e-8\n".repeat(5)
  var cloud = cloud_of(each(outlier, fewest, huge, tiny))
  var herd = herd_toward(:heart, cloud)
  expect settle(edit herd, edit cloud) < 0.03
}

test "a spread on the edge of rounding gets moves refused, and the dots still arrive" {
  // The spread of x is exactly 1.005.
  var cloud = cloud_of("-1.005,1\n1.005,2\n-1.005,5\n1.005,3\n".repeat(5) + "0,9")
  var herd = herd_toward(:heart, cloud)
  expect settle(edit herd, edit cloud) < 0.03
  expect herd.refused > 0 and cloud.figures.spread_x == 101
}

test "the herd gives up if the dots are held on a line, or at the grid's edge" {
  edge = "999999999999,1\n-999999999999,2\n999999999999,3\n".repeat(4)
  var cloud = cloud_of(each("1,2\n2,4\n3,6\n4,8\n".repeat(4), edge))
  var herd = herd_toward(:heart, cloud)
  expect settle(edit herd, edit cloud) > 0.1
}

test "strides start at 0.15% of the plot's reach, and grow to six times that" {
  (round, dot_count, share) = each(
    (1, 3, 0.0015),
    (1, 400, 0.0015),
    (200, 400, 0.003),
    (450, 400, 0.009),
    (600, 400, 0.009),
    (1, 2_000, 0.0075),
    (600, 2_000, 0.045),
  )
  expect stride_share_in(round, dot_count).is_near(share, 1e-6)
}

test "the moves of the first round and the last keep to their strides" {
  // These dots' ellipse is a circle, on which every move is a stride over √2.
  var cloud = cloud_of("0,0\n200,0\n100,100")
  before = points_of(cloud)
  var herd = Herd(cloud, before.map(point => point * -1.0))
  (rounds_played, share) = each((0, 0.0015), (599, 0.009))
  herd.rounds = rounds_played
  herd.play_round(edit cloud)
  for i, after in points_of(cloud) {
    each_move = (after - before[i]).length() / F64(herd.accepted)
    expect each_move.is_near(share * 2.5 / 2.0.sqrt(), 2e-5)
  }
}

test "dots that can get no nearer give up after half a second's rounds" {
  // They can't all move to the right, since that would move the mean.
  var cloud = sample_cloud(:anscombe)
  var herd = Herd(cloud, points_of(cloud).map(point => point + vec2(1.0, 0.0)))
  expect settle(edit herd, edit cloud).is_near(1.0, 1e-3) and herd.rounds == 30
}
