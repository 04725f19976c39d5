// One line is three units long, and the other is one.
const two_lines = Doodle {
  strokes: [[vec2(0.0, 0.0), vec2(0.0, 0.0), vec2(3.0, 0.0)], [vec2(0.0, 5.0), vec2(0.0, 6.0)]],
}

test "spots are shared out by length, and none falls between two strokes" {
  spots = two_lines.even_spots(4).map(spot => (spot.x.round_to(6), spot.y.round_to(6)))
  expect spots == [(0.5, 0.0), (1.5, 0.0), (2.5, 0.0), (0.0, 5.5)]
}

test "spots crowd where the density is higher" {
  spots = two_lines.spots(100, point => if point.y > 1.0 { 3.0 } else { 1.0 })
  expect spots.count(spot => spot.y > 1.0) == 50
}

test "a point touches the side or the end of a line, but not its extension or a gap" {
  points = [vec2(1.5, 0.09), vec2(1.5, 0.11), vec2(3.09, 0.0), vec2(4.0, 0.0), vec2(1.5, 2.5)]
  expect two_lines.touches(points, 0.1) == [true, false, true, false, false]
}
