import ./stencils { Stencil }

const box = Doodle {
  strokes: [[vec2(1.0, 1.0), vec2(2.0, 1.0), vec2(2.0, 1.5), vec2(1.0, 1.5), vec2(1.0, 1.0)]],
}

test "the spots lie on the tailored doodle, and have the figures that were asked for" (
  stencil: Stencil,
) {
  correlation = each(-0.7, 0.0, 0.85)
  pattern = tailor(stencil.doodle(), 60, correlation, true)
  expect pattern.doodle.touches(pattern.spots, 1e-9) == List.filled(60, true)
  expect pattern.spots.sum(spot => spot.x).is_near(0.0, 1e-6)
  expect pattern.spots.sum(spot => spot.y).is_near(0.0, 1e-6)
  expect pattern.spots.sum(spot => spot.x * spot.x).is_near(59.0, 1e-6)
  expect pattern.spots.sum(spot => spot.y * spot.y).is_near(59.0, 1e-6)
  expect pattern.spots.sum(spot => spot.x * spot.y).is_near(59.0 * correlation, 1e-6)
}

test "a doodle that may not lean is only shifted and stretched along the axes" {
  corners = tailor(box, 100, 0.8, false).doodle.strokes[0]
  expect corners[0].y == corners[1].y and corners[1].x == corners[2].x
  expect corners[0].x < -1.0 and corners[0].y < -1.0 and corners[2].x > 1.0 and corners[2].y > 1.0
}

test "crowding is enough for a weak correlation" {
  expect Moments.of(tailor(box, 400, -0.2, false).spots).correlation.is_near(-0.2, 0.01)
}

test "a nearly level line isn't blown up to fill the plot" {
  line = Doodle { strokes: [[vec2(-1.0, 1.0), vec2(0.0, each(1.0, 1.01)), vec2(1.0, 1.0)]] }
  expect tailor(line, 50, 0.0, true).spots.all(spot => spot.y.abs() < 0.1)
}

fn side(corners: [Point], from: Int, to: Int) -> F64 { (corners[to] - corners[from]).length() }

test "a thin box is stretched along an axis by up to five to one" {
  // A box has equal spreads once it's square.
  (thinness, expected) = each((2.0, 2.0), (9.0, 5.0), (100.0, 5.0))
  is_tall = each(false, true)
  size = if is_tall { vec2(1.0, 2.0 * thinness) } else { vec2(thinness, 2.0) }
  corners = tailor(box.map(point => point.times(size)), 400, 0.0, false).doodle.strokes[0]
  (width, height) = (side(corners, 0, 1), side(corners, 1, 2))
  stretch = thinness * if is_tall { width / height } else { height / width }
  expect stretch.is_near(expected, 0.1) and stretch < 5.000001
}

test "a diamond is stretched along a diagonal by up to five to one" {
  diamond = Doodle {
    strokes: [[vec2(0.0, -1.0), vec2(1.0, 0.0), vec2(0.0, 1.0), vec2(-1.0, 0.0), vec2(0.0, -1.0)]],
  }

  // A correlation of r takes a stretch of √((1 + r) / (1 - r)). Eight dots are hardly crowded.
  (correlation, stretch) = each((0.92, 4.9), (0.93, 5.0), (1.0, 5.0), (-1.0, 0.2))
  corners = tailor(diamond, 8, correlation, true).doodle.strokes[0]
  expect (side(corners, 0, 1) / side(corners, 1, 2)).is_near(stretch, stretch / 200.0)
}
