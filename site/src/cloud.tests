import ./dots { Scale }

// The figures are whole numbers, and the dots are in tenths.
const tenths = Scales { x: Scale { places: 0, step: 10 }, y: Scale { places: 0, step: 10 } }

fn dots_at(pairs: [(Int, Int)]) -> List<Dot> { pairs.map(((x, y)) => Dot { x, y }) }

fn square() -> Cloud {
  corners = dots_at([(-1000, -1000), (1000, -1000), (1000, 1000), (-1000, 1000)])
  Cloud.of(corners, tenths) else panic("a square has figures")
}

fn triangle() -> Cloud {
  Cloud.of(dots_at([(0, 0), (1000, 0), (0, 1000)]), tenths) else panic("a triangle has figures")
}

fn move_to(pairs: [(Int, Int)]) -> Move {
  to = dots_at(pairs)
  Move {
    first: Shift { index: 0, to: to[0] },
    second: Shift { index: 1, to: to[1] },
    third: Shift { index: 2, to: to[2] },
  }
}

test "a move is accepted if it only changes digits that aren't displayed" {
  var cloud = triangle()
  expect cloud.try_move(move_to([(1, 0), (1001, 0), (1, 1000)]))
  expect cloud.dots == dots_at([(1, 0), (1001, 0), (1, 1000)])
}

test "a move is refused if it changes any one figure" {
  var cloud = triangle()
  mean_x = [(2, 0), (1002, 0), (2, 1000)]
  mean_y = [(0, 2), (1000, 2), (0, 1002)]
  spread_x = [(-10, 0), (1020, 0), (-10, 1000)]
  spread_y = [(0, -10), (1000, -10), (0, 1020)]
  correlation = [(0, 0), (1000, 1000), (0, 0)]
  expect not cloud.try_move(move_to(each(mean_x, mean_y, spread_x, spread_y, correlation)))
  expect cloud == triangle()
}

test "a move is accepted just when summing every dot afresh would accept it" (
  nudges: List<[(i8, i8); 3]>,
) {
  var cloud = square()
  for nudge in nudges {
    pairs = List.filled_by(3, i => {
      (cloud.dots[i].x + nudge[i].0 / 32, cloud.dots[i].y + nudge[i].1 / 32)
    })

    afresh = cloud.rearranged(dots_at(pairs) + [cloud.dots[3]])
    expect cloud.try_move(move_to(pairs)) == (afresh is not none)
  }
}

test "other dots have to be as many, even if their figures match" {
  cross = dots_at([(-1633, 0), (1633, 0), (0, -1633), (0, 1633), (0, 0)])
  expect Cloud.of(cross, tenths)?.figures == square().figures
  expect square().rearranged(cross) is none
  expect square().rearranged(dots_at([(-1414, 0), (1414, 0), (0, -1414), (0, 1414)])) is not none
}

expect Cloud.of(dots_at([(0, 0), (1, 1)]), tenths) is none
