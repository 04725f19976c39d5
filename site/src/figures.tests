import ./dots { Scale, max_coordinate, max_dots }
import ./writing { named_figures }

const hundredths = Scales { x: Scale { places: 2, step: 1 }, y: Scale { places: 2, step: 1 } }

fn shown(pairs: [(Int, Int)]) -> List<Text>? {
  figures = try Totals.of(pairs.map(((x, y)) => Dot { x, y })).figures(hundredths)
  named_figures(figures, hundredths).map(figure => figure.text)
}

test "Anscombe's first set has its published figures" {
  expect shown([
    (1000, 804), (800, 695), (1300, 758), (900, 881), (1100, 833), (1400, 996), (600, 724),
    (400, 426), (1200, 1084), (700, 482), (500, 568),
  ]) == ["9.00", "7.50", "3.32", "2.03", "0.816"]
}

test "a falling line has a correlation of minus one" {
  expect shown([(100, 600), (200, 400), (300, 200)]) == ["2.00", "4.00", "1.00", "2.00", "-1.000"]
}

test "a half rounds away from zero, as it does in a spreadsheet" {
  expect shown([(0, 0), (0, -1), (1, 0), (1, -1)]) == ["0.01", "-0.01", "0.01", "0.01", "0.000"]
}

test "there are no figures without dots, or if a column never varies" {
  expect shown([]) is none
  expect shown([(5, 1), (5, 2), (5, 3)]) is none
  expect shown([(1, 5), (2, 5), (3, 5)]) is none
}

test "the most dots, as far apart as they can be, don't overflow" {
  far = max_coordinate
  corners = List.filled_by(max_dots, i => if i % 2 == 0 { (far, far) } else { (-far, -far) })
  expect shown(corners) == ["0.00", "0.00", "10002500937.88", "10002500937.88", "1.000"]
}

test "the most dots don't overflow, however they lean" (pattern: List<Dot>) {
  far = max_coordinate
  repeated = pattern + [Dot { x: far, y: -far }, Dot { x: -far, y: far }]
  totals = Totals.of(List.filled_by(max_dots, i => repeated[i % repeated.size]))
  expect totals.figures(hundredths)?.correlation is some(-1_000..=1_000)
}

test "the figures agree with the two-pass formulas in floats" (pairs: List<(i16, i16)>) {
  scales = Scales { x: Scale { places: 0, step: 10 }, y: Scale { places: 0, step: 1 } }
  figures = Totals.of(pairs.map(((x, y)) => Dot { x, y })).figures(scales) else return
  n = F64(pairs.size)
  mean_x = pairs.sum(pair => F64(pair.0)) / n
  mean_y = pairs.sum(pair => F64(pair.1)) / n
  xx = pairs.sum(pair => (F64(pair.0) - mean_x).powi(2))
  yy = pairs.sum(pair => (F64(pair.1) - mean_y).powi(2))
  xy = pairs.sum(pair => (F64(pair.0) - mean_x) * (F64(pair.1) - mean_y))
  half = 0.500001
  expect F64(figures.mean_x).is_near(mean_x / 10.0, half)
  expect F64(figures.mean_y).is_near(mean_y, half)
  expect F64(figures.spread_x).is_near((xx / (n - 1.0)).sqrt() / 10.0, half)
  expect F64(figures.spread_y).is_near((yy / (n - 1.0)).sqrt(), half)
  expect F64(figures.correlation).is_near(1000.0 * xy / (xx * yy).sqrt(), half)
}
