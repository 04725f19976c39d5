import vectors { vec2 }
import ./helpers { sample_cloud }
import ./plane { points_of }
import ./stencils { Stencil }

const line = Doodle { strokes: [[vec2(0.0, 0.0), vec2(4.0, 0.0)]] }

fn row_of_dots(count: Int, spacing: F64, y: F64) -> List<Point> {
  List.filled_by(count, i => vec2((F64(i) + 0.5) * spacing, y))
}

test "dots all along a line fit it well" {
  fit = Fit.of(row_of_dots(20, 0.2, 0.05), line)
  expect fit == Fit { dot_count: 20, dots_on_lines: 20, percent_covered: 100 }
  expect fit.verdict() == :good
}

test "a few dots fit poorly, though they're all on the line" {
  // Each covers 0.24 of the line's 4 units.
  fit = Fit.of(row_of_dots(4, 1.0, 0.0), line)
  expect fit == Fit { dot_count: 4, dots_on_lines: 4, percent_covered: 24 }
  expect fit.verdict() == :poor and not fit.has_strays()
}

test "dots that run beside a line fit poorly, though they cover it" {
  fit = Fit.of(row_of_dots(40, 0.1, 0.07), line)
  expect fit == Fit { dot_count: 40, dots_on_lines: 0, percent_covered: 100 }
  expect fit.verdict() == :poor and fit.has_strays()
}

test "a blob that hasn't been coaxed fits every stencil poorly" (stencil: Stencil) {
  expect Fit.of(points_of(sample_cloud(:sleep)), stencil.doodle()).verdict() == :poor
}

test "nothing fits a doodle that has no lines" {
  doodle = each(Doodle {}, Doodle { strokes: [[], [vec2(0.1, 0.0), vec2(0.1, 0.0)]] })
  expect Fit.of(row_of_dots(3, 0.2, 0.0), doodle)
    == Fit { dot_count: 3, dots_on_lines: 0, percent_covered: 0 }
}

test "a dot is on a line up to 0.06 from it, on any side" {
  (distance, expected) = each((0.0599, 4), (0.0601, 0))
  around = [
    vec2(2.0, distance),
    vec2(2.0, -distance),
    vec2(-distance, 0.0),
    vec2(4.0 + distance, 0.0),
  ]
  expect Fit.of(around, line).dots_on_lines == expected
}

test "a dot covers a line up to 0.12 from it, in any direction" {
  // This line is so short that it's covered entirely or not at all.
  speck = Doodle { strokes: [[vec2(0.0, 0.0), vec2(0.00001, 0.0)]] }
  direction = each(vec2(1.0, 0.0), vec2(-1.0, 0.0), vec2(0.0, 1.0), vec2(0.6, -0.8))
  expect Fit.of([direction * 0.1199], speck).percent_covered == 100
  expect Fit.of([direction * 0.1201], speck).percent_covered == 0
}

test "the share that's covered is never rounded up to a good fit" {
  // These dots cover the line from its start to 0.12 beyond the last one.
  dots = row_of_dots(17, 0.2, 0.0)
  expect Fit.of(dots + [vec2(3.47, 0.0)], line).percent_covered == 89
  expect Fit.of(dots + [vec2(3.48, 0.0)], line).percent_covered == 90
}

// The distance to the nearer end, or to the foot of the perpendicular if that's between them.
fn plain_distance(point: Point, from: Point, to: Point) -> F64 {
  if (point - from).dot(to - from) <= 0.0 { return (point - from).length() }
  if (point - to).dot(from - to) <= 0.0 { return (point - to).length() }
  twice_area = (to.x - from.x) * (point.y - from.y) - (to.y - from.y) * (point.x - from.x)
  twice_area.abs() / (to - from).length()
}

// The spacing is an odd one so that no distance is exactly at a limit.
fn scattered(pairs: [(i8, i8)]) -> List<Point> {
  pairs.map(((x, y)) => vec2(F64(x), F64(y)) / 211.7)
}

test "the measurements agree with comparing every dot with every line" (
  dots: List<(i8, i8)>,
  strokes: List<List<(i8, i8)>>,
) {
  points = scattered(dots + [(0, 0)])
  doodle = Doodle { strokes: (strokes + [[(100, 0), (0, 100)]]).map(scattered) }
  on_lines = points.count(point => doodle.strokes.any(stroke => {
    any i in 1..stroke.size {
      stroke[i - 1] != stroke[i] and plain_distance(point, stroke[i - 1], stroke[i]) <= 0.06
    }
  }))

  covered =
    doodle.even_spots(400).count(spot => points.any(point => (point - spot).length() <= 0.12))
  expect Fit.of(points, doodle)
    == Fit { dot_count: points.size, dots_on_lines: on_lines, percent_covered: covered / 4 }
}
