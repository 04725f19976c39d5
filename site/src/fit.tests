import vectors { vec2 }
import ./helpers { sample_cloud }
import ./plane { points_of }
import ./stencils { Stencil }

const line = Doodle { strokes: [[vec2(0.0, 0.0), vec2(4.0, 0.0)]] }

fn row_of_dots(count: Int, spacing: F64, y: F64) -> List<Point> {
  List.filled_by(count, i => vec2((F64(i) + 0.5) * spacing, y))
}

test "dots all along a line fit it well" {
  fit = Fit.of(row_of_dots(20, 0.2, 0.05), line)
  expect fit == Fit { dot_count: 20, dots_on_lines: 20, percent_covered: 100 }
  expect fit.verdict() == :good
}

test "a few dots fit poorly, though they're all on the line" {
  // Each covers 0.24 of the line's 4 units.
  fit = Fit.of(row_of_dots(4, 1.0, 0.0), line)
  expect fit == Fit { dot_count: 4, dots_on_lines: 4, percent_covered: 24 }
  expect fit.verdict() == :poor and not fit.has_strays()
}

test "dots that run beside a line fit poorly, though they cover it" {
  fit = Fit.of(row_of_dots(40, 0.1, 0.07), line)
  expect fit == Fit { dot_count: 40, dots_on_lines: 0, percent_covered: 100 }
  expect fit.verdict() == :poor and fit.has_strays()
}

test "a blob that hasn't been coaxed fits every stencil poorly" (stencil: Stencil) {
  expect Fit.of(points_of(sample_cloud(0)), stencil.doodle()).verdict() == :poor
}

test "nothing fits a doodle that has no lines" {
  doodle = each(Doodle {}, Doodle { strokes: [[], [vec2(0.1, 0.0), vec2(0.1, 0.0)]] })
  expect Fit.of(row_of_dots(3, 0.2, 0.0), doodle)
    == Fit { dot_count: 3, dots_on_lines: 0, percent_covered: 0 }
}
