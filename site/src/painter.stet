// Paints the plot on a square canvas.
import browser
import math { tau }
import vectors { vec2 }
import ./doodle { Doodle }
import ./plane { Plane, Point }

const sea = "#08233a"
const grid_color = "#143650"
const summary_color = "#4f7fa3"
const doodle_color = "#ffcd66"
const dot_color = "#6ff0dd"
const stray_color = "#ff6b6b"

// `size` is the canvas's width in pixels, and `reach` is how far it extends from the origin.
pub type Painter { pen: CanvasRenderingContext2D, size: F64, reach: F64 }

// Wipes a canvas, ready to paint on.
pub fn Painter.wiping(canvas: HTMLCanvasElement, reach: F64) -> Painter? {
  pen = try canvas.get_context("2d")
  size = F64(canvas.width)
  pen.fill_style = sea
  pen.fill_rect(0, 0, size, size)
  pen.line_cap = :round
  pen.line_join = :round
  Painter { pen, size, reach }
}

fn Painter.pixel(self, point: Point) -> Point {
  vec2(@reach + point.x, @reach - point.y) * (@size / (2.0 * @reach))
}

// `width` is a share of the canvas's width.
fn Painter.line(self, points: [Point], color: Str, width: F64) {
  @pen.stroke_style = color
  @pen.line_width = width * @size
  @pen.begin_path()
  for point in points {
    at = @pixel(point)
    @pen.line_to(at.x, at.y)
  }

  @pen.stroke()
}

pub fn Painter.grid(self, plane: Plane) {
  for tick in plane.x.ticks(@reach) {
    @line([vec2(tick.position, -@reach), vec2(tick.position, @reach)], grid_color, 0.0016)
  }

  for tick in plane.y.ticks(@reach) {
    @line([vec2(-@reach, tick.position), vec2(@reach, tick.position)], grid_color, 0.0016)
  }
}

// Paints all that the five figures can say: the means, the line of best fit, and the ellipse that
// extends two spreads from the means.
pub fn Painter.summary(self, correlation: F64) {
  @line([vec2(-0.08, 0.0), vec2(0.08, 0.0)], summary_color, 0.003)
  @line([vec2(0.0, -0.08), vec2(0.0, 0.08)], summary_color, 0.003)

  end = vec2(@reach, @reach * correlation)
  ellipse = List.filled_by(97, i => {
    angle = tau * F64(i) / 96.0
    vec2(angle.cos(), (angle - correlation.acos()).cos()) * 2.0
  })

  @pen.set_line_dash([0.004 * @size, 0.01 * @size])
  @line([end * -1.0, end], summary_color, 0.002)
  @line(ellipse, summary_color, 0.002)
  @pen.set_line_dash(List<F64>())
}

pub fn Painter.doodle(self, doodle: Doodle, opacity: F64) {
  @pen.global_alpha = opacity
  for stroke in doodle.strokes { @line(stroke, doodle_color, 0.006) }

  @pen.global_alpha = 1.0
}

// `is_stray` is given each dot's index.
pub fn Painter.dots(self, points: [Point], is_stray: fn(Int) -> Bool) {
  // Dots are smaller when there are more of them, but still show on a thumbnail.
  radius = max((0.1 / F64(points.size).sqrt()).clamp(0.0035, 0.01) * @size, 3.0)

  // A dark rim keeps crowded dots from merging into a line.
  @pen.stroke_style = sea
  @pen.line_width = radius * 0.5
  for index, point in points {
    @circle(point, radius, is_stray(index))
    @pen.stroke()
    @pen.fill()
  }

  // In sorted data each rim paints out the dot before it, so every dot's middle is painted again.
  for index, point in points {
    @circle(point, radius * 0.5, is_stray(index))
    @pen.fill()
  }
}

// Traces a dot, ready to be filled.
fn Painter.circle(self, center: Point, radius: F64, is_stray: Bool) {
  @pen.fill_style = if is_stray { stray_color } else { dot_color }
  at = @pixel(center)
  @pen.begin_path()
  @pen.arc(at.x, at.y, radius, 0, tau)
}
