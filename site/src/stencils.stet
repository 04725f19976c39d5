// Ready-made doodles.
import vectors { vec2 }
import ./doodle { Doodle, Stroke, ring }
import ./plane { Point }

// An outline is in a box 100 wide, with y pointing down. As in SVG, M starts a stroke, L adds a
// line and C a curve. O is a ring, given by its center and its radius.
pub table Stencil | title: Str | outline: Str {
  dolphin         | "Dolphin"  | dolphin_outline
  dinosaur        | "Dinosaur" | dinosaur_outline
  cat             | "Cat"      | cat_outline
  boat            | "Boat"     | boat_outline
  star            | "Star"     | star_outline
  heart           | "Heart"    | heart_outline
  smile           | "Smile"    | smile_outline
  target          | "Target"   | "O 50 50 44, O 50 50 26, O 50 50 8"
}

const dolphin_outline = """
  M 88 36, C 87 24 76 17 58 17, C 52 9 44 6 36 8, C 41 12 42 16 40 21, C 22 29 14 49 19 73,
  C 12 78 9 85 10 94, C 15 88 20 88 24 84, C 29 86 35 85 42 87, C 39 79 33 74 27 72,
  C 29 56 39 47 55 45, C 55 52 53 57 49 61, C 58 60 65 53 68 45, C 78 46 85 49 94 51,
  C 97 51 98 48 96 46, L 88 36, O 77 33 1.5
  """
const dinosaur_outline = """
  M 95 17, C 95 9 86 5 79 7, C 67 11 72 36 62 44, C 50 38 34 40 26 52, C 20 61 11 62 4 56,
  C 7 69 18 74 28 71, L 28 92, L 39 92, L 41 77, L 56 77, L 58 92, L 69 92, L 70 70,
  C 82 58 80 36 83 23, C 89 24 95 23 95 17
  """
const cat_outline = """
  M 16 42, L 14 8, L 38 24, C 46 22 54 22 62 24, L 86 8, L 84 42, C 98 70 76 90 50 90,
  C 24 90 2 70 16 42, O 35 50 4, O 65 50 4, M 37 70, C 42 76 50 73 50 64, C 50 73 58 76 63 70
  """
const boat_outline = """
  M 6 72, L 94 72, L 78 92, L 22 92, L 6 72, M 50 72, L 50 5, C 70 20 82 42 84 61, L 14 61, L 50 14
  """
const star_outline = """
  M 50 6, L 61 38, L 95 39, L 68 60, L 78 92, L 50 73, L 22 92, L 32 60, L 5 39, L 39 38, L 50 6
  """
const heart_outline = """
  M 50 28, C 58 2 94 6 94 36, C 94 58 66 72 50 92, C 34 72 6 58 6 36, C 6 6 42 2 50 28
  """
const smile_outline = "O 50 50 44, O 35 38 4, O 65 38 4, M 27 60, C 37 80 63 80 73 60"

// The plot's units for each of an outline's.
const unit = 0.042

pub fn Stencil.doodle(self) -> Doodle {
  var strokes = List<Stroke>()
  for command in @outline.split(',') {
    (letter, some(rest)) = command.trim().cut(' ') else panic("a command has numbers")
    numbers = rest.words().list().map(word => word.to_float() else panic("a number is expected"))
    if letter == "M" or letter == "O" { strokes.push([]) }
    edit stroke = strokes[strokes.size - 1]
    match numbers {
      [x, y] => stroke.push(on_plot(x, y))
      [x, y, radius] => stroke.append(ring(on_plot(x, y), radius * unit))
      [ax, ay, bx, by, x, y] =>
        add_curve(edit stroke, on_plot(ax, ay), on_plot(bx, by), on_plot(x, y))
      else => panic("a command has two, three or six numbers")
    }
  }

  Doodle { strokes }
}

fn on_plot(x: F64, y: F64) -> Point { vec2(x - 50.0, 50.0 - y) * unit }

// Adds a cubic Bézier curve.
fn add_curve(edit stroke: Stroke, first_handle: Point, second_handle: Point, end: Point) {
  start = stroke[stroke.size - 1]
  for i in 1..=12 {
    t = F64(i) / 12.0
    s = 1.0 - t
    stroke.push(
      start * (s * s * s)
        + (first_handle * s + second_handle * t) * (3.0 * s * t)
        + end * (t * t * t)
    )
  }
}

test "every stencil has lines, and lies inside the plot" (stencil: Stencil) {
  expect stencil.doodle().length() > 10.0
  expect stencil.doodle().strokes.flatten().all(point => point.max_abs_component() < 2.1)
}
