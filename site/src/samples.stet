// Data to try the page on. All but Anscombe's is made up.
import random
import ./dataset { Dataset }
import ./pasting { read_pairs }

pub const samples: List<Dataset> = [
  made_up(
    300,
    Column { name: "Hours of sleep", mean: 7.0, spread: 1.2 },
    Column { name: "Exam score", mean: 64.0, spread: 14.0 },
    0.2,
  ),
  made_up(
    500,
    Column { name: "Age of car", mean: 8.0, spread: 3.2 },
    Column { name: "Miles a day", mean: 32.0, spread: 11.0 },
    -0.45,
  ),
  made_up(
    200,
    Column { name: "Temperature", mean: 21.0, spread: 5.0 },
    Column { name: "Ice cream sales", mean: 340.0, spread: 95.0 },
    0.85,
  ),
  read_sample(anscombe),
]

// The first of Anscombe's quartet (1973). Eleven dots are too few to draw much with.
const anscombe = """
  Anscombe’s x, Anscombe’s y
  10, 8.04
  8, 6.95
  13, 7.58
  9, 8.81
  11, 8.33
  14, 9.96
  6, 7.24
  4, 4.26
  12, 10.84
  7, 4.82
  5, 5.68
  """

type Column { name: Str, mean: F64, spread: F64 }

// An unremarkable oval of dots, with roughly these figures.
fn made_up(count: Int, x: Column, y: Column, correlation: F64) -> Dataset {
  var rng = random.new(count)
  var lines: List<Text> = ["{x.name},{y.name}"]
  while lines.size <= count {
    across = rng.normal() * 1.2
    up = correlation * across + (1.0 - correlation * correlation).sqrt() * rng.normal() * 1.2
    if max(across.abs(), up.abs()) > 2.1 { continue }
    lines.push("{(x.mean + across * x.spread).to_fixed(2)},{(y.mean + up * y.spread).to_fixed(1)}")
  }

  read_sample(lines.join("\n"))
}

fn read_sample(text: Str) -> Dataset {
  read_pairs(text) catch _ { panic("a sample can be read") }
}

expect samples.map(sample => sample.dots.size) == [300, 500, 200, 11]
