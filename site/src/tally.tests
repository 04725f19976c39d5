import random { Rng }
import vectors { vec2 }

const line = Doodle { strokes: [[vec2(0.0, 0.0), vec2(4.0, 0.0)]] }

// A place beside the line, which is sometimes too far from it to count.
fn place(edit rng: Rng) -> Point { vec2(4.0 * rng.float(), 0.07 * rng.float()) }

test "as dots move, the tally is their fit, and meets the goal just when that can stand in" {
  set_time_limit(2m)
  var verdicts = Set<(Int, Bool)>()
  for seed in 0..40 {
    var rng = random.new(seed)
    var points = List.filled_by(10 + 2 * seed, _ => place(edit rng))
    saved = Fit.of(points, line)
    var tally = Tally()
    for footprint in footprints(points, line) { tally.add(footprint) }

    for _ in 0..60 {
      (index, to) = (rng.below(points.size), place(edit rng))
      prints = footprints([points[index], to], line)
      tally.swap(prints[0], prints[1])
      points[index] = to
      fit = Fit.of(points, line)
      expect (tally.dots_on_lines, tally.spots_covered / 4)
        == (fit.dots_on_lines, fit.percent_covered)
      expect (Goal.of(saved).miss(tally) == 0.0) == fit.can_stand_for(saved)
      _ = verdicts.add((Int(saved.verdict()), fit.can_stand_for(saved)))
    }
  }

  // Each verdict has been both kept and lost.
  expect verdicts.size == 6
}
